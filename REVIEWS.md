# Reviews

## 2027-01-08, of 57b81f4

**No bug found.** All of this was tried on the built page, in Chromium.

- 108 dances: all 18 figures on all three cords, once with sloppy presses and once at the edge of "exact".
  Every verdict, percentage, star, best take and saved cord matched a model that I wrote separately.
- 739 random links that close, solos and duets, most with the arms close together. None that tangles was
  accepted. In the model, the 609 that were accepted all closed with the most extreme "exact" presses.
- Real keys, clicks and taps: held keys, double clicks, keys behind a dialog, Compose in mid-dance, and
  screens of 320 × 568 and 740 × 360. Odd and damaged links, and Back and Forward with a cord chosen.
- Two tabs sharing a draft, one of them slowed, with drags and Undo. 120 surprise duets took at most 0.3 s each.
- Full storage, which warns, and an album that was cut short, which reads as empty with no warning. A tab
  left open on the build from before cords doesn't drop a take's cord: it says that it couldn't save.

Not tried: other browsers, a real phone, a rollback, and listening to the sound.

### For the owner to decide

1. **Long isn't always 200, though the ticket says so.** The Dragonfly, the Iris, the Dogwood and the
   Columbine keep their usual cords, and the page says so. My model agrees that a perfect dance tangles all
   four on 200, which SPEC.md forbids. Is the usual cord right there, or the longest safe one?
2. **A pause just before a ring can cost the stars.** In the Lotus, press Esc at 5.99 s, resume, and press
   Space 25 ms before the ring's moment. That would be "exact" without the pause. But it falls in the
   count-in, with the light already in the white ring, and is ignored: "Closed · 48% traced", "You missed
   1 ring", and no star.
3. **Pressing as the light first touches the ring can be well early.** The page says to press as the light
   "reaches" it. Doing so in the Jasmine on Short is up to 250 ms early, and gives 87% and one star.
4. **Every press can be "exact" and earn no star,** on a composed figure. Open
   `?figure=fivefold.PLPLPLPP.2.160.inward.8.4.PPPPPPLL`. Take each turn into loops late and each turn into
   petals early, by 146 ms for the outer poi and 41 ms for the partner. It ends "Closed · 58% traced".
5. **F does nothing on a Russian keyboard layout,** where that key types "а" (tried with a simulated key).
   The partner then needs the pointer. Shift+F does nothing either, though Caps Lock is fine.
