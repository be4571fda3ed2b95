# Reviews

## 2027-01-08, of 57b81f4

**No bug found.** All of this was tried on the built page, in Chromium.

- 108 dances: all 18 figures on all three cords, once with sloppy presses and once at the edge of "exact".
  Every verdict, percentage, star, best take and saved cord matched a model that I wrote separately.
- 739 random links that close, solos and duets, most with the arms close together. None that tangles was
  accepted. In the model, the 609 that were accepted all closed with the most extreme "exact" presses.
- Real keys, clicks and taps: held keys, double clicks, keys behind a dialog, Compose in mid-dance, and
  screens of 320 × 568 and 740 × 360. Odd and damaged links, and Back and Forward with a cord chosen.
- Two tabs sharing a draft, one of them slowed, with drags and Undo. 120 surprise duets took at most 0.3 s each.
- Full storage, which warns, and an album that was cut short, which reads as empty with no warning. A tab
  left open on the build from before cords doesn't drop a take's cord: it says that it couldn't save.

Not tried: other browsers, a real phone, a rollback, and listening to the sound.

### For the owner to decide

1. **Long isn't always 200, though the ticket says so.** The Dragonfly, the Iris, the Dogwood and the
   Columbine keep their usual cords, and the page says so. My model agrees that a perfect dance tangles all
   four on 200, which SPEC.md forbids. Is the usual cord right there, or the longest safe one?
2. **A pause just before a ring can cost the stars.** In the Lotus, press Esc at 5.99 s, resume, and press
   Space 25 ms before the ring's moment. That would be "exact" without the pause. But it falls in the
   count-in, with the light already in the white ring, and is ignored: "Closed · 48% traced", "You missed
   1 ring", and no star.
3. **Pressing as the light first touches the ring can be well early.** The page says to press as the light
   "reaches" it. Doing so in the Jasmine on Short is up to 250 ms early, and gives 87% and one star.
4. **Every press can be "exact" and earn no star,** on a composed figure. Open
   `?figure=fivefold.PLPLPLPP.2.160.inward.8.4.PPPPPPLL`. Take each turn into loops late and each turn into
   petals early, by 146 ms for the outer poi and 41 ms for the partner. It ends "Closed · 58% traced".
5. **F does nothing on a Russian keyboard layout,** where that key types "а" (tried with a simulated key).
   The partner then needs the pointer. Shift+F does nothing either, though Caps Lock is fine.

## 2027-01-08, of 7cd4886

**Three bugs found,** all on the built page, in Chromium. The first two need a high-contrast theme, which I
turned on by emulating `forced-colors: active`, as DevTools can under Rendering.

### Bugs

1. **In high contrast, every dance and every tile shows three stars.** With a dark or a light theme, open
   `?figure=dahlia` on a first visit, begin, and press nothing.
   - Right: no star, since README.md gives stars only to a closed figure, and none on an undanced tile.
   - Seen: "Tangled · 5% traced" has three solid stars beside it, just as "Closed · 100% traced" does. So
     do the tiles, apart from the chosen one, though nothing has been danced. A screen reader is told the
     true count.
2. **In light high contrast, the white ring can't be seen.** Add `prefers-color-scheme: light`, open
   `?figure=lily`, begin, and look at 2.7 s.
   - Right: a ring on the first corner, since the page says to press when "the light reaches the white ring".
   - Seen: the stage is white, so that ring and the dots that lead to it vanish. The colored ring that
     closes in still shows. The chosen tile's name is nearly white on white too. In both themes, the
     timeline also loses its beats, its playhead and its marks for presses.
3. **One Undo takes back two changes, after Esc in the middle of a drag.** This one is small. On a first
   visit, open Compose, drag Cord length from 190 to 160, and press Esc before letting go. Open Compose
   again, and it shows 160. Tab to Arms apart, press the right arrow to get 180°, and click Undo.
   - Right: 160 and 150°, since "Undo gives back exactly the draft that I had". That's what it gives if the
     mouse is let go before Esc.
   - Seen: 190 and 150°, with Undo disabled. No Undo gives back the draft with 160.

### For the owner to decide

1. **A rollback to before cords can cost stars for good.** Earn the ticket's one star in the Camellia on
   Short. Serve e210d8a, earn a star in the Lotus, and serve this build again. The Camellia has lost its
   cord and its star, with no warning. The old album is still in storage as "album.replaced", but the page
   doesn't bring it back.
2. **Esc doesn't pause while the sound button's tooltip is up.** Rest the pointer on that button in a
   dance. The dance goes on after the first Esc, and the second pauses it.
3. **A full album slows the page's opening.** With 18 takes on Short, it took 1.4 s, against 0.3 s with
   none. With the processor slowed six times, it took 10 s against 3 s. That's one run of each, with no GPU.

### What else I tried, with no fault found

- Storage that's blocked, which warns and still plays, and composing with full storage. A page that comes
  back by Back, after another tab has saved a take and a draft, loses neither.
- 1,010 changes to a draft, a quarter of them surprise solos. Undo gave back the last 1,000 in order. Drags
  by touch, one of them canceled, each came back as one change.
- Frames at 24 to 240 a second, with two changes of tempo in mid-dance. The press fell on its tick each time.
- A duet's sound, rendered offline, which peaks at 0.3 of full scale. Its saved picture on Long, with
  another figure chosen straight after Save picture.
- Nine window sizes from 360 × 640 to 3840 × 2160, reduced motion, a held Enter, Space after a click
  elsewhere, Back with a dialog open, and links with extra or repeated parameters.
- 2,400 random clicks, taps, keys, waits and moves through the history, with no error, and the address
  always in step with the gallery. 450 changes of figure left the heap under 5 MB.

Not tried: other browsers, a real phone, high contrast on Windows itself, a real screen reader, and
listening to the sound.
