# Petals of Light

A game of one button, or two in a duet. A performer's arms circle steadily while two glowing poi trace flowers. Each
press reverses the outer poi, turning inward loops into outward petals and back. Follow the faint
figure without tangling the cords, and the dance ends as a long exposure that you can save.

Poi are weights swung on cords, an art that comes from the Māori of New Zealand. This is a modern
light show, and not a picture of the traditional dance.

## Playing

- **Begin,** and then tap the stage or press **Space** as the light reaches each white ring.
  **Esc** pauses, **R** starts over, and **M** turns the sound off or on.
- There are twelve solos, six duets, three tempos and three cords. Close a figure with no ring missed, and
  you get stars for tracing 70%, 90% and 98% of it. Your best take lights its tile, and is kept in your
  browser.
- **Compose** lets you write a figure of your own, or invents one. Your latest draft is kept in your
  browser too, and every tab has the same one. **Undo** takes back up to 1,000 changes to it, until a
  reload. A drag of a slider is one change, though a drag in another tab comes back a notch at a time.
- **Copy link** shares the figure that's on the stage, before a dance or with its picture.

## Duets

The partner has a phrase too. If that's all petals, the figure is a solo, and otherwise it's a duet, in
which you reverse both poi. Six duets follow the twelve solos.

- **F** or the stage's left half reverses the partner, and **Space** or the right half the outer poi.
  Each has a button, a faint figure, rings, a sound and a row on the timeline. The partner's rings are
  diamonds, and the outer poi's are circles. In a solo, F does nothing.
- A press answers only its own poi's rings, and is judged at that poi's speed. A beat lasts as long as
  the faster poi needs.
- A duet is closed when both arms and both poi are back at their starting steps. A tick is traced if
  both cords are within 20° of their targets, and a star needs a press for every ring of both.
- A duet is a target only if it closes, never tangles, and leaves room for slips in both hands at once.
- The composer has a row of beats for each poi, and Surprise me gives a duet if the draft is one. A
  duet's link has the partner's phrase as an eighth part.

These must always hold:

- A press never changes the other poi's path, and never makes either light jump or changes a cord's length.
- One "exact" press for each ring of each poi, and no other, closes any duet with no tangle.
- Every solo, link and saved take plays and scores as it did before there were duets.

## Short, usual or long cord

Beside the tempo is a choice of cord for the outer poi. **Short** is 120 units, **Long** is 200 and **Usual**
is the figure's own length. The demonstration, the faint figure, the rings, the dance and its picture use it.

- Choosing another cord puts the figure on the stage afresh, and abandons any dance. The choice stays from
  figure to figure. It's Usual when the page loads and after Perform it, and it's never in a link.
- **A figure that could tangle on the chosen cord keeps its usual one,** and the page says so. The ticket
  makes no such exception, but every target has to be free of tangles, and on Long even a perfect dance
  tangles the Dragonfly, the Iris, the Dogwood and the Columbine. Composed figures get the same check, with
  its room for slips. The choice stays on for the next figure.
- Stars count on any cord. A figure has one best take, which its tile shows on the cord that it was danced with.

These must always hold:

- On Usual, every figure and link plays and scores as it did before there was a choice. So does every take
  that was already saved, whichever cord is chosen.
- The choice never changes a figure's beats, or the times of its rings.

## Working on it

It's written in Stet, whose pages are experimental, and has only been tried in Chromium.

    stet run --watch    # serves the page, and needs Node 22.15 or later
    stet test --scripts # the page's tests need Chromium, and those in site/test Python 3 too
    stet prove
    stet release        # writes the site to site/dist

In site/src, rules/ has the rules and no vars or views, game.stet has the state, paint/ draws on the
canvas, sound/ plays the notes and views/ has the markup. The longer proofs are in rules/proofs/. The code
calls the outer poi the lead.

## The rules that it keeps

A circle has 3,600 steps. Each arm takes one step a tick, and its poi a few. The stage is 1,040 units
wide. The proofs are about calls that return, so that nothing panics or hangs is only tested.

**A reversal never makes the light jump or changes its cord's length.**

- Proved: a press during a dance flips its own poi's spin, and moves neither poi nor the trail so far.
  In a solo, a press for the partner changes nothing.
- Proved: whenever the presses come, in each tick both arms take exactly one step, and each poi turns
  at under twice its usual speed. On the stage, no hand or light then moves more than 7.2 units across
  or up and down, and each light is its cord's length from its hand, to a millionth of a unit. That
  holds in the demonstration too. It rests on the sines of all 3,600 steps, as the build works them out.
- Proved: a dance only goes forward, and keeps its trail, until the player starts over or chooses
  another figure or cord. A pause holds it. Whatever time a frame or a press is stamped with, it moves the dance
  on by at most 110 ticks, which is 11° of an arm. The stopwatch hands out at most 120 ms from one frame
  to the next, however many presses share it.
- Only tested: that a dance keeps its tempo, that presses don't change the tick that the next frame
  shows, that the page hands its frames and presses to these rules, and that the canvas draws the lights,
  cords and trails where they say.

**A press never changes the other poi's path.**

- Proved: in any two dances of a figure, a poi that gets the same presses is in the same pose at every
  tick that both reach. A tangle still ends the dance for both poi.
- Only tested: which poi each key, button and half of the stage reverses, and that two at once both count.

**A figure counts as closed only when both arm and poi return to their starting steps.**

- Proved: a dance ends as closed exactly when it has run its whole length with no tangle, and both
  arms and both poi are at those steps.
- Proved: it earns a star exactly when it's closed, every cue has a press of its own poi within half a
  beat, and it's at least 70% traced. The other two come at 90% and 98%. It's 100% traced exactly when it
  ran its whole length with both cords within 20° of their targets.
- Only tested: the percentages below 100, and the verdict that the page shows.

**Every target comes from a routine checked to be free of tangles.** A target has to be a `Figure`,
whether it comes from the repertoire, the composer, a link or a choice of cord, and the check runs each
time that one is made. Cords are tangled when the gap between them is under 22 units, which is about a
light's width.

- Proved: every Figure has its routine's cord, speed and partner, spins each poi as its phrase says, is
  tangled at no tick, and closes. Every such routine is accepted, unless the check for slips refuses it.
- Proved: cords can't pass through each other between ticks. If a place on one is 22 units or more from
  a place on the other, it's still on the same side of it a tick later.
- Only tested: where a figure starts and which way it faces. So is measuring the gap, and with it that all
  such places are that far apart when no tangle is found. Cords that are in line but apart are tried at
  every step of the arms, with every length of cord.

**Every target can be danced.**

- Proved: pressing on the very ticks of any Figure's cues dances it pose for pose, and closes it.
- Only tested: that the rings and the timeline show those cues, and that a light on the figure touches
  a white ring only when a press would count.

**One "exact" press for each ring of each poi, and no other, closes any figure with no tangle.** For
each poi, two such dances stray furthest: the one that takes every turn into loops as early as "exact"
allows and every turn into petals as late, and its opposite. A routine is refused if any of them is left
open, or if at some tick the cords would tangle with each at any angle between its two.

- That counts a few angles in between that no presses give, since trying each pose that they do give
  (up to ten million for one poi) is too slow for a slider. So the rule could refuse a safe routine,
  though a trial of 600,000 solos found none, and nor do the tests' few dozen duets.
- Proved: on any Figure, such presses never leave it open, in any mix of early and late. They keep
  each cord within the angles that the check searched, and the page calls no other press "exact".
- Proved, if that search misses no tangle: they close it. The search skips angles where the gap is wide,
  and that it misses nothing is only tested, against trying every pair of angles.
- Only tested: that the check refuses no more than this, and the beat and the poi that the composer
  names.

**Undo gives back exactly the draft that I had.**

- Proved: whatever came before, an Undo straight after a change, or after a drag of two moves, restores
  the whole routine, with both its phrases.
- Only tested: going further back, longer drags, when the button is disabled, and that the composer hands
  over every change and saves what comes back.

**A saved take is the dance that was played.** Only its presses are saved, for each hand, and its cord if
that isn't the figure's own.

- Proved: replaying the presses of any finished dance gives that very dance. So does replaying a piece's
  take, whichever cord was chosen for it.
- Proved: a dance is kept, with its cord, if it has a star and beats the figure's saved take, which is
  judged on the cord that it was saved with. Nothing else that's offered to the album changes it, and no
  other figure's take is touched.
- Only tested: that the page offers each dance under its own figure's name, and the trip through the
  browser's storage.

**Every solo, link and saved take plays and scores as it did before there were duets.**

- Proved: whatever is pressed in a solo, its partner has no cues and is always exactly on its target.
- Only tested: the rest, against answers that were recorded before duets for the twelve solos and 300
  other routines.

**A choice of cord changes nothing but that cord.**

- Proved: Usual gives the very figure that was there. Short and Long give its routine with a cord of 120
  or 200 and nothing else changed, if that passes the check, and otherwise the figure as it was.
- Proved: on any cord, a figure has the same beats, of the same length, and each poi's cues are on the
  same ticks.
- Only tested: which pieces are refused Long, that no figure is refused Short, and that older takes are
  read as on their own cords. So is all that the page does with the choice, including the address.

The rest is only tested: the length of a beat, the words for each press, the composer's advice and its
saved draft, links and the history, the controls, the duets' symmetry, and which notes the page asks for.
Nobody has listened to the sound.

## Where the brief was silent

- **A press acts at once, and the wrist makes up the difference.** Nobody can press on an exact tick,
  so after a reversal the poi runs a little fast or slow until it's where a reversal on the nearest
  beat would have put it. Closing can then be exact and still be possible, and the slip stays in the
  picture and the score.
- A stall isn't made up afterward. It counts as 120 ms, and a press made later in it falls at the end
  of those.
- A tangle ends the dance, and the picture on the stage marks the cords that caught. A saved picture is
  a photograph, and marks neither a tangle nor an open end. An unsaved one goes at the next dance.
- "Traced" is the share of ticks in which each cord is within 20° of its target's.
- A solo's verdict and advice still say "the poi", since only the outer one can be left open. The
  composer names one kind of flaw at a time, so if one poi is open and a slip could leave the other so,
  it names the second once the first is mended.
- A partner's phrase that's all loops makes a duet, though the partner has no rings. A change of form
  can squeeze out the partner's only loops, which leaves a solo, and Undo brings them back.
- A white ring waits while touching it would mislead, so how soon it appears can depend on the cord, though
  its moment never does. The Jasmine on Short gets only half a beat of white ring for some of its cues.
- In a small window, the stage is scrolled into view in preference to its buttons.
- Stars count at any tempo, and no figure is locked. A composed figure lives only in its link, and Back
  returns to it after another is chosen. A linked figure doesn't open in the composer.
- The page uses Stet's look, icons, dialog, toasts, tooltips, shortcuts and undo. It leaves widgets/tabs
  out of the gallery, since its arrow keys select as they move, which would abandon a dance.
