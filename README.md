# Petals of Light

A game of one button, or two in a duet. A performer's arms circle steadily while two glowing poi trace flowers. Each
press reverses the outer poi, turning inward loops into outward petals and back. Follow the faint
figure without tangling the cords, and the dance ends as a long exposure that you can save.

Poi are weights swung on cords, an art that comes from the Māori of New Zealand. This is a modern
light show, and not a picture of the traditional dance.

## Playing

- **Begin,** and then tap the stage or press **Space** as the light reaches each white ring.
  **Esc** pauses, **R** starts over, and **M** turns the sound off or on.
- If the key in the place of F, R or M types a letter that isn't Latin, it acts as F, R or M. On a Latin
  layout, it's the key that types the letter. Shift makes no difference to those or to Space, and with Ctrl,
  Alt or Command they're left to the browser.
- **Resume** counts you in again. In the last half beat of that count-in, a press counts if, made at the
  moment of the pause, it would have answered a ring of its own poi that has no press yet. It counts at
  once, and is judged, shown, sounded and saved as a press at that moment. The count-in carries on. Any
  other press in a pause or a count-in does nothing, whether it's by key, button or stage.
- There are twelve solos, six duets, three tempos and three cords. Close a figure with no ring missed, and
  you get stars for tracing 70%, 90% and 98% of it. Your best take lights its tile, and is kept in your
  browser.
- **Compose** lets you write a figure of your own, or invents one. Your latest draft is kept in your
  browser too, and every tab has the same one. **Undo** takes back up to 1,000 changes to it, until a
  reload. A drag of a slider is one change however it ends, and whatever you do next is another. A drag in
  another tab comes back a notch at a time.
- **Copy link** shares the figure that's on the stage, before a dance or with its picture.

## Duets

The partner has a phrase too. If that's all petals, the figure is a solo, and otherwise it's a duet, in
which you reverse both poi. Six duets follow the twelve solos.

- **F** or the stage's left half reverses the partner, and **Space** or the right half the outer poi.
  Each has a button, a faint figure, rings, a sound and a row on the timeline. The partner's rings are
  diamonds, and the outer poi's are circles. In a solo, F does nothing.
- A press answers only its own poi's rings, and is judged at that poi's speed. A beat lasts as long as
  the faster poi needs.
- A duet is closed when both arms and both poi are back at their starting steps. A tick is traced if
  both cords are within 20° of their targets, and a star needs a press for every ring of both.
- A duet is a target only if it closes, never tangles, and leaves room for slips in both hands at once.
- The composer has a row of beats for each poi, and Surprise me gives a duet if the draft is one. A
  duet's link has the partner's phrase as an eighth part.

These must always hold:

- A press never changes the other poi's path, and never makes either light jump or changes a cord's length.
- One "exact" press for each ring of each poi, and no other, closes any duet with no tangle.
- Every solo, link and saved take plays and scores as it did before there were duets.

## Short, usual or long cord

Beside the tempo is a choice of cord for the outer poi. **Short** is 120 units, **Long** is 200 and **Usual**
is the figure's own length. The demonstration, the faint figure, the rings, the dance and its picture use it.

- Choosing another cord puts the figure on the stage afresh, and abandons any dance. The choice stays from
  figure to figure. It's Usual when the page loads and after Perform it, and it's never in a link.
- **A figure that could tangle on the chosen cord keeps its usual one,** and the page says so. On Long even a
  perfect dance tangles the Dragonfly, the Iris, the Dogwood and the Columbine. Composed figures get the same
  check, with its room for slips. The choice stays on for the next figure.
- Stars count on any cord. A figure has one best take, which its tile shows on the cord that it was danced with.

These must always hold:

- On Usual, every figure and link plays and scores as it did before there was a choice. So does every take
  that was already saved, whichever cord is chosen.
- The choice never changes a figure's beats, or the times of its rings.

## High contrast

In a high-contrast theme, dark or light, the controls take the theme's colors. A star that's won is solid,
and one that isn't is hollow. The stage, its timeline, the tiles' figures and the composer's picture keep
their own colors on a night sky, since light doesn't show on white. A saved picture is the same in any theme.

This must always hold: the stars that you see are the stars that you earned, in any theme.

## Working on it

It's written in Stet, whose pages are experimental, and has only been tried in Chromium.

    stet run --watch    # serves the page, and needs Node 22.15 or later
    stet test --scripts # the page's tests need Chromium, and those in site/test Python 3 too
    stet prove
    stet release        # writes the site to site/dist

In site/src, rules/ has the rules and no vars or views, game.stet has the state, paint/ draws on the
canvas, sound/ plays the notes and views/ has the markup. The longer proofs are in rules/proofs/. The code
calls the outer poi the lead, a ring's tick a cue, and a figure in the gallery a piece.

## The rules that it keeps

A circle has 3,600 steps, and time passes in ticks. In each tick an arm takes one step, and its poi a few.
The stage is 1,040 units wide. A routine is a dance's written plan, and a figure is a routine that has
passed the check for tangles.

The proofs cover the rules, and not the page. It's only tested that the page hands them its frames and
presses, that it shows and draws what they answer, and that nothing crashes or hangs.

**A reversal never makes the light jump or changes its cord's length.**

- Proved: a press during a dance flips its own poi's spin, and moves neither poi nor the trail so far.
  A press in a pause does nothing, and nor does one for the partner in a solo.
- Proved: a press in a count-in counts exactly when at most half a beat is left, and its own poi has a ring
  with no press yet within half a beat of where the dance was paused. It's then a press at that tick, which
  moves nothing, is never judged "stray", and leaves the count as it was. Any other does nothing, and so does
  every press in the count-in that opens a dance.
- Proved: whenever the presses come, in each tick both arms take exactly one step, and each poi turns
  at under twice its usual speed. No hand or light then moves more than 7.2 units across or up and down,
  and each light is its cord's length from its hand, to a millionth of a unit. That holds in the
  demonstration too.
- Proved: a dance only goes forward, and keeps its trail, until the player starts over or chooses
  another figure or cord. A pause holds it. However long the page stalls, a frame or a press moves the
  arms on by at most 11°, and at most 120 ms is counted from one frame to the next.
- Only tested: that a dance keeps its tempo, and that presses don't speed it up or slow it down. So is the
  length of a count-in.

**A press never changes the other poi's path.**

- Proved: in any two dances of a figure, a poi that gets the same presses takes the same path, for as
  long as both last. A tangle still ends the dance for both poi.
- Only tested: which poi each key, button and half of the stage reverses, and that two at once both count.

**A figure counts as closed only when both arm and poi return to their starting steps.**

- Proved: a dance ends as closed exactly when it has run its whole length with no tangle, and both
  arms and both poi are at those steps.
- Proved: it earns a star exactly when it's closed, every ring has a press of its own poi within half a
  beat, and it's at least 70% traced. The other two come at 90% and 98%. It's 100% traced exactly when it
  ran its whole length with both cords within 20° of their targets.
- Only tested: how a percentage below 100 is worked out, and that the stars on the screen are those that
  were earned, in any theme.

**Every target comes from a routine checked to be free of tangles.** That's so whether it comes from the
gallery, the composer, a link or a choice of cord. Cords are tangled when the gap between them is under 22
units, which is about a light's width.

- Proved: every figure follows its routine, is tangled at no tick, and closes. Every routine that does
  so is accepted, unless it leaves no room for a slip (see below).
- Proved: cords that are 22 units apart can't pass through each other before the next tick.
- Only tested: measuring the gap, which everything that's proved about tangles relies on. So are where a
  figure starts and which way it faces.

**Every target can be danced.**

- Proved: pressing on the very tick of each ring dances any figure perfectly, and closes it.
- Only tested: that the rings and the timeline are drawn for those ticks. So is that, while a dance is
  running, a light on the figure touches a white ring only when a press would count.

**One "exact" press for each ring of each poi, and no other, closes any figure with no tangle.** A press
is "exact" if it's so near its ring's moment that the slip is worth at most 20° of the poi's swing. The
check for slips follows the two such dances that stray furthest, one each way, for each poi. It refuses a
routine if any of them is left open, or if the cords could tangle at any angles in between.

- Proved: such presses never leave a figure open, in any mix of early and late. A press that's further
  from a ring is never judged "exact". A press is judged "stray" exactly when it isn't the first for a ring.
- Proved, if the check's search for tangles misses none: such presses never tangle a figure either. The
  search skips angles where the gap is wide, and that it misses nothing is only tested.
- Only tested: the beat and the poi that the composer names when it refuses a routine.
- Only tested: that safe routines aren't refused. A few could be, since the check counts some angles that
  no presses give. A trial of 600,000 solos found none, and nor do the tests' few dozen duets.
- Closing doesn't promise a star. That "exact" presses earn all three is only tested, for the gallery's
  figures. On a composed one, slips can add up until there's no star at all.

**Undo gives back exactly the draft that I had.**

- Proved: whatever came before, an Undo straight after a change, or after a drag of two moves, restores
  the whole routine, with both its phrases.
- Only tested: going further back, longer drags, when the button is disabled, and that the composer hands
  over every change, tells where each drag ends, and saves what comes back.

**A saved take is the dance that was played.** Only its presses are saved, for each hand, and its cord if
that isn't the figure's own.

- Proved: replaying the presses of any finished dance gives that very dance, pauses or not. So does replaying
  a take of a gallery figure, whichever cord was chosen for it.
- Proved: a dance is kept, with its cord, if it has a star and traced more than any starred take that's
  saved for its figure. That take is judged on its own cord. No other dance changes what's saved, and no
  other figure's take is touched.
- Only tested: that the page saves each dance under its own figure's name, and the trip through the
  browser's storage.

**Every solo, link and saved take plays and scores as it did before there were duets.**

- Proved: whatever is pressed in a solo, its partner has no rings and is always exactly on its target.
- Only tested: the rest, against answers that were recorded before duets for the twelve solos and 300
  other routines.

**A choice of cord changes nothing but that cord.**

- Proved: Usual gives the very figure that was there. Short and Long give the same routine with an outer
  cord of 120 or 200, if that passes the check, and otherwise the figure as it was.
- Proved: on any cord, a figure has the same beats, of the same length, and its rings come at the same
  times.
- Only tested: that the partner's cord and path stay as they were, which figures are refused Long, that
  none is refused Short, and that older takes are read as on their own cords. So is all that the page does
  with the choice, including the address.

The rest is only tested: the length of a beat, the words for each press, the composer's advice and its
saved draft, links and the history, the controls, the keys on other layouts, what shows in high contrast, the
duets' symmetry, and which notes the page asks for. Layouts and high contrast are only emulated, in Chromium.
Nobody has listened to the sound.

## Where the brief was silent

- **A press acts at once, and the wrist makes up the difference.** Nobody can press on an exact tick,
  so after a reversal the poi runs a little fast or slow until it's where a reversal on the nearest
  beat would have put it. Closing can then be exact and still be possible, and the slip stays in the
  picture and the score.
- A stall isn't made up afterward. It counts as 120 ms, and a press made later in it falls at the end
  of those.
- Esc and Pause hold the dance at the moment that they're pressed. Leaving the window or opening Compose
  holds it at the latest frame.
- A tangle ends the dance, and the picture on the stage marks the cords that caught. A saved picture is
  a photograph, and marks neither a tangle nor an open end. An unsaved one goes at the next dance.
- "Traced" is the share of ticks in which each cord is within 20° of its target's.
- A solo's verdict and advice still say "the poi", since only the outer one can be left open. The
  composer names one kind of flaw at a time, so if one poi is open and a slip could leave the other so,
  it names the second once the first is mended.
- A partner's phrase that's all loops makes a duet, though the partner has no rings. A change of form
  can squeeze out the partner's only loops, which leaves a solo, and Undo brings them back.
- A white ring waits while touching it would mislead, so how soon it appears can depend on the cord, though
  its moment never does. The Jasmine on Short gets only half a beat of white ring for some of its cues.
- On an Arabic or a Thai layout, M only works without Shift. With it, that key types a sign and no letter,
  as it does on a French layout, where it mustn't act as M.
- A key that moves a slider in the middle of a drag is a change of its own, between the drag's two parts.
- In a small window, the stage is scrolled into view in preference to its buttons.
- Stars count at any tempo, and no figure is locked. A composed figure lives only in its link, and Back
  returns to it after another is chosen. A linked figure doesn't open in the composer.
- The page uses Stet's look, icons, dialog, toasts, tooltips, shortcuts and undo. It leaves widgets/tabs
  out of the gallery, since its arrow keys select as they move, which would abandon a dance.
