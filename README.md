# Petals of Light

Petals of Light is a game of timing that's played in a browser. A performer's arms circle steadily while two
glowing poi trace flowers. You reverse a poi at just the right moments, turning its inward loops into outward
petals and back, to draw a figure without tangling the cords. Each dance ends as a long exposure that you can
save.

Poi are weights swung on cords, an art that comes from the Māori of New Zealand. This is a modern light show,
and not a picture of the traditional dance.

## Your first three stars

You need Stet, and Node 22.15 or later. Run this in the project's folder:

    stet run

1. Open http://127.0.0.1:8080. The stage is demonstrating the first figure, the Lotus.
2. Click **Begin**. After a count of three, the outer light sets off along a faint figure.
3. Press **Space** once, when that light is in the middle of the white ring. That's 6 seconds after Begin.
4. Let the dance finish. The page says "Closed · 100% traced", and gives you three stars.

A press that's a tenth of a second late earns only two. If so, click **Try again**.

## The rules

### Pressing

The gallery has twelve solos and then six duets, and none is locked. In a solo you reverse only the outer poi.
In a duet you reverse its partner too, and each poi has its own button, faint figure, rings, sound and row on
the timeline. If you press for both at once, both count.

| To reverse | Press | Or tap | Its rings are |
|-|-|-|-|
| the outer poi | **Space** | the stage, or its right half in a duet | circles |
| the partner | **F**, which does nothing in a solo | the stage's left half | diamonds |

A ring is answered by its own poi's first press within half a beat of it, and any other press is "stray". An
answer is "exact" if the slip is worth at most 20° of that poi's swing, and otherwise it's "early" or "late".
A ring only turns white once touching it would no longer mislead you, which can depend on the cord. The
Jasmine on a short cord has some that are white for only half a beat.

A press acts at once. The poi then runs a little fast or slow, until it's where a reversal on the nearest beat
would have put it. So a figure can still close exactly, and the slip stays in the picture and the score.

**R** starts over, and **M** turns the sound off or on. On a Latin layout, F, R and M are the keys that type
those letters. A key that's in the place of F, R or M acts as that letter if it types one that isn't Latin.
Shift makes no difference to those or to Space, and with Ctrl, Alt or Command they're left to the browser.

### Time and pauses

There are three tempos. In a duet, a beat lasts as long as the faster poi needs. If the page stalls, that
counts as 120 ms and isn't made up, and a press made later in the stall falls at the end of that time.

**Esc** and **Pause** hold the dance at the moment that they're pressed. Leaving the window or opening Compose
holds it at the latest frame. **Resume**, or a click on the stage, counts you in again.

A press in the last half beat of that count-in counts if it would have answered a ring at the moment of the
pause. It's at once judged, shown, sounded and saved as a press at that moment, and the count carries on. Any
other press in a pause or a count-in does nothing, whether it's by key, button or stage.

### Endings and stars

The cords tangle if the gap between them is under 22 units, on a stage that's 1,040 wide. That's about a
light's width, and it ends the dance. A dance that runs its whole length with no tangle is closed if both arms
and both poi are exactly back where they started, and otherwise it's left open. A solo's verdict and advice
just say "the poi", since only the outer one can be left open.

"Traced" is the share of the figure's time in which both cords were within 20° of their targets. Close a
figure with every ring answered, and you get one star for tracing 70%, two for 90% and three for 98%, at any
tempo and on any cord.

The picture on the stage marks the cords that caught, or an open end, and goes at the next dance. **Save
picture** gives a photograph with no such marks.

Each figure in the gallery has one best take, which is kept in your browser. It lights the figure's tile, on
the cord that it was danced with. A dance takes that place if it has a star and traced more than any starred
take that's there. Links and takes from earlier versions of the game still play and score the same. An old
link does so on the usual cord, and an old take whichever cord is chosen.

### The cord

The outer poi's cord can be **Short**, which is 120 units, **Long**, which is 200, or **Usual**, which is the
figure's own length. The demonstration, the faint figure, the rings, the dance and its picture all use it.
Choosing another cord abandons any dance, and puts the figure on the stage afresh. The choice stays from
figure to figure. It's Usual when the page loads and after Perform it, and it's never in a link.

A figure that would fail the check below on the chosen cord keeps its usual one, and the page says so. On
Long, even a perfect dance would tangle the Dragonfly, the Iris, the Dogwood and the Columbine.

### Composing and sharing

**Compose** lets you write a routine, which is the plan of a dance, with a row of beats for each poi, and
**Perform it** puts it on the stage. It's a solo if the partner's row is all petals, and otherwise it's a
duet, even if that row is all loops and so has no rings. A change of form can squeeze out the partner's only
loops, which leaves a solo. **Surprise me** invents a figure, which is a duet if the draft is one.

A routine only becomes a figure that you can dance by passing one check, whether it's from the gallery, the
composer, a link or a choice of cord. It has to close, never tangle, and leave room for slips in both hands at
once. For that, the check follows each poi's two dances of "exact" presses that stray furthest, one each way.
It refuses the routine if any of them is left open, or if the cords could tangle at any angles in between. The
composer names one kind of flaw at a time, and the next once that's mended.

Your latest draft is kept in your browser, and every tab has the same one. **Undo** gives back exactly the
draft that you had, for up to 1,000 changes, until a reload. A drag of a slider is one change however it ends,
and whatever you do next is another. A key that moves a slider in mid-drag is a change of its own, between the
drag's two parts. A drag in another tab comes back a notch at a time.

**Copy link** shares the figure that's on the stage, before a dance or with its picture. A duet's link has the
partner's beats as an eighth part. A composed figure lives only in its link, and Back returns to it after
another is chosen. A linked figure doesn't open in the composer.

### The screen

In a small window, the stage is scrolled into view in preference to its buttons.

In a high-contrast theme, dark or light, the controls take the theme's colors. The stage, its timeline, the
tiles' figures and the composer's picture keep their own, on a night sky, and a saved picture is the same in
any theme. A star that's won is solid, and one that isn't is hollow. In every theme, the stars that you see
are the stars that you earned.

## What's proved, and what's only tested

The proofs cover the rules, and not the page. It's only tested that the page hands them its frames and
presses, that it shows and draws what they answer, and that nothing crashes or hangs. Time passes in ticks, in
each of which an arm takes one of a circle's 3,600 steps.

### Proved

- **A reversal never makes a light jump or changes its cord's length.** It flips its own poi's spin, and moves
  neither poi nor the trail so far. In each tick, even in the demonstration, both arms take exactly one step,
  and each poi turns at under twice its usual speed. No hand or light moves more than 7.2 units across or up
  and down, and each cord keeps its length to a millionth of a unit.
- **A press never changes the other poi's path.** In any two dances of a figure, a poi that gets the same
  presses takes the same path, for as long as both last. A solo's partner has no rings, and is always exactly
  on its target.
- **A dance only goes forward,** and keeps its trail, until you start over or choose another figure or cord. A
  pause or a count-in holds it. No stall counts for more than the rules say, and a frame or a press moves the
  arms on by at most 11°.
- **Presses count, and are "stray", just as the rules say.** One that counts in a count-in is never "stray",
  and a press that slips too far is never "exact".
- **A dance is tangled or closed, earns its stars and is 100% traced exactly when the rules say.**
- **Every target follows its routine, closes, and is tangled at no tick.** Every routine that does so is
  accepted, unless the check finds no room for a slip. Cords that aren't tangled can't pass through each other
  before the next tick.
- **Every target can be danced.** Pressing on the very tick of each ring dances it perfectly. One "exact"
  press for each ring, and no other, never leaves it open. Such presses never tangle it either, so long as the
  check's search for tangles misses none.
- **A choice of cord never changes a figure's beats, or the times of its rings.** Usual gives the very figure
  that was there, and Short and Long give what the rules say.
- **A saved take is the dance that was played.** Only its presses are saved, and its cord if that isn't the
  figure's own. Replaying them gives that very dance, pauses or not. The best take is chosen as the rules say,
  with each judged on its own cord, and no other figure's take is touched.
- **An Undo restores the whole routine,** straight after a change or after a drag of two moves, whatever came
  before.

### Only tested

- Measuring the gap between the cords is only tested, and all that's proved about tangles relies on it. So is
  that the search for tangles misses none when it skips angles where the gap is wide.
- It's only tested that safe routines aren't refused. A few could be, since the check counts some angles that
  no presses give. A trial of 600,000 solos found none, and nor do the tests' few dozen duets.
- That "exact" presses earn three stars is only tested, for the gallery's figures. On a composed one, slips
  can add up until there's no star at all.
- Old links and takes are compared with answers that were recorded for the twelve solos and 300 other
  routines, and with albums in their older forms.
- Of the dance, tests alone cover its tempo, that presses don't change that, the lengths of a beat and of a
  count-in, where a figure starts and which way it faces, a percentage below 100, the words "early" and
  "late", and the duets' symmetry.
- Of the cord, tests alone cover which figures are refused Long, that none is refused Short, and that the
  partner's cord and path stay as they were.
- Of the composer, tests alone cover its advice, its saved draft, longer drags, where each drag ends, when
  Undo is disabled, and going back further than one Undo.
- Of the page, tests alone cover the keys and other controls, the rings, the timeline, the stars on the
  screen, links, the address and its history, that each take is stored under its own figure, high contrast and
  which notes it asks for. They also check that, in a running dance, a light on the figure touches a white
  ring only when a press would answer it.

The game has only been tried in Chromium, where keyboard layouts and high contrast were emulated. Nobody has
listened to the sound.

## Known limits

- If a tooltip is open, the first Esc only closes it, and the second pauses the dance.
- The page opens more slowly when every figure has a best take in the album.
- Going back to a build that has no choice of cord can lose a take's cord, and its stars with it.
- On an Arabic or a Thai layout, M only works without Shift. With it, that key types a sign and no letter, as
  it does on a French layout, where it mustn't act as M.

## Working on it

The game is written in Stet, whose pages are experimental.

    stet run --watch    # serves the page, and reloads it as you edit
    stet test --scripts # the page's tests need Chromium, and those in site/test Python 3 too
    stet prove
    stet release        # writes the site to site/dist

In site/src, rules/ has the rules and no vars or views, and its longer proofs are in rules/proofs/. The state
is in game.stet and drafting.stet, paint/ draws on the canvas, sound/ plays the notes and views/ has the
markup. Each file of tests is named for its subject, and their shared helpers are in playing.tests and
rules/drawn.tests. The scripts in site/test try what a page test can't.

The page uses Stet's look, icons, dialog, toasts, tooltips, shortcuts and undo. It leaves widgets/tabs out of
the gallery, since its arrow keys select as they move, which would abandon a dance.
