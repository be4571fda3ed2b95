# Petals of Light

A game of one button. A performer's arms circle steadily while two glowing poi trace flowers. Each
press reverses the outer poi, turning inward loops into outward petals and back. Follow the faint
figure without tangling the cords, and the dance ends as a long exposure that you can save.

Poi are weights swung on cords, an art that comes from the Māori of New Zealand. This is a modern
light show, and not a picture of the traditional dance.

## Playing

- **Begin,** and then tap the stage or press **Space** as the light reaches each white ring.
  **Esc** pauses, **R** starts over, and **M** turns the sound off or on.
- There are twelve figures and three tempos. Close a figure with no ring missed, and you get stars
  for tracing 70%, 90% and 98% of it. Your best take lights its tile, and is kept in your browser.
- **Compose** lets you write a figure of your own, or invents one. **Copy link** shares it.

It's written in Stet, whose pages are experimental, and has only been tried in Chromium.

    stet run --watch    # serves the page, and needs Node 22.15 or later
    stet test           # the page's tests need Chromium
    stet prove
    stet release        # writes the site to site/dist

In site/src, rules/ has the rules and no vars or views, game.stet has the state, paint/ draws on the
canvas, sound/ plays the notes and views/ has the markup.

## The rules that it keeps

A circle has 3,600 steps. Each arm takes one step a tick, and its poi a few.

**A reversal never makes the light jump or changes its cord's length.** It's proved that a press
flips the spin, and leaves the light, the cord, the partner and the trail so far as they were. It's
also proved that, whenever the presses come, in each tick both arms take exactly one step, each poi
turns at under twice its usual speed, and both cords keep their lengths. Turning steps into places
on the screen is only tested.

**A figure counts as closed only when both arm and poi return to their starting steps.** It's proved
that a dance ends as closed exactly when it has run its whole length with no tangle, and the player's
arm and poi are at those steps. It's also proved that no other ending earns a star.

**Every target comes from a routine checked to be free of tangles.** A target has to be a `Figure`,
whether it comes from the repertoire, the composer or a link. It's proved that every Figure is its
routine's dance, is tangled at no tick, and closes, and that every such routine is accepted. Cords are
tangled when they're nearer than about a light's width. Measuring that distance is only tested.

The rest is only tested: that pressing on the cues dances each of the twelve figures, the percentages
and the words for each press, the saved takes, the composer's advice, links, the controls, and what
the page draws and which notes it asks for. Nobody has listened to the sound.

## Where the brief was silent

- **A press acts at once, and the wrist makes up the difference.** Nobody can press on an exact tick,
  so after a reversal the poi runs a little fast or slow until it's where a reversal on the nearest
  beat would have put it. Closing can then be exact and still be possible, and the slip stays in the
  picture and the score.
- A tangle ends the dance, and the picture marks the cords that caught.
- "Traced" is the share of ticks in which the cord is within 20° of the target's.
- Stars count at any tempo, and no figure is locked. A composed figure lives only in its link.
- The page uses Stet's look, icons, dialog, toasts, tooltips and shortcuts. It leaves widgets/tabs out
  of the gallery, since its arrow keys select as they move, which would abandon a dance.
