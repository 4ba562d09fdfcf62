# The Kiln Door Bricks

A toy in HTML and SVG. A kiln's arched doorway is closed with loose, slightly uneven bricks, and
glowing lines show the weight passing through every joint. Wiggle bricks out, watch the gaps bridge
themselves, and try to bring all twelve pots into view before the wall lets go.

It's written in Stet, whose pages are experimental. It has been tried only in Chromium.

    stet run --watch                  # serves it at http://127.0.0.1:8080
    stet prove --thorough
    stet test --thorough --scripts    # needs Chromium, and takes a few minutes

## Using it

- **Point** at a brick to read its load, and **press and hold** to pull it. If it takes 15 kg or
  more, **wiggle** from side to side as you hold. Fallen bricks can be picked up in the same way.
- **Rewind** (R) goes back to the moment before you last took hold of a brick, and then to the one
  before that. **Replay** (P) and the slider show the latest 20 seconds of movement, and earlier
  pulls a step at a time. Taking hold of a brick in the past forgets what came after it.
- **With a keyboard,** Tab to the door and choose a brick with the arrows. Space takes hold or lets
  go, and Left and Right wiggle.
- **New door** lays another of 9,999 walls. Its number is in the address, so a link gives someone the
  same one. Nothing else is saved. Sound starts off.

## The rules

**Bricks hold each other only by pressure and friction.**
- Proved: no contact ever pulls, and its friction is never more than 0.7 of its pressure.
- Only tested: that contacts are found in the right places, and that bricks move as their forces say.
  The solver is compared with a column, a lever, an overhang and a slope. Seven doors are taken down
  brick by brick, and after each pull every brick's contacts have to balance its weight.

**How hard a brick is to pull depends on the load it carries.**
- Proved: a brick's grip is 0.7 of the pressure on it, to about a gram. In each tick a held brick comes
  out by just the distance that its grip at that moment allows, and no other brick is drawn out or
  stacked. More grip is never easier, and more wiggling never hurts. A steady pull moves a brick only
  if its grip is under 15 kg, and a wiggle always moves it.
- Only tested: adding up that pressure from the brick's contacts, and turning a gesture into a wiggle.

**Every brick keeps its identity.**
- Proved: every moment of a door's history has the bricks that it began with, each with the same
  number, shape, weight and seed for its color. No number is missing or repeated.
- Only tested: that the page draws each of them once.

**Rewinding puts each brick back exactly.**
- Proved: the moment that's saved before a pull is the wall as it stood, bit for bit. No amount of
  passing time changes or drops it, the search for it finds the latest one, and going there shows
  just what was saved.
- Only tested: that the page saves that moment and that Rewind ends there, and that the same pull
  then brings the same collapse.

The glowing lines, the gauge, the tally and which pots are in view are only tested. A test pulls a
brick with the sound on, but nobody has listened to it.

## What's simplified

- The physics is flat. A brick that falls or topples fast enough moves to a second layer, the pit in
  front of the door, if there's room for it. The arch, the pots and the two stacks aren't simulated.
- Gravity is weakened so that a collapse can be followed, and a slight drag stills trembling. The
  simulation stops once nothing has moved faster than 0.4 mm a second for a fifth of a second. Rarely,
  a brick in a heap goes on creeping or quivering instead.
- A pot is in view when about a third of it is uncovered.
- A narrow screen crops the stacks, and any brick that has been thrown past the pit.

## The code

In site/src, physics/ is the solver, and rules/ has the wall, the pull and the history. Neither has
vars or views. game.stet has the state, scene/ draws the picture, and the rest are its controls.

The page uses Stet's look, icons, dialog, shortcuts and tooltips. It leaves extra/zoomable, whose drag
and arrow keys are needed here for wiggling, and widgets/toasts, since the line of news has to follow
the slider backward as well as forward.
