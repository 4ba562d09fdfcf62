# The Kiln Door Bricks

A toy in HTML and SVG. A kiln's arched doorway is closed with loose, slightly uneven bricks, and
glowing lines show the weight passing through every joint. Wiggle bricks out, watch the gaps bridge
themselves, and get all twelve pots out whole, stacking as few bricks as you can.

It's written in Stet, whose pages are experimental. It has been tried only in Chromium.

    stet run --watch                  # serves it at http://127.0.0.1:8080
    stet prove --thorough
    stet test --thorough --scripts    # needs Chromium, and takes about 20 minutes
    slow/doors.sh                     # after changing the physics, and takes about 15 minutes

## Using it

- **Point** at a brick or **tap** it to read its load, and **press and hold** to pull it. If it takes
  15 kg or more it's pinned, so **wiggle** from side to side as you hold. The gauge asks for that from
  13 kg, where a steady pull gets slow. Fallen bricks are pale with ash, and can be picked up in the
  same way.
- **A look isn't a pull.** A finger pulls once it has wiggled, or been down for over a quarter of a
  second. A pinned brick that's held only strains, until it's wiggled or its load eases. A wiggle
  begins more than 4 pixels to the left or right of the press, so moving straight up or down isn't
  one. Replay plays on under a look, and a load that eases in it starts no pull until it ends.
- **Rewind** (R) goes back to the moment before your last pull or pot, and then to the one before
  that. It passes over a click that was too quick to move anything. **Replay** (P) and the slider show
  the latest 20 seconds in which a brick was moving or being pulled, and earlier pulls a step at a
  time. A pull in the past forgets what came after it.
- **With a keyboard,** Tab to the door and choose a brick with the arrows. Left and Right go on from
  the end of one course to the next, so they pass through every brick. Space takes hold or lets go,
  and Left and Right then wiggle. Tab goes on to the pots in the panel, where Enter chooses one.
- **New door** lays another of 9,999 walls. Its number is in the address, so a link gives someone the
  same one, untouched. Sound starts off.

## Unloading the kiln

- **A pot can come out** if its upright outline, with handles, spout and lid, fits somewhere in the
  doorway with no brick in front of it, and its foot within 30 cm of where it stands. Partly drawn
  and fallen bricks are in the way, and shelves and other pots aren't. It needn't be in view.
- **The tolerance** is under 1 cm. The outline is within 3 mm of the pot as it's drawn. No brick or
  stone may overlap it at all, and an opening is always found if it has 4 mm to spare, all round and
  in reach. A partly drawn brick blocks its own place in the wall, though it's drawn a little larger.
- **Pots come out only at rest,** which takes about a second after a pull, with no hand on a brick,
  and not during Rewind or Replay. A wall that's paused in mid-fall isn't at rest.
- **A pot that can come out is marked in gold,** and has a tag on the arch. Press the pot, its tag or
  its place in the panel, and it travels to the board beside or under the picture. A press on a brick
  is always for that brick.
- **Choosing any other pot is only a look,** which names it and says why it can't come. Its outline
  and reach stay over the wall while you pull, until Escape, the cross or a press on nothing. Its note
  lies over the page's title, or on an upright phone has a row under the picture. Outlines and the
  ring, white or gold, leave a gap around each brick's number.
- **A pot on its shelf breaks** in any tick in which a falling brick overlaps its outline while the
  standing bricks leave it in view. A brick is *falling* while its middle is going down at over 70 cm
  a second, which takes a free drop of about half a course. It's *standing* if it's in the door and
  isn't falling, so the heap in the pit shields nothing.
- **A pot is in view** when about a third of the area of its body and lid is uncovered, for breaking and
  for the panel alike. Under 28% is always hidden, and over 38% in view. Handles and spouts don't
  count, and a joint, which is a gap of up to a centimeter between two bricks, uncovers nothing. A pot
  that's broken in a kept door stays so, however little of it showed.
- **Taking a pot is a step,** like a pull. Rewind undoes it, and in the past it forgets what came
  after.
- **A door is finished** when no pot is left whole inside. Its result is the pots that are out and the
  bricks that are stacked in that very tick, even if the wall is still falling. A card shows off the
  pots once all is still, and its cross, a pull or Rewind puts it away. For a second and a half
  after one of its buttons is pressed, a press where that button was does nothing, and starts that time
  afresh.
- **Your best** at each door is kept, even once its wall is forgotten. More pots is better, and then
  fewer bricks. A tie doesn't beat it, and a first result has nothing to beat. If the browser won't
  save a best, the page says so, counts it while it's open, and tries again every two seconds.

## Take pots for me

This switch in the panel starts off, and Space or Enter turns it from the keyboard.

- **While it's on,** every pot that can come out is taken as soon as you could take it yourself: the
  top shelf first, and left to right. The news names them all, after what your own last step did. A
  look at a pot ends when that pot is taken, and a look at another goes on.
- **Each pot is still a step of its own,** so Rewind puts them back one at a time, and then undoes the
  pull. Turning the switch off puts none back.
- **It waits while you're in the past,** or it would undo each Rewind and forget what came after. Pots
  are marked there as usual. It goes on once you pull a brick, take a pot or return to the present.
- **Turning it on takes the pots that are marked,** even in the past, where that forgets what came
  after, as choosing them would. Opening a kept door takes them too, unless it was left in the past.
- **The browser remembers it** for every door. If it can't, the switch works until you leave the page.
  A tab that's already open keeps its own setting until it's reloaded. Otherwise it would take pots
  unseen.

## Coming back to a door

The browser keeps the three doors where a brick was last pulled or a pot taken. A look or a rewind
doesn't count. A door that was kept before pots could be taken opens with all of them whole inside.

- A door opens at the moment that it was left, with nothing in the hand. If it was left during a
  rewind, that's the rewound moment. If the wall hadn't come to rest, which takes about a second after
  a pull, it opens paused. If the browser had no chance to note that, it opens just before that pull.
- The moment before each pull or pot is kept, and the motion in between isn't. The pulls that came
  after a Rewind are kept too, until a new pull replaces them. So to begin afresh, slide to the start
  and pull. A pull that was rewound before the wall rested is kept as far as it had got, and the fall
  goes on from there after a Replay.
- A tab saves when a pull begins, when the wall comes to rest, when a pot is taken, when time is wound
  and when it's left in motion. It reads only as a door opens.
- Once another tab has saved a door, this one keeps its own wall, saves nothing of it but a best, and
  says that reloading will open the newer one. That lasts until you begin a pull here, choose a pot
  that comes out, or turn the switch on and it takes one there and then. This tab's save then wins,
  whole. Resting, winding time, leaving and pots that the switch takes unasked don't count. If two tabs
  save within a few milliseconds, either may win.
- The door is laid afresh if its save is damaged, or the browser takes over five seconds to hand it
  over. The next pull replaces that save. A save also has to begin with the very wall that's laid, so
  a change to the laying or the physics gives up every kept door.
- If the browser won't save, the page says so until a save gets through.

## The rules

A *tick* is a sixtieth of a second of the wall's time. A *moment* is all the bricks and pots as they
are at one time, and a brick's *grip* is the pull that the gauge says it takes.

The proofs share these gaps:
- None covers what the page draws, or that a button or a key calls the right rule.
- It's only tested that a wall which counts as *at rest* has really stopped moving.
- The proofs about looking, Rewind and coming back to a door leave out "Take pots for me". With it
  on, a hand on a brick delays the pots, Rewind puts them back before it undoes the pull, and marked
  pots may be taken as a door opens.
- None says that the code can't panic. Indexes, such as a brick's, are checked as it runs.

**Bricks hold each other only by pressure and friction.**
- Proved: no contact ever pulls, and its friction is never more than 0.7 of its pressure.
- Only tested: that contacts are found in the right places, and that bricks move as their forces say.
  The solver is compared with a column, a lever, an overhang and several slopes, and a pinched wedge
  has to come to rest. Doors are also taken down brick by brick, and on every tick:
  - Each brick's speed, spin and position have to match a plain model, which knows only gravity, the
    contacts, the hand and the drag. It takes the sizes of the contacts' forces and the hand's push
    from the real code, and checks that a contact is at a point that both bodies can reach.
  - The wall's energy may never rise above an earlier level by more than the hand's work, plus what
    would lift one brick by a centimeter.
  - No brick may leave the picture, or go through the floor of the pit.

  After each pull the wall has to come to rest, with every brick balanced by its contacts, and stay
  there to a tenth of a millimeter if time is made to run on for a second. The runs that pull the
  next brick without waiting leave that out.

**A new door stands.**
- Only tested: it's in balance, stays put in the same way, hides every pot and lets none out, and
  has bricks that slide, drag and are pinned.

**How hard a brick is to pull depends on the load it carries.**
- Proved: a brick's grip is 0.7 of all the pressure on it, to about a gram. In each tick, a held brick
  comes out just as far as its grip and your wiggle allow. It's stacked when it's all the way out, and
  no sooner. No other brick is drawn out or stacked.
- Proved: a steady pull moves a brick only if its grip is under 15 kg, and a wiggle always moves it.
  More grip is never easier, and more wiggling never hurts. Only you can add wiggle to a pull.
- Proved: while the gauge doesn't say to wiggle, a held brick comes fast enough to be out in 4.5
  seconds of the wall's time, which runs slow on a slow device.
- Only tested: turning a gesture into a wiggle. Also that a brick that's partly out sheds its load
  onto other paths with none going missing, and keeps it all if there's no other path.

**Every brick keeps its identity.**
- Proved: every moment of a door's history has the bricks that it began with, each with the same
  number, shape, weight and seed for its color. No number is missing or repeated.
- Only tested: that the page draws each of them once, with its own outline, and with the same outline,
  color and specks in the door, partly out, in the pit, on a stack and after a rewind. Also that its
  number is drawn over the glowing lines. Those tests read the SVG, and not the pixels.

**A pot comes out only through an opening that it fits, within reach, and taking it moves no brick.**
- Proved: a pot is taken only from its shelf, with the wall at rest and no hand on a brick, and not
  during Rewind or Replay. Choosing it then always takes it, if the search finds an opening.
- Proved: taking it changes only that pot and the door's result, and one Rewind undoes it exactly. A
  refusal changes nothing.
- Checked on every call: that the opening is within 30 cm, and that the pot's outline there overlaps
  no stone of the doorway and no brick in the door or the pit.
- Only tested: the outlines, the test for an overlap, and that the search misses no opening, which is
  compared with trying every centimeter. Also the marks, the tags and the journey to the board.
- Only measured by hand, in Chromium on a desktop: searching for all twelve takes about 10 ms.

**A pot that's taken for you is one that you could have taken, and with the switch off, none is.**
- Proved, in rules/fetching.stet: the switch takes exactly the pots that choosing would have taken at
  that moment. It moves no brick, and loses no earlier moment. While it's off it changes nothing. In
  the past, it acts only as you turn it on.
- Checked by the compiler: only the code for the switch and for choosing a pot can take one.
- Only tested: the order, that the page gives the rule the switch's real setting and calls it as soon
  as the wall rests, that the setting is remembered, and the news.

**Each pot is on its shelf, out or broken, and only going back in time undoes the last two.**
- Proved: a kiln is loaded with twelve pots. Every moment of a door's history has the pots that it
  began with, each with exactly one fate. One that's out or broken is so at every later moment, in a
  kept door too. A tick takes no pot out, and breaks just those that are struck on their shelves.
- Only tested: which pots count as struck, and so that a hidden one never breaks. Being in view is
  compared with a slow model of the area. Also that pots never push or hold a brick, and the shards.

**A door's best is a result really reached there, and never gets worse.**
- Proved: a door has a result just when no pot is left on a shelf. It counts the pots that were out
  and the bricks that were stacked as the last pot left, and later pulls don't change it. Of the
  results that are compared, the best is one with the most pots, and then the fewest bricks.
- Only tested: that the page keeps each new best under its own door and never replaces or removes
  one, with two tabs and a full device too, and that it tells you of a new best and not of a tie.

**Looking at a brick never changes the wall, its past, or what Replay can show.**
- Proved, in rules/undoing.stet: after a finger's tap, or a still hold on a pinned brick, everything is
  bit for bit as it would have been with no hand there, unless the hold has become a pull. That happens
  just when you wiggle, or when the brick's grip falls below 15 kg in the present. A mouse click on a
  brick that isn't pinned is a pull, however short.
- Only tested: the quarter of a second, and the 4 pixels.

**Rewinding puts each brick back exactly.**
- Proved: each way of beginning a pull saves the wall as it stood, bit for bit. Taking hold is refused
  only for a stacked brick or during a rewind. No amount of passing time changes or drops a saved
  moment. Rewind goes to the nearest such moment behind you, and stops there unless Replay, the
  slider or another Rewind takes over.
- Proved as a whole, in rules/undoing.stet: after any one pull that lasts at least a tick, however you
  wiggle, let go or wait, Rewind ends on the very wall that you began with.
- Only tested: that the mouse, a finger, the keys and the buttons reach those rules, and that the page
  keeps time going until a rewind ends. That's tried while bricks are falling, and after the oldest
  frames have been dropped. Replay's pace, and that the same pull brings the same collapse, are only
  tested too.

**A door that comes back is, bit for bit, a moment that really happened.**
- Proved: only real moments are chosen for a save, and they include the one before every pull, in
  order. Each reads back from its bytes bit for bit. A door reopens at the moment that was saved, with
  the same ones to rewind to, time stopped and nothing in the hand.
- Proved, in rules/undoing.stet: a door that was left in the past reopens in the past, and the latest
  moment that it had reached is still ahead, even if that was in mid-fall.
- Checked on every opening: the save's checksums, that it begins with this door's wall, and that
  no pot in it goes back to its shelf.
- Only tested: joining those moments into a file, that damage is noticed, that a save from before pots
  could be taken opens, which three doors are kept, and all that's done with the browser's storage.
  That includes a full device, and that nothing but a pull or a pot in one of two tabs loses a pull
  that the other has kept.
- Only measured by hand, in Chromium on a desktop: after 276 pulls, a door opened in 0.3 seconds, or
  0.9 with the processor slowed four times. A save takes 1 to 6 ms in an ordinary door, and about 10
  after 250 pulls. The five-second limit was tried by hand too.

The glowing lines and the gauge are only tested: on a new door, with a brick partly out, after a fall
and after a rewind. These are only tested too: the tallies, the news, the ending, the panel's pots in
view, the ash on fallen bricks, that the arrows reach every brick, and that stacked and thrown bricks
stay in the picture. So are the place of a pot's note, in six sizes of window, that the news leaves the
picture alone, in forty, the presses that follow one on the ending's card, and the gaps at the numbers,
which are read from the SVG. A test pulls a brick with the sound on, but nobody has listened to it.

| Doors that are tested | In the gate | In slow/doors.sh |
|-|-|-|
| Standing | 102 | all 9,999 |
| Taken down, resting after each pull | 10 | 1 to 200 |
| Taken down without waiting | 3 | 201 to 300 |

## What's simplified

- The physics is flat. A brick that falls or topples fast enough moves to a second layer, the pit in
  front of the door, if there's room for it. The arch, the pots and the two stacks aren't simulated.
- Gravity is weakened so that a collapse can be followed. A slight drag stills the trembling of
  bricks that aren't sliding or flying, so one that tips is slow to start. The simulation stops once
  nothing has moved faster than 0.01 mm a second for a fifth of a second.
- Contacts are found 120 times a second. In between, a hard knock can drive a brick a couple of
  centimeters into its neighbor, and it's then eased out.
- The yard's walls go on up unseen, to turn back the rare brick that's thrown over them.
- Once a pallet has 18 rows, its bricks are piled on the ground in front of it.
- A pot's shattering and its journey are only drawn. Replay shows the first again, and not the second.
- The news never changes the picture's size, or its place on the page. Long news is set smaller, and
  scrolls if it still doesn't fit. On an upright phone, it pushes down what's under it instead.
- A narrow screen crops the stacks. While a brick lies past the pit, it draws back to show it, and the
  door is then as little as half its size.
- A swipe that begins on a brick doesn't scroll the page, and can be a pull.
- A pen acts as a mouse, so its tap on a brick that isn't pinned is a pull.
- On a small phone, the gauge may cover a gold tag. That pot can still be chosen in the panel.

## The code

In site/src, physics/ is the solver, and rules/ has the wall, the pull, the pots, the history and the
session that ties them together. Neither has vars or views. game.stet has the session, keeping.stet
stores it, stamping.stet tells whether another tab has stored it since, bests.stet stores the best
results, taking.stet has the switch, scene/ draws the picture, and the rest are its controls. The
checks on a moving wall begin in rules/audit.tests. After changing a type that's saved, run `stet
accept` and commit saved/.

The page uses Stet's look, icons, dialog, shortcuts and tooltips. It leaves extra/zoomable, whose drag
and arrow keys are needed here for wiggling, and widgets/toasts, since the line of news has to follow
the slider backward as well as forward, and the notice that a door isn't being kept has to go when a
save gets through. It uses Storage's files, and not `storage.slot` or `storage.records`, since a door
is a megabyte of exact numbers and mustn't follow another tab. A best has a key of its own, since a
slot can lose one of two tabs' changes. The switch isn't in a slot either, since that follows other
tabs. The ending isn't a widgets/dialog, which is modal and would block the slider and later pulls.
