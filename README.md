# The Kiln Door Bricks

Potters close a kiln with loose bricks, and take the wall down after the firing. This toy lets you do
that in a web page. Glowing lines show the weight passing through every joint, so you can watch it
find new paths as you pull bricks out. The aim is to get all twelve pots out whole, while stacking as
few bricks as you can.

## Running it and playing

The toy is written in Stet, whose pages are experimental, and it has been tried only in Chromium.

1. Run `stet run --watch` in this folder, and go to <http://127.0.0.1:8080/?door=2>.
2. Press brick 38, and wiggle the mouse from side to side until the brick comes out and is stacked.
3. Do the same with 34, and then 28, giving the wall a second or two to rest after each.
4. The news under the picture now says "1 pot can come out", and that pot is marked in gold. Click its
   gold tag on the arch, and the Celadon beaker travels to the board under the picture.
5. Press Rewind, and the beaker is back on its shelf. Press it again, and brick 28 is back in the wall.

Point at a brick or tap it, and the gauge gives its load. A lightly loaded brick comes out if you
just hold it. Take care, since a falling brick breaks any pot in view that it passes. If you'd rather
think only about bricks, turn on the switch "Take pots for me". **New door** lays another wall, and
`?` shows the help.

## What's proved, in brief

It's proved that bricks hold each other only by pressure and friction, that a brick's load decides how
hard it is to pull, and that every brick keeps its identity. It's also proved that Rewind puts
everything back exactly, that a look changes nothing, that taking a pot moves no brick, and that a
save holds only moments that really happened.

It's only tested that bricks move as their forces say, that the right pots fit or break, and that the
page draws the wall, hears your hand and uses the browser's storage as it should.
[What's proved and tested](#whats-proved-and-tested) has the whole list, with its gaps.

## The exact rules

A *tick* is a sixtieth of a second of the wall's time, which runs slow on a slow device. A *moment* is
all the bricks and pots as they are at one time. A *step* is a pull or the taking of a pot, and a
*checkpoint* is the moment before a step. The wall is *at rest*, and its simulation stops, once nothing
has moved faster than 0.01 mm a second for a fifth of a second. That takes about a second after a pull.

### Bricks

- There are 9,999 doors. A door's number is in the address, so a link gives someone the same wall,
  untouched. Sound starts off.
- Holding a brick pulls it. Its *grip* is the pull that the gauge says it takes, and from 15 kg it's
  *pinned*. The gauge asks for a wiggle from 13 kg, where a steady pull gets slow.
- Fallen bricks are pale with ash, and can be picked up in the same way.
- A look isn't a pull. A finger pulls once it has wiggled, or been down for over a quarter of a second.
  A pinned brick that's held only strains, until it's wiggled or its load eases. A mouse click on a
  brick that isn't pinned is a pull, however short, and a pen acts as a mouse.
- A wiggle begins more than 4 pixels to the left or right of the press, so moving straight up or down
  isn't one. A swipe that begins on a brick doesn't scroll the page, and can be a pull.
- With a keyboard, Tab to the door and choose a brick with the arrows. Left and Right go on from the
  end of one course to the next, so they pass through every brick. Space takes hold or lets go, and
  Left and Right then wiggle. Tab goes on to the pots in the panel, where Enter chooses one.

### Winding time

- Rewind (R) goes back to the last checkpoint, and then to the one before that. It passes over a click
  that was too quick to move anything.
- Replay (P) and the slider show the latest 20 seconds in which a brick was moving or being pulled,
  and earlier pulls a step at a time. Replay plays on under a look, and a load that eases in it starts
  no pull until it ends.
- A step in the past forgets what came after it.

### Taking pots

- A pot can come out if there's an *opening* for it. That's a place in the doorway where its upright
  outline, with handles, spout and lid, has no brick in front of it, and its foot is within 30 cm of
  where it stands. Shelves and other pots aren't in the way, and the pot needn't be in view.
- Fallen and partly drawn bricks are in the way. A partly drawn one blocks its own place in the wall,
  though it looks a little larger.
- The tolerance is under 1 cm. The outline is within 3 mm of the pot as it's drawn. No brick or stone
  may overlap it at all, and an opening is always found if it has 4 mm to spare, all round and in
  reach.
- Pots come out only at rest, with no hand on a brick, and not during Rewind or Replay. A wall that's
  paused in mid-fall isn't at rest.
- A pot that can come out is *marked* in gold, and has a tag on the arch. Press the pot, its tag or its
  place in the panel, and it travels to the board beside or under the picture. A press on a brick is
  always for that brick.
- Choosing any other pot is only a look, whose *note* names the pot and says why it can't come. Its
  outline and the ring of its reach stay over the wall while you pull, until Escape, the cross or a
  press on nothing.

### Breaking pots, and finishing a door

- A pot on its shelf breaks in any tick in which a falling brick overlaps its outline while the
  standing bricks leave it in view. A brick is *falling* while its middle is going down at over 70 cm
  a second, which takes a free drop of about half a course. It's *standing* if it's in the door and
  isn't falling, so the heap in the pit shields nothing.
- A pot is *in view* when about a third of the area of its body and lid is uncovered, for breaking and
  for the panel alike. Under 28% is always hidden, and over 38% in view. Handles and spouts don't
  count, and a joint, which is a gap of up to a centimeter between two bricks, uncovers nothing.
- A door is finished when no pot is left whole inside. Its *result* is the pots that are out and the
  bricks that are stacked in that very tick, even if the wall is still falling.
- A card shows off the pots once all is still, and its cross, a pull or Rewind puts it away. For a
  second and a half after one of its buttons is pressed, a press where that button was does nothing,
  and starts that time afresh.
- Your best at each door is kept, even once its wall is forgotten. More pots is better, and then fewer
  bricks. A tie doesn't beat it, and a first result has nothing to beat. If the browser won't save a
  best, the page says so, counts it while it's open, and tries again every two seconds.

### The switch

- "Take pots for me" starts off, and Space or Enter turns it from the keyboard.
- While it's on, every pot is taken as soon as you could take it yourself, with the top shelf first,
  and from left to right. The news names them all, after what your own last step did. A look at a pot
  ends when that pot is taken, and a look at another goes on.
- Each pot is still a step of its own, so Rewind puts them back one at a time, and then undoes the
  pull. Turning the switch off puts none back.
- It waits while you're in the past, or it would undo each Rewind. Pots are marked there as usual. It
  goes on once you make a step or return to the present.
- Turning it on takes the marked pots, even in the past, where that forgets what came after. Loading a
  kept door with it on takes them too, unless the door was left in the past.
- The browser remembers it for every door. If it can't, the switch works until you leave the page. A
  tab that's already open keeps its own setting until it's reloaded, or it would take pots unseen.

### Coming back to a door

- The browser keeps the three doors where a step was last made. A look or a rewind doesn't count.
- A tab saves when a pull begins, when the wall comes to rest, when a pot is taken, when time is wound
  and when it's left in motion. It reads only as a door loads. If the browser won't save, the page says
  so until a save gets through.
- Every checkpoint is kept, and the motion in between isn't. Steps that were rewound are kept until a
  new one replaces them, so to begin afresh, slide to the start and pull. A pull that was rewound
  before the wall rested is kept as far as it had got, and the fall goes on from there after a Replay.
- A door loads at the moment that it was left, with nothing in the hand. If it was left during a
  rewind, that's the rewound moment. If the wall wasn't at rest, it loads paused, or just before that
  pull if the browser had no chance to save.
- Once another tab has saved a door, this one keeps its own wall, saves nothing of it but a best, and
  says that reloading will open the newer one. That lasts until you begin a pull here, choose a pot
  that comes out, or turn the switch on and it takes one there and then. This tab's save then wins,
  whole. Resting, winding time, leaving and pots that the switch takes unasked don't count. If two tabs
  save within a few milliseconds, either may win.
- The door is laid afresh if its save is damaged, or the browser takes over five seconds to hand it
  over. The next pull replaces that save. A save also has to begin with the very wall that's laid, so
  a change to the laying or the physics gives up every kept door.
- A save from before pots could be taken loads with all of them whole inside. A pot that was saved as
  broken stays so, however little of it showed.

### The picture, and what it simplifies

- The physics is flat. A brick that falls or topples fast enough moves to a second layer, the pit in
  front of the door, if there's room for it. The arch, the pots and the two stacks aren't simulated.
- Gravity is weakened so that a collapse can be followed. A slight drag stills the trembling of bricks
  that aren't sliding or flying, so one that tips is slow to start.
- Contacts are found 120 times a second. In between, a hard knock can drive a brick a couple of
  centimeters into its neighbor, and it's then eased out.
- The yard's walls go on up unseen, to turn back the rare brick that's thrown over them. Once a pallet
  has 18 rows, its bricks are piled on the ground in front of it.
- A pot's shattering and its journey are only drawn. Replay shows the first again, and not the second.
- Outlines and the ring, white or gold, leave a gap around each brick's number.
- A pot's note lies over the page's title, or on an upright phone has a row under the picture.
- The news never changes the picture's size, or its place on the page. Long news is set smaller, and
  scrolls if it still doesn't fit. On an upright phone, it pushes down what's under it instead.
- A narrow screen crops the stacks. While a brick lies past the pit, it draws back to show it, and the
  door is then as little as half its size.
- On a small phone, the gauge may cover a gold tag. That pot can still be chosen in the panel.

## What's proved and tested

The proofs share these gaps:
- None covers what the page draws, or that a button, a key or a pointer calls the right rule.
- It's only tested that a wall which counts as at rest has really stopped moving.
- The proofs about looking, Rewind and coming back to a door leave out the switch, whose pots a look
  delays, Rewind puts back first, and loading may take.
- None says that the code can't panic. Indexes, such as a brick's, are checked as it runs.

**Bricks hold each other only by pressure and friction.**
- Proved: no contact ever pulls, and its friction is never more than 0.7 of its pressure.
- Only tested: contacts are found in the right places, and bricks move as their forces say. The solver
  is compared with a column, a lever, an overhang and several slopes, and a pinched wedge has to come
  to rest. Doors are also taken down brick by brick, and on every tick:
  - Each brick's speed, spin and position match a plain model, which knows only gravity, the contacts,
    the hand and the drag. It takes the sizes of the contacts' forces and the hand's push from the
    real code, and checks that a contact is at a point that both bodies can reach.
  - The wall's energy never rises above an earlier level by more than the hand's work, plus what would
    lift one brick by a centimeter.
  - No brick leaves the picture, or goes through the floor of the pit.
- Only tested: after each pull that's waited for, the wall comes to rest with every brick balanced by
  its contacts, and stays there to a tenth of a millimeter for another second. A new door does too, and
  it hides every pot, lets none out, and has bricks that slide, drag and are pinned.

| Doors that are tested | By `stet test` | By slow/doors.sh |
|-|-|-|
| Standing | 102 | all 9,999 |
| Taken down, resting after each pull | 10 | 1 to 200 |
| Taken down without waiting | 3 | 201 to 300 |

**How hard a brick is to pull depends on the load it carries.**
- Proved: a brick's grip is 0.7 of all the pressure on it, to about a gram. In each tick, a held brick
  comes out just as far as its grip and your wiggle allow, and it's stacked just when it's all the way
  out. No other brick is drawn out or stacked.
- Proved: a steady pull moves a brick only if it isn't pinned, and a wiggle always moves it. More grip
  is never easier, more wiggling never hurts, and only you can add wiggle. While the gauge doesn't say
  to wiggle, a brick comes fast enough to be out in 4.5 seconds of the wall's time.
- Only tested: a gesture becomes a wiggle. A partly drawn brick sheds its load onto other paths with
  none going missing, and keeps it all if there's no other path.

**Every brick keeps its identity.**
- Proved: every moment has the bricks that the door began with, each with the same number, shape,
  weight and seed for its color. No number is missing or repeated.
- Only tested, from the SVG and not the pixels: each brick is drawn once, with its number over the
  glowing lines. It has its own outline, color and specks wherever it is, and after a rewind.

**Looking at a brick never changes the wall, its past, or what Replay can show.**
- Proved: after a finger's tap, or a still hold on a pinned brick, everything is bit for bit as it
  would have been with no hand there, unless the hold has become a pull. That happens just when you
  wiggle, or when the brick stops being pinned in the present.
- Only tested: a look becomes a pull after the time and the distance that the rules give.

**Rewinding puts each brick back exactly.**
- Proved: each way of beginning a pull makes an exact checkpoint, which passing time never changes or
  drops. Taking hold is refused only for a stacked brick or during a rewind. Rewind stops at the
  nearest checkpoint behind you, unless Replay, the slider or another Rewind takes over.
- Proved as a whole: after any one pull that lasts at least a tick, however you wiggle, let go or wait,
  Rewind ends on the very wall that you began with.
- Only tested: the page keeps time going until a rewind ends, even while bricks are falling or after
  the oldest motion has been dropped. Replay keeps its pace, and the same pull brings the same
  collapse.

**A pot comes out only through an opening, and taking it moves no brick.**
- Proved: a pot is taken only from its shelf, at the times that the rules allow. Choosing it then
  always takes it, if the search finds an opening. That changes only the pot and the door's result, and
  one Rewind undoes it exactly. A refusal changes nothing.
- Checked on every call: the opening is within reach, and the pot's outline there overlaps no stone of
  the doorway and no brick in the door or the pit.
- Only tested: the outlines, the test for an overlap, the marks, the tags and the journey to the board
  are right. The search misses no opening that trying every centimeter finds.

**The switch takes only pots that you could have taken.**
- Proved: it takes exactly the pots that choosing would have taken at that moment, moves no brick and
  loses no earlier moment. Off, it changes nothing, and in the past it acts only as you turn it on.
- Checked by the compiler: only the code for the switch and for choosing a pot can take one.
- Only tested: the order and the news are right, and the setting is remembered. The page gives the rule
  the real setting, and calls it as soon as the wall rests.

**Each pot is on its shelf, out or broken, and only going back in time undoes the last two.**
- Proved: every moment has the twelve pots that the door began with, each with exactly one fate. One
  that's out or broken is so at every later moment, in a kept door too. A tick takes no pot out, and
  breaks just those that are struck on their shelves.
- Only tested: the right pots count as struck, so a hidden one never breaks. Being in view matches a
  slow model of the area. Pots never push or hold a brick, and their shards are drawn.

**A door's best is a result really reached there, and never gets worse.**
- Proved: a door has a result just when it's finished, which is counted as the rules say, and which
  later pulls don't change. Of the results that are compared, none beats the one that's chosen.
- Only tested: the page keeps each new best under its own door and never replaces or removes one, with
  two tabs and a full device too. It tells you of a new best, and not of a tie.

**A door that comes back is, bit for bit, a moment that really happened.**
- Proved: only real moments are chosen for a save, including every checkpoint in order, and each reads
  back from its bytes exactly. A door comes back at the moment that was saved, with the same
  checkpoints, time stopped and nothing in the hand. If it was left in the past it comes back in the
  past, with its furthest moment still ahead, even if that was in mid-fall.
- Checked on every load: the save's checksums are right, it begins with this door's wall, and no pot in
  it goes back to its shelf.
- Only tested: the moments are joined into a file, damage is noticed, a save from before pots could be
  taken loads, and the right three doors are kept. So is all use of the browser's storage, including a
  full device, and that nothing but a step in one of two tabs loses a pull that the other has kept.

**The rest of the page is only tested.**
- The glowing lines and the gauge are tested on a new door, with a brick partly out, after a fall and
  after a rewind.
- The place of a pot's note is tested in six sizes of window, and that the news leaves the picture
  alone in forty. The gaps at the numbers are read from the SVG.
- Tests also cover the tallies, the news, the card and the presses that follow one on it, the panel's
  pots in view, the ash, that the arrows reach every brick, and that stacked and thrown bricks stay in
  the picture. One pulls a brick with the sound on, but nobody has listened to it.

**Times were only measured by hand,** in Chromium on a desktop. Searching for all twelve openings
takes about 10 ms. A save takes 1 to 6 ms in an ordinary door, and about 10 after 250 pulls. After 276
pulls, a door loaded in 0.3 seconds, or 0.9 with the processor slowed four times. The five-second limit
was tried by hand too.

## The code

    stet prove --thorough
    stet test --thorough --scripts    # needs Chromium, and takes about 15 minutes
    slow/doors.sh                     # after changing the physics, and takes about 15 minutes
    stet accept                       # after changing a type that's saved, and then commit saved/

The code is in site/src, and uses the words of the rules above. The one exception is that a result is
a `Score`, since `result` is Stet's own word. A brick that isn't stacked is *in play*.

| Where | What it does |
|-|-|
| physics/ | This is the solver. Like rules/, it has no vars or views. |
| rules/ | session.stet ties together the wall, the hand, the pots and the history. saving.stet says which moments a save has, and undoing.stet proves the whole promises of Rewind, looking and coming back. |
| game.stet | It holds the session. ticking.stet runs its time, and loading.stet loads the door that address.stet names. |
| save_times.stet | It says when a door is saved. keeping.stet makes the save, stamping.stet decides whether this tab may, and door_files.stet stores it. bests.stet keeps the best results. |
| scene/ | This draws the picture. The other files are the parts of the page around it, which app.stet puts together. |

The page's tests share player.tests and reading.tests, and the rules' tests share rules/samples.tests.
The checks on a moving wall begin in rules/audit.tests. Slow models and the figures in claims repeat
the code on purpose, so don't merge them with it.

The page uses Stet's look, icons, dialog, shortcuts and tooltips. It leaves these parts:
- extra/zoomable would take the drag and the arrow keys that are needed for wiggling.
- widgets/toasts can't follow the slider backward, as the news has to, and the notice that a door isn't
  being kept has to go when a save gets through.
- widgets/dialog is modal, so as the ending's card it would block the slider and later pulls.
- `storage.slot` and `storage.records` follow other tabs, which a door and the switch mustn't. A door
  is also a megabyte of exact numbers, so it's a file. Each best has a key of its own, since a slot
  can lose one of two tabs' changes.
