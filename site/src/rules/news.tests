import ./firing { Firing }
import ./samples { column, pull_out, settled, wall_of }

test "the news follows a careful dismantling to its end" {
  var wall = column(2)
  expect between(wall, wall).starts_with("Press and hold")
  _ = pull_out(edit wall, 1)
  expect between(wall, wall) == "1 brick out, and none has fallen."
  expect between(wall, wall, shows_every_pot: true)
    .starts_with("Every pot is in view, with 1 of the 2")
  _ = pull_out(edit wall, 0)
  expect between(wall, wall).starts_with("The kiln is open, and not one brick fell.")
}

fn after_dropping(count: Size) -> Text {
  places = [(-40.0, 0)].list() + List.filled_by(count, i => (-10.0, i + 2))
  between(wall_of(places), settled(places))
}

test "the news tells a slip from a collapse" {
  expect after_dropping(1) == "1 brick fell into the pit."
  expect after_dropping(7) == "7 bricks fell into the pit."
  expect after_dropping(8).starts_with("The wall let go, and 8 bricks came down.")
}

test "once the pit has been cleared, the news doesn't send you there" {
  var wall = settled([(-40.0, 0), (0.0, 3)])
  expect pull_out(edit wall, 1) is not none
  expect between(wall, wall) == "1 brick out, and the pit is clear."
}

type Fate = standing | pulled | in_pit | picked_up
type Fates = List<Fate> where 1 <= it.size <= 10

fn wall_after(fates: [Fate]) -> Wall {
  var bricks = copy wall_of(fates.map(_ => (0.0, 0))).bricks
  for i, fate in fates {
    bricks[i].has_fallen = fate is :in_pit | :picked_up
    bricks[i].place = match fate {
      :standing => :doorway
      :in_pit => :pit
      :pulled | :picked_up => :stack
    }
  }

  Wall(bricks)
}

test "whatever has become of the bricks, all that the news says is so" (
  fates: Fates,
  shows_every_pot: Bool,
) {
  // The latest pull began with this many of them already gone.
  for earlier in 0..=fates.size {
    before =
      wall_after(List.filled_by(fates.size, i => if i < earlier { fates[i] } else { :standing }))
    said = between(before, wall_after(fates), shows_every_pot: shows_every_pot)
    figure = said.split(' ').list().filter_map(word => word.to_int()).first()
    fell = fates[earlier..].count(it => it is :in_pit | :picked_up)
    none_fell = not fates.any(it => it is :in_pit | :picked_up)
    for (words, is_so) in [
      ("came down", figure == fell),
      ("fell into the pit", figure == fell),
      ("kiln is open", not fates.has(:standing)),
      ("not one brick fell", none_fell),
      ("none has fallen", none_fell),
      ("on the way", figure == fates.count(it => it is :in_pit | :picked_up)),
      ("Every pot", shows_every_pot and figure == fates.count(it => it == :standing)),
      (" out", figure == fates.count(it => it is :pulled | :picked_up)),
      ("pick fallen ones", fates.has(:in_pit)),
      ("pit is clear", not fates.has(:in_pit)),
    ] {
      expect is_so or not said.contains(words)
    }
  }
}

// Two bricks stand, and the first few of door 1's pots have met these fates.
fn with_fates(fates: [firing.Fate]) -> Wall {
  loaded = Firing(pots.load_kiln(1)[..fates.size + 1].list())
  Wall(column(2).bricks, firing: loaded.restored(fates.list() + [:on_shelf]) else panic("no fit"))
}

test "the news names the pots that the latest step took or broke, and no others" {
  before = with_fates([:broken, :out(0), :on_shelf, :on_shelf, :on_shelf])
  expect not between(before, before).contains("You")
  expect between(before, with_fates([:broken, :out(0), :on_shelf, :out(1), :on_shelf]), marked: 2)
    == "You took the Shino gourd flask. 2 pots can come out: choose a gold tag."
  expect between(before, with_fates([:broken, :out(0), :broken, :on_shelf, :on_shelf]))
    .ends_with(". You broke the Turquoise mug.")
  expect between(before, with_fates([:broken, :out(0), :broken, :broken, :broken]))
    .ends_with(". You broke the Turquoise mug, Shino gourd flask and Oribe beaker.")
}
