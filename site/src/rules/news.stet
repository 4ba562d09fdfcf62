// The news is a line about how the door stands, and what the latest step did to it.
import ./history { History }
import ./pots { Pot }
import ./wall { Wall }

// This many bricks falling together is a collapse.
const collapse_size = 8

// The switch's pots are told with the person's own step that came before them.
pub fn of(past: History, shows_every_pot: Bool = false, marked: Int = 0) -> Text {
  own = past.before_switch()
  between(
    past.frames[past.checkpoint_before(own)].wall,
    past.shown(),
    by_switch: taken_since(past.frames[own].wall, past.shown()),
    shows_every_pot: shows_every_pot,
    marked: marked,
  )
}

fn taken_since(before: Wall, now: Wall) -> List<Pot> {
  now.firing.pots_out().filter(it => not before.firing.pots_out().has(it))
}

fn between(
  before: Wall,
  now: Wall,
  by_switch: [Pot] = [],
  shows_every_pot: Bool = false,
  marked: Int = 0,
) -> Text {
  by_person = taken_since(before, now).filter(it => not by_switch.has(it))
  broken = now.firing.with_fate(:broken).filter(it => not before.firing.with_fate(:broken).has(it))
  var main = if by_person.is_empty() {
    about_bricks(before, now, shows_every_pot)
  } else {
    "You took {names(by_person)}."
  }

  if not broken.is_empty() { main.add(" You broke {names(broken)}.") }
  if not by_switch.is_empty() { main.add(" Taken for you: {names(by_switch)}.") }
  if before.firing.score is none and now.firing.score is some(it) {
    return "{main} The door is finished: {it.label()}."
  }

  if marked == 0 or not broken.is_empty() {
    main
  } else {
    "{main} {marked.with_noun("pot", "pots")} can come out: choose a gold tag."
  }
}

fn names(listed: [Pot]) -> Text {
  titles = listed.map(it => it.title())
  last = titles[titles.size - 1]
  if titles.size == 1 {
    "the {last}"
  } else {
    "the {titles[..titles.size - 1].join(", ")} and {last}"
  }
}

fn about_bricks(before: Wall, now: Wall, shows_every_pot: Bool) -> Text {
  fell = now.fallen_count() - before.fallen_count()
  stacked = now.count_in(:stack)
  if fell >= collapse_size {
    return "The wall let go, and {fell} bricks came down. Rewind puts each one back."
  }

  if now.count_in(:doorway) == 0 { return farewell(now.fallen_count()) }
  if fell > 0 {
    return "{fell.with_noun("brick", "bricks")} fell into the pit."
  }

  if stacked == 0 {
    return "Press and hold a brick to pull it. Those with faint lines come easily."
  }

  if shows_every_pot {
    return "Every pot is in view, with {now.count_in(:doorway)} of the {now.bricks.size} bricks still in the door."
  }

  if now.fallen_count() == 0 {
    return "{stacked.with_noun("brick", "bricks")} out, and none has fallen."
  }

  if now.count_in(:pit) == 0 {
    return "{stacked.with_noun("brick", "bricks")} out, and the pit is clear."
  }

  "{stacked.with_noun("brick", "bricks")} out. You can pick fallen ones from the pit too."
}

fn farewell(fallen: Int) -> Text {
  if fallen == 0 { return "The kiln is open, and not one brick fell." }

  "The kiln is open, and {fallen.with_noun("brick", "bricks")} fell on the way."
}
