// One sentence about how the door stands, and what the latest pull did to it.
import ./wall { Wall }

// This many bricks falling together is a collapse.
const collapse_size = 8

pub fn report(before: Wall, now: Wall, shows_every_pot: Bool = false) -> Text {
  fell = now.fallen_count() - before.fallen_count()
  stacked = now.count_in(:stack)
  if fell >= collapse_size {
    return "The wall let go, and {fell} bricks came down. Rewind puts each one back."
  }

  if now.count_in(:doorway) == 0 { return farewell(now.fallen_count()) }
  if fell > 0 {
    return "{fell.with_noun("brick", "bricks")} fell into the pit."
  }

  if stacked == 0 {
    return "Press and hold a brick to pull it. Those with faint lines come easily."
  }

  if shows_every_pot {
    return "Every pot is in view, with {now.count_in(:doorway)} of the {now.bricks.size} bricks still in the door."
  }

  if now.fallen_count() == 0 {
    return "{stacked.with_noun("brick", "bricks")} out, and none has fallen."
  }

  if now.count_in(:pit) == 0 {
    return "{stacked.with_noun("brick", "bricks")} out, and the pit is clear."
  }

  "{stacked.with_noun("brick", "bricks")} out. You can pick fallen ones from the pit too."
}

fn farewell(fallen: Int) -> Text {
  if fallen == 0 {
    return "The kiln is open, and not one brick fell. A potter couldn't do better."
  }

  "The kiln is open, and {fallen.with_noun("brick", "bricks")} fell on the way."
}
