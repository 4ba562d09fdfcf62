// Which doors the browser keeps. They're ordered by counting and not by the clock, which can be set
// back.
const most_kept = 3

// The door that was pulled at last has the highest turn.
pub data Kept { door: Int, turn: Int }

// The turn to save a door with. A save that isn't for a pull doesn't bring back a forgotten door.
pub fn turn_for(door: Int, is_pulled: Bool, kept: [Kept]) -> Int? {
  claim if is_pulled {
    result is some(turn) and every other in kept { other.turn < turn }
  } else {
    result == kept.first_where(it => it.door == door)?.turn
  }

  if not is_pulled { return kept.first_where(it => it.door == door)?.turn }
  (kept.map(it => it.turn).max() else 0) + 1
}

// Two tabs can take the same turn, and then the doors' numbers decide, so that both tabs agree.
pub fn to_forget(kept: [Kept]) -> List<Kept> {
  claim every it in result {
    kept.count(other => other.turn >= it.turn and other != it) >= 3
  }

  kept.filter(it => kept.count(other => (other.turn, other.door) > (it.turn, it.door)) >= most_kept)
}

type Door = Int where 1 <= it <= 6

test "the doors that are kept are the three that were last pulled at" (saves: List<(Door, Bool)>) {
  var kept = List<Kept>(), pulled = List<Int>()
  for (door, is_pulled) in saves {
    if turn_for(door, is_pulled, kept) is some(turn) {
      kept = kept.filter(it => it.door != door) + [Kept { door, turn }]
      forgotten = to_forget(kept)
      kept.retain(it => not forgotten.has(it))
    }

    if is_pulled { pulled = pulled.filter(it => it != door) + [door] }
    expect kept.map(it => it.door).sorted() == pulled[max(pulled.size - 3, 0)..].sorted()
  }
}

expect to_forget([1, 2, 3, 4].map(door => Kept { door, turn: 7 })) == [Kept { door: 1, turn: 7 }]
