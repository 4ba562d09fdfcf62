import ./laying { lay_wall }
import ./samples { down_to, pull_and_rest, session_after, wiggle_at }
import ./score { Score }

fn titles_taken(session: Session) -> List<Text> {
  session.past.shown().firing.taken().map(it => it.title())
}

fn rewind(edit session: Session) {
  session.rewind()
  while session.is_moving() { session.tick() }
}

const hole_in_door_2 = [38, 34, 28, 33, 24, 23]

const first_five: List<Text> = [
  "Porcelain bowl", "Celadon beaker", "Cobalt jug", "Oribe vase", "Tenmoku bottle",
]

test "turning it on takes the marked pots in the panel's order, just as choosing each would" {
  var session = session_after(2, hole_in_door_2)
  var by_hand = copy session
  expect fetch(edit session, :off) == [] and session == by_hand
  fetched = fetch(edit session, :just_turned_on)
  expect titles_taken(session) == first_five and fetched.size == 5
  for it in fetched { expect by_hand.unload(it.pot) == it.through }
  expect session == by_hand

  pull_and_rest(edit session, [18])
  expect fetch(edit session, :on).size == 2
  expect titles_taken(session) == first_five + ["Plum goblet", "Jun blue lidded crock"]
}

test "taking door 1 down from the top finishes it with 58 bricks" {
  set_time_limit(2m)
  var session = Session(lay_wall(1))
  for number in down_to(76, 19) {
    expect session.past.shown().firing.score is none
    pull_and_rest(edit session, [number])
    _ = fetch(edit session, :on)
    if number == 60 {
      expect titles_taken(session)
        == ["Celadon bowl", "Jun blue goblet", "Tenmoku vase", "Plum bottle"]
    }
  }

  expect session.past.shown().firing.score == Score { pots: 12, bricks: 58 }
}

test "nothing is taken from the moment that a hand lands until the wall is at rest" {
  var session = session_after(2, hole_in_door_2)
  session.touch(69)
  for tick in 0..3600 {
    if session.in_hand() is none and not session.is_moving() { break }
    expect fetch(edit session, :on) == [] and fetch(edit session, :just_turned_on) == []
    session.rock(wiggle_at(tick))
    session.tick()
  }

  expect fetch(edit session, :on).size == 5
}

test "a pot that Rewind puts back stays there, until the person goes on from that moment" {
  var session = session_after(2, hole_in_door_2)
  _ = fetch(edit session, :on)
  for left in [4, 3, 2] {
    rewind(edit session)
    before = copy session
    expect fetch(edit session, :on) == [] and session == before
    expect titles_taken(session) == first_five[..left]
  }

  var switch = Switch.on
  match each("pull", "pot", "switch") {
    "pull" => pull_and_rest(edit session, [70])
    "pot" => expect session.unload(5) is not none
    else => switch = :just_turned_on
  }

  _ = fetch(edit session, switch)
  expect titles_taken(session).sorted() == first_five.sorted() and not session.past.is_in_past()
}
