import ./archive { Archive }
import ./history { Frame }
import ./laying { lay_wall }
import ./news
import ./samples {
  down_to, first_five, pull_and_rest, rewind, save_of, session_after, small_hole_in_door_2,
  wiggle_at,
}
import ./score { Score }

fn titles_out(session: Session) -> List<Text> {
  session.past.shown().firing.pots_out().map(it => it.title())
}

// All of each frame but who took its pot.
fn steps(session: Session) -> List<Frame> {
  session.past.frames.map(it => Frame { ..it, is_by_switch: false })
}

test "turning it on takes the marked pots in the panel's order, just as choosing each would" {
  var session = session_after(2, small_hole_in_door_2)
  var by_hand = copy session
  expect take_pots(edit session, :off) == [] and session == by_hand
  taken = take_pots(edit session, :just_turned_on)
  expect titles_out(session) == first_five and taken.size == 5
  for it in taken { expect by_hand.take_pot(it.pot) == it.through }
  expect steps(session) == steps(by_hand) and session.past.cursor == by_hand.past.cursor

  pull_and_rest(edit session, [18])
  expect take_pots(edit session, :on).size == 2
  expect titles_out(session) == first_five + ["Plum goblet", "Jun blue lidded crock"]
}

test "taking door 1 down from the top finishes it with 58 bricks" {
  set_time_limit(2m)
  var session = Session(lay_wall(1))
  for number in down_to(76, 19) {
    expect session.past.shown().firing.score is none
    pull_and_rest(edit session, [number])
    _ = take_pots(edit session, :on)
    if number == 60 {
      expect titles_out(session)
        == ["Celadon bowl", "Jun blue goblet", "Tenmoku vase", "Plum bottle"]
    }
  }

  expect session.past.shown().firing.score == Score { pots: 12, bricks: 58 }
}

test "nothing is taken from the moment that a hand lands until the wall is at rest" {
  var session = session_after(2, small_hole_in_door_2)
  session.touch(69)
  for tick in 0..3600 {
    if session.in_hand() is none and not session.is_moving() { break }
    expect take_pots(edit session, :on) == [] and take_pots(edit session, :just_turned_on) == []
    session.rock(wiggle_at(tick))
    session.tick()
  }

  expect take_pots(edit session, :on).size == 5
}

test "a pot that Rewind puts back stays there, until the person goes on from that moment" {
  var session = session_after(2, small_hole_in_door_2)
  _ = take_pots(edit session, :on)
  for left in [4, 3, 2] {
    rewind(edit session)
    before = copy session
    expect take_pots(edit session, :on) == [] and session == before
    expect titles_out(session) == first_five[..left]
  }

  var setting = Setting.on
  match each("pull", "pot", "switch") {
    "pull" => pull_and_rest(edit session, [70])
    "pot" => expect session.take_pot(5) is not none
    else => setting = :just_turned_on
  }

  _ = take_pots(edit session, setting)
  expect titles_out(session).sorted() == first_five.sorted() and not session.past.is_in_past()
}

test "the news names the switch's pots after the person's own step, in the past and from a save too" {
  var session = session_after(2, small_hole_in_door_2)
  _ = take_pots(edit session, :on)
  pulled = "6 bricks out, and none has fallen."
  expect news.of(session.past)
    == "{pulled} Taken for you: the Porcelain bowl, Celadon beaker, Cobalt jug, Oribe vase and Tenmoku bottle."

  for _ in 0..3 { rewind(edit session) }
  file = Archive.of(save_of(session), none).to_bytes()
  session = Session.resume(Archive.read(file, lay_wall(2))?.past else panic("it's unread"))
  expect news.of(session.past) == "{pulled} Taken for you: the Porcelain bowl and Celadon beaker."

  expect session.take_pot(5) is not none
  expect news.of(session.past) == "You took the Oribe vase."
  _ = take_pots(edit session, :on)
  expect news.of(session.past)
    == "You took the Oribe vase. Taken for you: the Cobalt jug and Tenmoku bottle."

  pull_and_rest(edit session, [18])
  expect news.of(session.past) == "7 bricks out, and none has fallen."
}
