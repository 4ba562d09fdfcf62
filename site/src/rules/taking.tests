// Taking pots out of whole doors, from the first opening to the result, by the rules alone.
import ./archive { Archive }
import ./in_view { is_in_view }
import ./laying { lay_wall }
import ./samples { down_to, large_hole_in_door_2, pull_and_rest, rewind, save_of, session_after }
import ./score { Score }
import ./session { Session }

fn index_of(session: Session, title: Str) -> Int {
  session.past.shown().firing.pots.find_where(it => it.title() == title) else panic("no such pot")
}

fn marked(session: Session) -> List<Text> {
  wall = session.past.shown()
  wall.firing.pots
    .filter(it => wall.way_out(index_of(session, it.title())) is not none)
    .map(it => it.title())
}

test "taking door 1 down from the top frees the top shelf, and taking a pot moves no brick" {
  var session = session_after(1, down_to(76, 72))
  vase = index_of(session, "Tenmoku vase")
  before = copy session
  expect session.take_pot(vase) is none and session == before

  pull_and_rest(edit session, down_to(71, 60))
  expect marked(session) == ["Plum bottle", "Celadon bowl", "Jun blue goblet", "Tenmoku vase"]
  wall = session.past.shown()
  expect session.take_pot(vase) is not none and session.take_pot(vase) is none
  now = session.past.shown()
  expect now.firing.count_out() == 1 and now.firing.count_inside() == 11
  expect now.bricks == wall.bricks and now.contacts == wall.contacts and not session.is_moving()
  rewind(edit session)
  expect session.past.shown() == wall and wall.count_in(:stack) == 17
}

test "a pot can come out through a hole that isn't in front of it" {
  session = session_after(2, large_hole_in_door_2)
  wall = session.past.shown()
  expect wall.fallen_count() == 0
  expect marked(session).has("Oribe vase") and marked(session).has("Jun blue lidded crock")
  expect not marked(session).has("Turquoise mug")
  expect not is_in_view(wall.firing.pots[index_of(session, "Jun blue lidded crock")], wall.bricks)
}

type Unrest = wiggling | looking | trembling | paused | rewinding | replaying

test "no pot comes out while a brick is in hand, or the wall or time is moving" {
  var session = session_after(2, large_hole_in_door_2)
  vase = index_of(session, "Oribe vase")
  pull_and_rest(edit session, [70])
  match each(Unrest.all) {
    :wiggling => {
      session.grab(38)
      session.rock(2.0)
    }
    :looking => session.touch(38)
    :trembling => {
      session.grab(70)
      session.rock(2.0)
      session.tick()
      session.let_go()
    }
    :paused => session.scrub(session.past.checkpoint_before(session.past.cursor) + 1)
    :rewinding => session.rewind()
    :replaying => {
      rewind(edit session)
      session.replay_or_pause()
    }
  }

  before = copy session
  expect session.past.shown().way_out(vase) is not none
  expect session.take_pot(vase) is none and session == before
}

test "taking a pot in the past forgets what came after, and each pot is a step of its own" {
  var session = session_after(2, large_hole_in_door_2)
  holed = session.past.shown()
  pull_and_rest(edit session, [70])
  rewind(edit session)
  for title in ["Oribe vase", "Jun blue lidded crock"] {
    expect session.take_pot(index_of(session, title)) is not none
  }

  expect not session.past.is_in_past() and session.past.shown().count_in(:stack) == 7
  file = Archive.of(save_of(session), none).to_bytes()
  session = Session.resume(Archive.read(file, lay_wall(2))?.past else panic("it's unread"))
  expect session.past.shown().firing.count_out() == 2
  rewind(edit session)
  expect session.past.shown().firing.fates.find(:out(0)) == index_of(session, "Oribe vase")
  expect session.past.shown().firing.count_out() == 1
  rewind(edit session)
  expect session.past.shown() == holed
}

test "the result is fixed as the last pot comes out, and only going back changes it" {
  set_time_limit(2m)
  var session = session_after(1, down_to(76, 18))
  for pot in 0..12 {
    expect session.past.shown().firing.score is none
    expect session.take_pot(pot) is not none
  }

  pull_and_rest(edit session, [17])
  expect session.past.shown().firing.score == Score { pots: 12, bricks: 59 }
  for _ in 0..2 { rewind(edit session) }
  pull_and_rest(edit session, [17])
  expect session.past.shown().firing.score is none and session.take_pot(11) is not none
  expect session.past.shown().firing.score == Score { pots: 12, bricks: 60 }
  file = Archive.of(save_of(session), none).to_bytes()
  expect Archive.read(file, lay_wall(1))?.past == save_of(session)
}

test "a door is finished too when its last pot breaks" {
  set_time_limit(2m)
  var session = session_after(307, [1, 2, 3, 4, 5])
  expect session.past.shown().firing.count_broken() == 12
  finished = session.past.frames.first_where(it => it.wall.firing.count_inside() == 0)?.wall
    else panic("it never finished")
  expect not finished.is_at_rest()
  pull_and_rest(edit session, [73])
  expect session.past.shown().firing.score == Score { pots: 0, bricks: finished.count_in(:stack) }
}
