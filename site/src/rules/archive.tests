import ./laying { lay_wall }
import ./samples { column, save_of, wiggle_at }
import ./saving { as_left }
import ./session { Session }

// Wiggles a brick for that long or until it's out, and then waits for that long or for rest.
fn pull(edit session: Session, index: Int, ticks: Int) {
  session.grab(index)
  for tick in 0..ticks {
    session.rock(wiggle_at(tick))
    if session.is_moving() { session.tick() }
  }

  session.let_go()
  for _ in 0..ticks {
    if session.is_moving() { session.tick() }
  }
}

// Unlike `==`, these tell 0.0 from -0.0.
fn bits_of(past: History) -> List<List<u8>> { past.frames.map(write_frame) }

test "a door that has been taken down reads back whole, from a file of under two megabytes" {
  set_time_limit(4m)
  laid = lay_wall(1)
  var session = Session(laid), archive: Archive? = none
  for index in 0..laid.bricks.size {
    pull(edit session, index * 7 % 76, 600)
    archive = Archive.of(save_of(session), archive)
  }

  expect session.past.shown().count_in(:stack) == 76 and session.past.shown().fallen_count() > 0
  file = archive?.to_bytes() else panic("nothing was pulled")
  read = Archive.read(file, laid) else panic("it can't be read")
  expect read.past == save_of(session) and bits_of(read.past) == bits_of(save_of(session))
  expect read.past.frames.size == 77 and file.size < 2_000_000
}

type BrickIndex = Int where 0 <= it <= 2
type Step = pull(BrickIndex, u8) | scrub(u8)
type Steps = List<Step> where it.size <= 10

test "wherever a history branches, old pages and a postscript give what a fresh file would" (
  steps: Steps,
) {
  laid = column(3)
  var session = Session(laid)
  var archive = Archive.of(save_of(session), none)
  for step in steps {
    match step {
      :pull(index, ticks) => pull(edit session, index, ticks)
      :scrub(frame) => session.scrub(frame)
    }

    earlier = copy archive
    archive = Archive.of(as_left(session), earlier)
    expect archive.to_bytes() == Archive.of(as_left(session), none).to_bytes()
    postscript = archive.postscript_to(earlier.all_pages())
    expect Archive.read(earlier.to_bytes(), laid, postscript: postscript)?.past == as_left(session)
  }

  expect Archive.read(archive.to_bytes(), laid)?.past == as_left(session)
}

test "a door that's left again and again, with no file written, loads each time as it was left" (
  steps: Steps,
) {
  laid = column(3)
  var session = Session(laid), postscript = List<u8>()
  pull(edit session, 2, 200)
  file = Archive.of(save_of(session), none).to_bytes()
  for step in steps {
    loaded = Archive.read(file, laid, postscript: postscript) else panic("it can't be read")
    session = Session.resume(loaded.past)
    match step {
      :pull(index, ticks) => pull(edit session, index, ticks)
      :scrub(frame) => session.scrub(frame)
    }

    postscript = Archive.of(as_left(session), loaded).postscript_to(loaded.pages_before(postscript))
    expect Archive.read(file, laid, postscript: postscript)?.past == as_left(session)
  }
}

fn small_file() -> List<u8> {
  var session = Session(column(2))
  pull(edit session, 1, 20)
  Archive.of(save_of(session), none).to_bytes()
}

test "a file that's cut short, or has any one bit wrong, isn't read" {
  set_time_limit(2m)
  (laid, file) = (column(2), small_file())
  expect Archive.read(file, laid) is not none
  for at in 0..file.size {
    expect Archive.read(file[..at], laid) is none
    for bit in 0..8 {
      var damaged = copy file
      damaged[at] ^= 1 << bit
      expect Archive.read(damaged, laid) is none
    }
  }
}

test "another door's file isn't read, even if it has as many bricks" {
  expect Archive.read(small_file(), column(3)) is none
  expect Archive.read(small_file(), samples.settled([(0.0, 0), (30.0, 0)])) is none
}

test "a postscript is never joined to the file of another past" {
  laid = column(3)
  var mine = Session(laid), theirs = Session(laid)
  pull(edit mine, 2, 200)
  for index in [1, 0] { pull(edit theirs, index, 200) }
  pull(edit mine, 1, 200)
  saved = Archive.of(save_of(mine), none)
  pull(edit mine, 0, 5)
  postscript = Archive.of(as_left(mine), saved).postscript_to(saved.all_pages())
  file = Archive.of(save_of(theirs), none).to_bytes()
  expect Archive.read(file, laid, postscript: postscript)?.past == save_of(theirs)
}

test "a file in which a pot comes back to its shelf isn't read, though its checksums are right" {
  laid = lay_wall(1)
  var fates = copy laid.firing.fates
  fates[0] = :broken
  broken = laid.restored(Snapshot { ..laid.snapshot(), fates }) else panic("it doesn't fit")
  is_mended = each(true, false)
  pages = [laid, broken, if is_mended { laid } else { broken }].map(wall => {
    content = write_frame(Frame { wall: Frozen.of(wall), is_checkpoint: true })
    Frozen.of(Page { checksum: crc.crc32(0, content), content })
  })

  file = bytes.encode(Volume { first_page: 0, seal: seal_of(pages, 2), pages, cursor: 2 })
  expect (Archive.read(file, laid) is none) == is_mended
}

test "a pot that was saved as broken loads so, even where the wall hides it" {
  laid = lay_wall(8100)
  var fates = copy laid.firing.fates
  fates[0] = :broken
  broken = laid.restored(Snapshot { ..laid.snapshot(), fates }) else panic("it doesn't fit")
  frames = [laid, broken].map(wall => Frame { wall: Frozen.of(wall), is_checkpoint: true })
  file = Archive.of(History.of(frames, 1), none).to_bytes()
  var session = Session.resume(Archive.read(file, laid)?.past else panic("it can't be read"))
  pull(edit session, laid.bricks.size - 1, 60)
  expect session.past.shown().firing.fates == fates
}
