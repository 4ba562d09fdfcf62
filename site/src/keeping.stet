// Keeps doors in the browser. Each is one file, so a save is whole or doesn't happen. A file is
// read only as its door opens, so another tab's save never changes the wall in this one.
import ./rules/archive { Archive }
import ./rules/history { History }
import ./rules/wall { Wall }

data Save { door: Int, archive: Archive }

// The door that's open, and what was last read or asked to be kept of it. That's none until it has
// been pulled at.
var door = 0
var latest: Archive? = none
pub var has_failed = false

// Of the saves that are asked for during a write, only the last is made.
var due: Save? = none

fn key_of(number: Int) -> Text { "door/{number}" }

// Gives what was kept of a door, if that can be read.
pub fn open(number: Int, laid: Wall) -> History? {
  @door = number
  @latest = none
  @has_failed = false
  while write.running { await sleep(10ms) }
  :found(file) = await Storage.get_file(key_of(number)) else return none
  @latest = Archive.read(try await Files.read_bytes(file), laid)
  @latest?.past
}

pub fn keep(past: History, is_pulled: Bool) {
  if not is_pulled and (@latest is none or @latest?.past == past) { return }
  archive = Archive.of(past, @latest)
  @latest = archive
  @due = Save { door: @door, archive }
  write()
}

action write() {
  skip if running

  while @due.take() is some(save) {
    file = Files.from_bytes("door", "application/octet-stream", save.archive.to_bytes())
    is_stored = await Storage.set_file(key_of(save.door), file)
    if save.door == @door { @has_failed = not is_stored }
  }
}
