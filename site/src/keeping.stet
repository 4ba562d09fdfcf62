// Keeps doors in the browser. Each is one file, so a save is whole or doesn't happen. A file is
// read only as its door opens, so another tab's save never changes the wall in this one.
import ./rules/archive { Archive }
import ./rules/history { History }
import ./rules/recent { Kept }
import ./rules/wall { Wall }

data Save { door: Int, archive: Archive, is_pulled: Bool }

// The door that's open, and what was last read or asked to be kept of it. That's none until it has
// been pulled at.
var door = 0
var latest: Archive? = none
pub var has_failed = false

// Of the saves that are asked for during a write, only the last is made.
var due: Save? = none

const prefix = "door/"

fn key_of(number: Int) -> Text { "{prefix}{number}" }

// Gives what was kept of a door, if that can be read.
pub fn open(number: Int, laid: Wall) -> History? {
  @door = number
  @latest = none
  @has_failed = false
  while write.running { await sleep(10ms) }
  :found(file) = await Storage.get_file(key_of(number)) else return none
  @latest = Archive.read(try await Files.read_bytes(file), laid)
  @latest?.past
}

pub fn keep(past: History, is_pulled: Bool) {
  if not is_pulled and (@latest is none or @latest?.past == past) { return }
  archive = Archive.of(past, @latest)
  @latest = archive

  // A pull counts with the first save that gets through.
  is_pull_owed = is_pulled or @has_failed or @due?.is_pulled == true
  @due = Save { door: @door, archive, is_pulled: is_pull_owed }
  write()
}

action write() {
  skip if running

  while @due.take() is some(save) {
    is_stored = await store(save)
    if save.door == @door { @has_failed = not is_stored }
  }
}

// A file's name is its door's turn. No door is forgotten for the sake of a save that then fails.
fn store(save: Save) -> Bool {
  kept = await kept_doors() else return false
  turn = recent.turn_for(save.door, save.is_pulled, kept) else return true
  file = Files.from_bytes("{turn}", "application/octet-stream", save.archive.to_bytes())
  if not await Storage.set_file(key_of(save.door), file) { return false }
  for it in recent.to_forget(await kept_doors() else []) {
    _ = await Storage.set_file(key_of(it.door), none)
  }

  true
}

fn kept_doors() -> List<Kept>? {
  var kept = List<Kept>()
  for (key, file) in try await Storage.files(prefix) {
    number = key.strip_prefix(prefix)?.to_int() else continue

    // A file whose name is damaged is the first to go.
    turn = u32.of(Files.name(file).to_int() else 0) else 0
    kept.push(Kept { door: number, turn })
  }

  kept
}
