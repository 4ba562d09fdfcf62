// Keeps doors in the browser. Each is one file, so a save is whole or doesn't happen. A file is
// read only as its door opens, so another tab's save never changes the wall in this one.
import codec
import ./rules/archive { Archive }
import ./rules/history { History }
import ./rules/recent { Kept }
import ./rules/wall { Wall }

data Save { door: Int, archive: Archive, is_pulled: Bool }

// The door that's open, and what was last read or asked to be kept of it. That's none until it has
// been pulled at.
var door = 0
var latest: Archive? = none

// What was last known to be in its file.
var saved: Archive? = none
pub var has_failed = false

// Of the saves that are asked for during a write, only the last is made.
var due: Save? = none

const prefix = "door/"

fn key_of(number: Int) -> Text { "{prefix}{number}" }

// Gives what was kept of a door, if that can be read.
pub fn open(number: Int, laid: Wall) -> History? {
  @door = number
  @latest = none
  @saved = none
  @has_failed = false
  while write.running { await sleep(10ms) }
  :found(file) = await Storage.get_file(key_of(number)) else return none
  contents = try await Files.read_bytes(file)
  postscript = codec.from_base64(Storage.get(:local, key_of(number)) else "") else []
  @latest = Archive.read(contents, laid, postscript: postscript)
  @saved = @latest
  @latest?.past
}

// The browser hasn't answered, so it's taken not to be saving until a save gets through.
pub fn give_up() { @has_failed = true }

// Taking a pot counts as a pull.
pub fn keep(past: History, is_pulled: Bool) {
  if not is_pulled and (@latest is none or @latest?.past == past) { return }
  archive = Archive.of(past, @latest)
  @latest = archive

  // A pull counts with the first save that gets through.
  is_pull_owed = is_pulled or @has_failed or @due?.is_pulled == true
  @due = Save { door: @door, archive, is_pulled: is_pull_owed }
  write()
}

// A page that's closing has no time to write a file, and a wall goes on trembling unseen for a
// second or so after a pull. So whatever the file lacks goes in a short text, which is stored at
// once.
pub fn leave(past: History) {
  if @latest?.past == past and not write.running and not @has_failed { return }
  in_file = @saved else return
  archive = Archive.of(past, @latest)
  @latest = archive
  _ = Storage.set(:local, key_of(@door), codec.base64(archive.postscript_to(in_file)))
}

action write() {
  skip if running

  while @due.take() is some(save) {
    forget_postscript(save.door)
    is_stored = await store(save)
    if save.door != @door { continue }
    @has_failed = not is_stored
    if is_stored { @saved = save.archive }
  }
}

// A file's name is its door's turn. No door is forgotten for the sake of a save that then fails.
fn store(save: Save) -> Bool {
  kept = await kept_doors() else return false
  turn = recent.turn_for(save.door, save.is_pulled, kept) else return true
  file = Files.from_bytes("{turn}", "application/octet-stream", save.archive.to_bytes())
  if not await Storage.set_file(key_of(save.door), file) { return false }
  for it in recent.to_forget(await kept_doors() else []) {
    forget_postscript(it.door)
    _ = await Storage.set_file(key_of(it.door), none)
  }

  true
}

fn forget_postscript(number: Int) { _ = Storage.set(:local, key_of(number), none) }

fn kept_doors() -> List<Kept>? {
  var kept = List<Kept>()
  for (key, file) in try await Storage.files(prefix) {
    number = key.strip_prefix(prefix)?.to_int() else continue

    // A file whose name is damaged is the first to go.
    turn = u32.of(Files.name(file).to_int() else 0) else 0
    kept.push(Kept { door: number, turn })
  }

  kept
}
