// Keeps doors in the browser. Each is one file, so a save is whole or doesn't happen. A file is
// read only as its door opens, so another tab's save never changes the wall in this one.
import codec
import ./rules/archive { Archive }
import ./rules/history { History }
import ./rules/recent { Kept }
import ./rules/wall { Wall }
import ./stamping

// Why a door is saved: the person began a pull or took a pot, the switch took one unasked, or the
// wall came to rest or was wound. Only the first can replace what another tab has saved since.
pub type Cause = person | switch | time

// A save replaces the postscript that was there when it was asked for, and not a later one.
data Save { door: Int, archive: Archive, is_pulled: Bool, is_by_person: Bool, replaces: Text? }

// The door that's open, and what was last read or asked to be kept of it. That's none until it has
// been pulled at.
var door = 0
var latest: Archive? = none

// What was last known to be in its file.
var saved: Archive? = none
pub var has_failed = false
pub live is_behind = stamping.is_behind(@door)

// Of the saves that are asked for during a write, only the last is made.
var due: Save? = none

const prefix = "door/"

fn key_of(number: Int) -> Text { "{prefix}{number}" }

// Gives what was kept of a door, if that can be read.
pub fn open(number: Int, laid: Wall) -> History? {
  @door = number
  @latest = none
  @saved = none
  @has_failed = false
  while write.running { await sleep(10ms) }
  stamping.catch_up(number)
  :found(file) = await Storage.get_file(key_of(number)) else return none
  stamping.adopt(number, stamp_of(file))
  contents = try await Files.read_bytes(file)
  postscript = codec.from_base64(postscript_of(number) else "") else []
  @latest = Archive.read(contents, laid, postscript: postscript)
  @saved = @latest?.part_in_file(postscript)
  @latest?.past
}

// The browser hasn't answered, so it's taken not to be saving until a save gets through.
pub fn give_up() { @has_failed = true }

// Taking a pot counts as a pull.
pub fn keep(past: History, cause: Cause) {
  if cause == :time and (@latest is none or @latest?.past == past) { return }
  stamping.read(@door)
  if @is_behind {
    if cause != :person { return }
    stamping.catch_up(@door)

    // All that's known of the other tab's file is that it begins with the wall as it was laid.
    @saved = Archive.of(past.up_to(0), @latest)
  }

  archive = Archive.of(past, @latest)
  @latest = archive
  @due = Save {
    door: @door,
    archive,
    // A pull counts with the first save that gets through.
    is_pulled: cause != :time or @has_failed or @due?.is_pulled == true,
    is_by_person: cause == :person or @due?.is_by_person == true,
    replaces: postscript_of(@door),
  }

  write()
}

// A page that's closing has no time to write a file, and a wall goes on trembling unseen for a
// second or so after a pull. So whatever the file lacks goes in a short text, which is stored at
// once.
pub fn leave(past: History) {
  stamping.read(@door)
  if @is_behind or (@latest?.past == past and not write.running and not @has_failed) { return }
  in_file = @saved else return
  archive = Archive.of(past, @latest)
  @latest = archive
  if Storage.set(:local, key_of(@door), codec.base64(archive.postscript_to(in_file))) {
    stamping.announce(@door, stamping.next(@door))
  }
}

action write() {
  skip if running

  while @due.take() is some(save) {
    is_done = await store(save)
    if save.door == @door { @has_failed = not is_done }
  }
}

// Gives false if the browser refuses. Nothing is forgotten for the sake of a save that then fails.
fn store(save: Save) -> Bool {
  kept = await kept_doors() else return false
  if save.is_by_person { stamping.catch_up(save.door) } else { stamping.read(save.door) }
  if stamping.is_behind(save.door) { return true }
  turn = recent.turn_for(save.door, save.is_pulled, kept) else return true
  stamp = stamping.next(save.door)
  file = Files.from_bytes("{turn} {stamp}", "application/octet-stream", save.archive.to_bytes())
  if not await Storage.set_file(key_of(save.door), file) { return false }
  if postscript_of(save.door) == save.replaces { forget_postscript(save.door) }
  stamping.announce(save.door, stamp)
  if save.door == @door { @saved = save.archive }
  for it in recent.to_forget(await kept_doors() else []) {
    forget_postscript(it.door)
    stamping.forget(it.door)
    _ = await Storage.set_file(key_of(it.door), none)
  }

  true
}

fn postscript_of(number: Int) -> Text? { Storage.get(:local, key_of(number)) }
fn forget_postscript(number: Int) { _ = Storage.set(:local, key_of(number), none) }

// A file's name is its door's turn, and then its stamp, in case local storage has no room for that.
fn stamp_of(file: File) -> Int { stamping.parse(Files.name(file).cut(' ').1) }

// This notes each file's stamp too.
fn kept_doors() -> List<Kept>? {
  var kept = List<Kept>()
  for (key, file) in try await Storage.files(prefix) {
    number = key.strip_prefix(prefix)?.to_int() else continue
    stamping.note(number, stamp_of(file))

    // A file whose name is damaged is the first to go.
    turn = u32.of(Files.name(file).cut(' ').0.to_int() else 0) else 0
    kept.push(Kept { door: number, turn })
  }

  kept
}
