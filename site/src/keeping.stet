// Keeps doors in the browser. A door's file is read only as it's loaded, so another tab's save
// never changes the wall in this one.
import codec
import ./door_files { Label, Listed }
import ./rules/archive { Archive, KnownPages }
import ./rules/history { History }
import ./rules/recent { Kept }
import ./rules/wall { Wall }
import ./stamping

// Why a door is saved, from the weakest reason to the strongest. All but the first make it the most
// recent door.
pub type Cause =
  // The wall came to rest, or was wound.
  | time
  // The save before this one failed, and a pull counts with the first that gets through.
  | retry
  // The switch took a pot unasked.
  | switch
  // The person began a pull or took a pot.
  | person

// A save replaces the postscript that was there when it was asked for, and not a later one.
data Save { door: Int, archive: Archive, cause: Cause, replaces: Text? }

// The door that's loaded, and what was last read or asked to be kept of it. That's none until it
// has been pulled at.
var door = 0
var last_archive: Archive? = none

// A postscript can leave these out. It's none until the door has a file.
var known_pages: KnownPages? = none

pub var has_failed = false
pub live is_behind = stamping.is_behind(@door)

// Of the saves that are asked for during a write, only the last is made, for the strongest of their
// causes.
var due: Save? = none

// Gives what was kept of a door, if that can be read.
pub fn load(number: Int, laid: Wall) -> History? {
  @door = number
  @last_archive = none
  @known_pages = none
  @has_failed = false
  while write.running { await sleep(10ms) }
  stamping.go_on_from_newest(number)
  file = try await door_files.find(number)
  stamping.go_on_from(number, door_files.label_of(file).stamp)
  contents = try await Files.read_bytes(file)
  postscript = codec.from_base64(door_files.postscript(number) else "") else []
  @last_archive = Archive.read(contents, laid, postscript: postscript)
  @known_pages = @last_archive?.pages_before(postscript)
  @last_archive?.past
}

// The browser hasn't answered, so it's taken not to be saving until a save gets through.
pub fn give_up() { @has_failed = true }

// Saves the door as a file, which takes a while.
pub fn keep(past: History, cause: Cause) {
  if cause == :time and (@last_archive is none or @last_archive?.past == past) { return }
  permission = stamping.ask_to_save(@door, is_by_person: cause == :person)
  if permission == :refused { return }
  archive = Archive.of(past, @last_archive)
  if permission == :granted_over_another_tab { @known_pages = archive.first_page() }
  @last_archive = archive
  @due = Save {
    door: @door,
    archive,
    cause: stronger(stronger(cause, @due?.cause), if @has_failed { Cause.retry } else { none }),
    replaces: door_files.postscript(@door),
  }

  write()
}

fn stronger(cause: Cause, other: Cause?) -> Cause {
  if other is some(it) and Int(it) > Int(cause) { it } else { cause }
}

// A page that's closing has no time to write a file, and a wall goes on trembling unseen for a
// second or so after a pull. So this puts whatever the file lacks in the postscript.
pub fn keep_at_once(past: History) {
  if stamping.ask_to_save(@door) == :refused { return }
  if @last_archive?.past == past and not write.running and not @has_failed { return }
  known = @known_pages else return
  archive = Archive.of(past, @last_archive)
  @last_archive = archive
  if door_files.write_postscript(@door, codec.base64(archive.postscript_to(known))) {
    stamping.announce(@door, stamping.next(@door))
  }
}

action write() {
  skip if running

  while @due.take() is some(save) {
    is_done = await store(save)
    if save.door == @door { @has_failed = not is_done }
  }
}

// Gives false if the browser refuses. Nothing is forgotten for the sake of a save that then fails.
fn store(save: Save) -> Bool {
  files = await door_files.list() else return false

  // Another tab may have saved while this save waited.
  learn_stamps(files)
  if stamping.ask_to_save(save.door, is_by_person: save.cause == :person) == :refused {
    return true
  }

  turn = recent.turn_for(save.door, save.cause != :time, kept_doors(files)) else return true
  stamp = stamping.next(save.door)
  if not await door_files.write(save.door, Label { turn, stamp }, save.archive.to_bytes()) {
    return false
  }

  if door_files.postscript(save.door) == save.replaces { door_files.remove_postscript(save.door) }
  stamping.announce(save.door, stamp)
  if save.door == @door { @known_pages = save.archive.all_pages() }
  await forget_old_doors()
  true
}

fn forget_old_doors() {
  files = await door_files.list() else return
  learn_stamps(files)
  for it in recent.to_forget(kept_doors(files)) {
    stamping.forget(it.door)
    await door_files.remove(it.door)
  }
}

fn learn_stamps(files: [Listed]) {
  for it in files { stamping.learn_of(it.door, it.label.stamp) }
}

fn kept_doors(files: [Listed]) -> List<Kept> {
  files.map(it => Kept { door: it.door, turn: it.label.turn })
}
