// Decides whether this tab may save a door, which another tab may have saved since this one last
// read or saved it. Each save has a stamp, which is higher than that of any save before it. The
// newest is in local storage, where a page that's closing, or was frozen and heard nothing, can
// read it at once.
import storage

// The stamp of the save that this tab goes on from, and the highest that it has come across.
data Stamps { own: Int = 0, newest: Int = 0 }

var doors = Map<Int, Stamps>()

const prefix = "stamp/"

live other_tabs = storage.watch(prefix, on.outside_change: read_all())

pub type Permission = granted | granted_over_another_tab | refused

// Every save asks here. A tab that's behind may save only the person's own pull or pot, and is then
// behind no longer.
pub fn ask_to_save(door: Int, is_by_person: Bool = false) -> Permission {
  read(door)
  if not is_behind(door) { return :granted }
  if not is_by_person { return :refused }
  go_on_from_newest(door)
  :granted_over_another_tab
}

// This goes by the stamps that have been read so far.
pub fn is_behind(door: Int) -> Bool { @doors.get(door) is some(it) and it.newest > it.own }

// A stamp that's missing or damaged is the oldest.
pub fn parse(text: Str?) -> Int { Size.of(text?.to_int() else 0) else 0 }

// Some tab has made a save with this stamp.
pub fn learn_of(door: Int, stamp: Int) {
  edit it = @doors.get_or_insert(door, Stamps {})
  it.newest = max(it.newest, stamp)
}

fn read(door: Int) { learn_of(door, parse(Storage.get(:local, "{prefix}{door}"))) }

fn read_all() {
  for door in @doors.keys() { read(door) }
}

// This tab isn't behind that save, or any before it.
pub fn go_on_from(door: Int, stamp: Int) {
  learn_of(door, stamp)
  @doors[door].own = max(@doors[door].own, stamp)
}

pub fn go_on_from_newest(door: Int) {
  read(door)
  go_on_from(door, @doors[door].newest)
}

// The clock keeps stamps rising even after a door has been forgotten, and its stamp with it.
pub fn next(door: Int) -> Int { max(@doors[door].newest + 1, Clock.now().ms()) }

// Tells the other tabs of a save that has got through.
pub fn announce(door: Int, stamp: Int) {
  read(door)
  go_on_from(door, stamp)
  _ = Storage.set(:local, "{prefix}{door}", "{@doors[door].newest}")
}

pub fn forget(door: Int) { _ = Storage.set(:local, "{prefix}{door}", none) }
