// Tells whether another tab has saved a door since this one last read or saved it. Each save has a
// stamp, which is higher than that of any save before it. The latest is in local storage, where a
// page that's closing, or was frozen and heard nothing, can read it at once.
import storage

// The stamp of the save that this tab goes on from, and the highest that it has come across.
data Stamps { own: Int = 0, newest: Int = 0 }

var doors = Map<Int, Stamps>()

const prefix = "stamp/"

live other_tabs = storage.watch(prefix, on.outside_change: read_all())

// This goes by the stamps that have been read so far.
pub fn is_behind(door: Int) -> Bool { @doors.get(door) is some(it) and it.newest > it.own }

// A stamp that's missing or damaged is the oldest.
pub fn parse(text: Str?) -> Int { Size.of(text?.to_int() else 0) else 0 }

pub fn note(door: Int, stamp: Int) {
  edit it = @doors.get_or_insert(door, Stamps {})
  it.newest = max(it.newest, stamp)
}

pub fn read(door: Int) { note(door, parse(Storage.get(:local, "{prefix}{door}"))) }

fn read_all() {
  for door in @doors.keys() { read(door) }
}

// This tab goes on from the save that has this stamp.
pub fn adopt(door: Int, stamp: Int) {
  note(door, stamp)
  @doors[door].own = max(@doors[door].own, stamp)
}

// This tab may now replace every save so far.
pub fn catch_up(door: Int) {
  read(door)
  adopt(door, @doors[door].newest)
}

// The clock keeps stamps rising even after a door has been forgotten, and its stamp with it.
pub fn next(door: Int) -> Int { max(@doors[door].newest + 1, Clock.now().ms()) }

// Tells the other tabs of a save that has got through.
pub fn announce(door: Int, stamp: Int) {
  read(door)
  adopt(door, stamp)
  _ = Storage.set(:local, "{prefix}{door}", "{@doors[door].newest}")
}

pub fn forget(door: Int) { _ = Storage.set(:local, "{prefix}{door}", none) }
