// Where a door lies in the browser's storage. It's one file, so a save is whole or doesn't happen.
// Beside that it may have a postscript, which is a short text that can be stored at once.
import ./stamping

// This is a file's name. The turn says which doors are kept, and the stamp is here in case local
// storage has no room for it.
pub data Label { turn: Int, stamp: Int }

pub data Listed { door: Int, label: Label }

const prefix = "door/"

fn key_of(door: Int) -> Text { "{prefix}{door}" }

fn Label.to_name(self) -> Text { "{@turn} {@stamp}" }

// A file whose name is damaged is the first to go.
fn Label.from_name(name: Str) -> Label {
  (turn, stamp) = name.cut(' ')
  Label { turn: u32.of(turn.to_int() else 0) else 0, stamp: stamping.parse(stamp) }
}

expect Label { turn: 7, stamp: 1500 }.to_name() == "7 1500"
expect Label.from_name("7 1500") == Label { turn: 7, stamp: 1500 }
expect Label.from_name("-7 kiln") == Label { turn: 0, stamp: 0 }

// Earlier builds wrote no stamp.
expect Label.from_name("7") == Label { turn: 7, stamp: 0 }

pub fn label_of(file: File) -> Label { Label.from_name(Files.name(file)) }

pub fn find(door: Int) -> File? {
  :found(file) = await Storage.get_file(key_of(door)) else return none
  file
}

// Gives none if the browser refuses.
pub fn list() -> List<Listed>? {
  files = try await Storage.files(prefix)
  files.filter_map(((key, file)) => Listed {
    door: try key.strip_prefix(prefix)?.to_int(),
    label: label_of(file),
  })
}

pub fn write(door: Int, label: Label, contents: [u8]) -> Bool {
  file = Files.from_bytes(label.to_name(), "application/octet-stream", contents)
  await Storage.set_file(key_of(door), file)
}

pub fn remove(door: Int) {
  remove_postscript(door)
  _ = await Storage.set_file(key_of(door), none)
}

pub fn postscript(door: Int) -> Text? { Storage.get(:local, key_of(door)) }
pub fn write_postscript(door: Int, text: Str) -> Bool { Storage.set(:local, key_of(door), text) }
pub fn remove_postscript(door: Int) { _ = Storage.set(:local, key_of(door), none) }
