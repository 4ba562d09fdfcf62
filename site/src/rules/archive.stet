// A history as bytes, with a page for each frame. A whole door comes to about a megabyte, so a page
// is written once, and used again by each later save.
import bytes { Bytes }
import crc
import ./history { Frame, History }
import ./wall { Snapshot, Wall, are_same_bricks }

data Entry { wall: Snapshot, is_checkpoint: Bool, is_by_switch: Bool = false }

// Kept doors have these names.
Entry is Bytes {
  is_checkpoint as "is_mark"
  is_by_switch as "is_fetched"
}

data Page { content: List<u8>, checksum: u32 }

// A file has every page, and a postscript only those from `first_page` on. The seal is a checksum
// of the cursor and of all the pages' checksums, including those that are left out.
data Volume is Bytes { first_page: Size, pages: List<Frozen<Page>>, cursor: Int, seal: u32 }

pub type Archive { pub readonly past: History, pages: List<Frozen<Page>> }
  claim @pages.size == @past.frames.size

// Only the frames that the `earlier` archive doesn't have are written out.
pub fn Archive.of(take past: History, earlier: Archive?) -> Archive {
  claim identical(result.past, past)

  pages = List.filled_by(past.frames.size, i => {
    if earlier is some(it) and it.past.frames.get(i) == past.frames[i] { return it.pages[i] }
    content = write_frame(past.frames[i])
    Frozen.of(Page { checksum: crc.crc32(0, content), content })
  })

  Archive { past, pages }
}

pub fn Archive.to_bytes(self) -> List<u8> { @bytes_from(0) }

// The pages that a door's file is known to begin with. It may have more.
pub type KnownPages { pages: List<Frozen<Page>> }

// What's known once this archive has been written as the file.
pub fn Archive.all_pages(self) -> KnownPages { KnownPages { pages: @pages } }

// Every file of a door begins with the wall as it was laid, whoever wrote it.
pub fn Archive.first_page(self) -> KnownPages { KnownPages { pages: @pages[..1] } }

// What's known if this archive was read with that postscript.
pub fn Archive.pages_before(self, postscript: [u8]) -> KnownPages {
  later = bytes.try_decode<Volume>(postscript) else return @all_pages()
  KnownPages { pages: @pages[..later.first_page.clamp(1, @pages.size)] }
}

// A few pages that turn a file that begins with the `known` ones into this archive.
pub fn Archive.postscript_to(self, known: KnownPages) -> List<u8> {
  var shared = 0
  while shared < @pages.size and known.pages.get(shared)?.checksum == @pages[shared].checksum {
    shared += 1
  }

  @bytes_from(shared)
}

fn Archive.bytes_from(self, first_page: Size) -> List<u8> {
  seal = seal_of(@pages, @past.cursor)
  bytes.encode(Volume { first_page, pages: @pages[first_page..], cursor: @past.cursor, seal })
}

// Gives none if the file is damaged, or doesn't begin with the wall that was `laid`. A postscript
// that's damaged, or doesn't fit the file, is passed over.
pub fn Archive.read(file: [u8], laid: Wall, postscript: [u8] = []) -> Archive? {
  claim if result is some(it) { are_same_bricks(it.past.shown().bricks, laid.bricks) }

  volume = try bytes.try_decode<Volume>(file)
  if bytes.try_decode<Volume>(postscript) is some(later)
      and later.read(volume.pages, laid) is some(amended) {
    return amended
  }

  volume.read([], laid)
}

fn Volume.read(self, earlier: [Frozen<Page>], laid: Wall) -> Archive? {
  claim if result is some(it) { are_same_bricks(it.past.shown().bricks, laid.bricks) }

  if @first_page > earlier.size { return none }
  pages = earlier[..@first_page].list() + @pages
  if @seal != seal_of(pages, @cursor) or not (0 <= @cursor < pages.size) { return none }
  var frames = List<Frame>()
  for page in pages {
    if page.checksum != crc.crc32(0, page.content) { return none }
    frame = try read_frame(page.content, laid)
    if not frames.all(it => frame.wall.firing.can_follow(it.wall.firing)) { return none }
    frames.push(frame)
  }

  if not frames[0].is_checkpoint or frames[0].wall.value != laid { return none }
  Archive { past: History.of(frames, @cursor), pages }
}

fn seal_of(pages: [Frozen<Page>], cursor: Int) -> u32 {
  crc.crc32(0, bytes.encode((pages.map(page => page.checksum), cursor)))
}

fn write_frame(frame: Frame) -> List<u8> {
  bytes.encode(Entry {
    wall: frame.wall.snapshot(),
    is_checkpoint: frame.is_checkpoint,
    is_by_switch: frame.is_by_switch,
  })
}

fn read_frame(content: [u8], laid: Wall) -> Frame? {
  Entry { wall, is_checkpoint, is_by_switch } = try bytes.try_decode<Entry>(content)
  Frame { wall: Frozen.of(try laid.restored(wall)), is_checkpoint, is_by_switch }
}

pub proof fn a_moment_reads_back_bit_for_bit(frame: Frame, laid: Wall) {
  require are_same_bricks(frame.wall.bricks, laid.bricks)
  require identical(frame.wall.firing.pots, laid.firing.pots)

  claim identical(read_frame(write_frame(frame), laid), some(frame))
}
