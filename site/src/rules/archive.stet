// A history as bytes, with a page for each frame. A whole door comes to about a megabyte, so a page
// is written once, and used again by each later save.
import bytes { Bytes }
import crc
import ./history { Frame, History }
import ./wall { Snapshot, Wall, are_same_bricks }

data Entry is Bytes { wall: Snapshot, is_mark: Bool }

data Page { content: List<u8>, checksum: u32 }

// The seal is the checksum of the pages' checksums and the cursor.
data Volume is Bytes { pages: List<Frozen<Page>>, cursor: Int, seal: u32 }

pub type Archive { pub readonly past: History, pages: List<Frozen<Page>> }
  claim @pages.size == @past.frames.size

// Only the frames that the `earlier` archive doesn't have are written out.
pub fn Archive.of(take past: History, earlier: Archive?) -> Archive {
  claim identical(result.past, past)

  pages = List.filled_by(past.frames.size, i => {
    if earlier is some(it) and it.past.frames.get(i) == past.frames[i] { return it.pages[i] }
    content = write_frame(past.frames[i])
    Frozen.of(Page { checksum: crc.crc32(0, content), content })
  })

  Archive { past, pages }
}

pub fn Archive.to_bytes(self) -> List<u8> {
  bytes.encode(Volume { pages: @pages, cursor: @past.cursor, seal: seal_of(@pages, @past.cursor) })
}

// Gives none if the file is damaged, or doesn't begin with the wall that was `laid`.
pub fn Archive.read(file: [u8], laid: Wall) -> Archive? {
  claim if result is some(it) { are_same_bricks(it.past.shown().bricks, laid.bricks) }

  Volume { pages, cursor, seal } = try bytes.try_decode<Volume>(file)
  if seal != seal_of(pages, cursor) or not (0 <= cursor < pages.size) { return none }
  var frames = List<Frame>()
  for page in pages {
    if page.checksum != crc.crc32(0, page.content) { return none }
    frames.push(try read_frame(page.content, laid))
  }

  if not frames[0].is_mark or frames[0].wall.value != laid { return none }
  Archive { past: History.of(frames, cursor), pages }
}

fn seal_of(pages: [Frozen<Page>], cursor: Int) -> u32 {
  crc.crc32(0, bytes.encode((pages.map(page => page.checksum), cursor)))
}

fn write_frame(frame: Frame) -> List<u8> {
  bytes.encode(Entry { wall: frame.wall.snapshot(), is_mark: frame.is_mark })
}

fn read_frame(content: [u8], laid: Wall) -> Frame? {
  Entry { wall, is_mark } = try bytes.try_decode<Entry>(content)
  Frame { wall: Frozen.of(try laid.restored(wall)), is_mark }
}

pub proof fn a_moment_reads_back_bit_for_bit(frame: Frame, laid: Wall) {
  require are_same_bricks(frame.wall.bricks, laid.bricks)

  claim identical(read_frame(write_frame(frame), laid), some(frame))
}
