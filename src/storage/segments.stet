// A segment is a file of entries in the order of their keys. It's written once and never changed.
//
// It holds blocks of entries, and then a directory of the blocks, so a lookup reads just one block.
// The directory has each block's checksum, and a `Reference` has the directory's.
import bytes { Bytes }
import io
import ./checksums { Damaged, checksum }
import ./entries { Entry, Key }

// A block ends with the entry that brings it to about this many bytes.
const block_bytes = 4096

// A part of a segment's file.
pub data Extent { offset: Size, size: Size, checksum: u32 }

// All that's needed to open a segment, and to tell it from any other file.
pub data Reference { number: Int, directory: Extent }

data Block { first: Key, last: Key, extent: Extent }

data Directory { blocks: List<Block> }

Directory is Bytes { is_saved = true }

data Contents { entries: List<Entry> }

Contents is Bytes { is_saved = true }

// An open segment stays readable even after its file has been removed. It shows nothing of the
// spaces `hidden`, and `blocks` has just the blocks that it may still read.
pub type Segment {
  pub readonly reference: Reference,
  pub readonly hidden: Set<Size> = Set(),
  file: io.File,
  blocks: List<Block>,
}

pub fn file_name(number: Int) -> Text { "{number.zero_pad(6)}.segment" }

pub fn is_file_name(name: Str) -> Bool { name.strip_suffix(".segment")?.to_u64() is not none }

// Saves what `next` returns, up to its first none. The keys have to ascend.
pub fn write<E>(folder: io.Folder, number: Int, next: fn() -> Entry? fails E) -> Reference {
  var directory = Directory { blocks: [] }, offset = 0
  var extent = Extent { offset: 0, size: 0, checksum: 0 }
  folder.save_with(file_name(number), add => {
    loop {
      contents = Contents { entries: fill_block(next) }
      first = contents.entries.first() else break
      last = contents.entries[contents.entries.size - 1]
      encoded = bytes.encode(contents)
      add(encoded)
      directory.blocks.push(Block {
        first: first.key,
        last: last.key,
        extent: extent_of(encoded, offset),
      })

      offset += encoded.size
    }

    encoded = bytes.encode(directory)
    add(encoded)
    extent = extent_of(encoded, offset)
  })

  Reference { number, directory: extent }
}

fn fill_block<E>(next: fn() -> Entry? fails E) -> List<Entry> {
  var block = List<Entry>(), size = 0
  while size < block_bytes {
    entry = next() else break
    size += entry.saved_size()
    block.push(entry)
  }

  block
}

fn extent_of(contents: [u8], offset: Size) -> Extent {
  Extent { offset, size: contents.size, checksum: checksum(contents) }
}

pub fn open(folder: io.Folder, reference: Reference) -> Segment {
  name = file_name(reference.number)
  file = folder.open(name) catch io.Error { reason: :missing, .. } {
    fail Damaged { file: folder.name_of(name) }
  }

  saved = read_extent(file, reference.directory)
  directory = bytes.try_decode<Directory>(saved) else fail Damaged { file: file.name }
  Segment { reference, file, blocks: directory.blocks }
}

fn read_extent(file: io.File, extent: Extent) -> List<u8> {
  saved = file.read_exact(extent.offset, extent.size) else fail Damaged { file: file.name }
  if checksum(saved) != extent.checksum { fail Damaged { file: file.name } }
  saved
}

// From now on, it acts as if it had no entries in the space.
pub fn Segment.hide(edit self, space: Size) {
  @hidden.add(space)
  @blocks.retain(block => block.first.space != space or block.last.space != space)
}

// Fails if any later read of this segment could find damage that's there now.
pub fn Segment.read_all(self) {
  for position in 0..@blocks.size { _ = @read_block(position) }
}

// Returns the bytes that its entries take.
pub fn Segment.size(self) -> Size { @reference.directory.offset }

// Returns the position of the first block that has `key` or a later one.
pub fn Segment.block_for(self, key: Key) -> Size {
  @blocks.partition_point(block => block.last < key)
}

// Returns a block's entries that aren't hidden, or none if `position` is past the last block.
pub fn Segment.read_block(self, position: Size) -> List<Entry>? {
  block = try @blocks.get(position)
  saved = read_extent(@file, block.extent)
  var contents = bytes.try_decode<Contents>(saved) else fail Damaged { file: @file.name }
  if not @hidden.is_empty() {
    contents.entries.retain(entry => not @hidden.has(entry.key.space))
  }

  contents.entries
}

pub fn Segment.get(self, key: Key) -> Entry? {
  position = @block_for(key)
  if key < (try @blocks.get(position)).first { return none }
  block = try @read_block(position)
  copy try block.first_where(entry => entry.key == key)
}
