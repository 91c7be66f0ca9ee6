// A segment is a file of entries in the order of their keys. It's written once and never changed.
//
// It holds blocks of entries, and then a directory of the blocks, so a lookup reads just one block.
// The directory has each block's checksum, and a `Reference` has the directory's.
import bytes { Bytes }
import io
import ./checksums { Damaged, checksum }
import ./entries { Entry, Key }

// A block ends with the entry that brings it to about this many bytes.
const block_bytes = 4096

// So a block that's larger than this has a few short entries, its front, and then a long one.
const long_block_bytes = 8 * block_bytes

// A part of a segment's file.
pub data Extent { offset: Size, size: Size, checksum: u32 }

// All that's needed to open a segment, and to tell it from any other file.
pub data Reference { number: Int, directory: Extent }

data Block { first: Key, last: Key, extent: Extent }

data Directory { blocks: List<Block> }

Directory is Bytes { is_saved = true }

data Contents { entries: List<Entry> }

Contents is Bytes { is_saved = true }

// An open segment stays readable even after its file has been removed. It shows nothing of the
// spaces `hidden`, and `blocks` has just the blocks that it may still read.
pub unique type Segment {
  pub readonly reference: Reference,
  pub readonly hidden: Set<Size> = Set(),
  file: io.File,
  blocks: List<Block>,
} cleanup Fronts.forget(reference)

// A front can only be checked by reading its whole block. So it's kept while its segment is open,
// or else every lookup near a long entry would read that too. This is a port because lookups don't
// otherwise change anything.
shared port Fronts = KeptFronts { has, keep, entries, find, forget }

default Fronts = KeptFronts {}

// The fronts go by their segment, and then by their block's offset.
type KeptFronts { fronts: Map<Reference, Map<Size, List<Entry>>> = Map() }

fn KeptFronts.has(self, segment: Reference, offset: Size) -> Bool {
  @fronts.get(segment)?.has(offset) == true
}

fn KeptFronts.keep(edit self, segment: Reference, offset: Size, take front: List<Entry>) {
  @fronts.get_or_insert(segment, Map())[offset] = front
}

fn KeptFronts.entries(self, segment: Reference, offset: Size) -> List<Entry> {
  @fronts.get(segment)?.get(offset) else panic("the front was kept")
}

fn KeptFronts.find(self, segment: Reference, offset: Size, key: Key) -> Entry? {
  front = @fronts.get(segment)?.get(offset) else panic("the front was kept")
  copy try front.first_where(entry => entry.key == key)
}

fn KeptFronts.forget(edit self, segment: Reference) { _ = @fronts.swap_remove(segment) }

pub fn file_name(number: Int) -> Text { "{number.zero_pad(6)}.segment" }

pub fn is_file_name(name: Str) -> Bool { name.strip_suffix(".segment")?.to_u64() is not none }

// Saves what `next` returns, up to its first none. The keys have to ascend.
pub fn write<E>(folder: io.Folder, number: Int, next: fn() -> Entry? fails E) -> Reference {
  var directory = Directory { blocks: [] }, offset = 0
  var extent = Extent { offset: 0, size: 0, checksum: 0 }
  folder.save_with(file_name(number), add => {
    loop {
      contents = Contents { entries: fill_block(next) }
      first = contents.entries.first() else break
      last = contents.entries[contents.entries.size - 1]
      encoded = bytes.encode(contents)
      add(encoded)
      directory.blocks.push(Block {
        first: first.key,
        last: last.key,
        extent: extent_of(encoded, offset),
      })

      offset += encoded.size
    }

    encoded = bytes.encode(directory)
    add(encoded)
    extent = extent_of(encoded, offset)
  })

  Reference { number, directory: extent }
}

fn fill_block<E>(next: fn() -> Entry? fails E) -> List<Entry> {
  var block = List<Entry>(), size = 0
  while size < block_bytes {
    entry = next() else break
    size += entry.saved_size()
    block.push(entry)
  }

  block
}

fn extent_of(contents: [u8], offset: Size) -> Extent {
  Extent { offset, size: contents.size, checksum: checksum(contents) }
}

pub fn open(folder: io.Folder, reference: Reference) -> Segment {
  name = file_name(reference.number)
  file = folder.open(name) catch io.Error { reason: :missing, .. } {
    fail Damaged { file: folder.name_of(name) }
  }

  saved = read_extent(file, reference.directory)
  directory = bytes.try_decode<Directory>(saved) else fail Damaged { file: file.name }
  Segment { reference, file, blocks: directory.blocks }
}

fn read_extent(file: io.File, extent: Extent) -> List<u8> {
  saved = file.read_exact(extent.offset, extent.size) else fail Damaged { file: file.name }
  if checksum(saved) != extent.checksum { fail Damaged { file: file.name } }
  saved
}

// From now on, it acts as if it had no entries in the space.
pub fn Segment.hide(edit self, space: Size) {
  @hidden.add(space)
  @blocks.retain(block => block.first.space != space or block.last.space != space)
}

// Fails if any later read of this segment could find damage that's there now.
pub fn Segment.read_all(self) {
  for block in @blocks { _ = @read_block(block) }
}

// Returns the bytes that its entries take.
pub fn Segment.size(self) -> Size { @reference.directory.offset }

// Returns the position of the first block that has `key` or a later one.
pub fn Segment.block_for(self, key: Key) -> Size {
  @blocks.partition_point(block => block.last < key)
}

fn Segment.read_block(self, block: Block) -> List<Entry> {
  saved = read_extent(@file, block.extent)
  contents = bytes.try_decode<Contents>(saved) else fail Damaged { file: @file.name }
  contents.entries
}

fn Block.is_long(self) -> Bool { @extent.size > long_block_bytes }

// Makes sure that `Fronts` has the block's front.
fn Segment.keep_front(self, block: Block) {
  if Fronts.has(@reference, block.extent.offset) { return }
  var front = @read_block(block)
  _ = front.pop()
  Fronts.keep(@reference, block.extent.offset, front)
}

// Returns a block's entries that aren't hidden, though it may leave out those from `until` on.
// Returns none if there's no such block, or it begins that late.
pub fn Segment.entries_in(self, position: Size, until: read Key?) -> List<Entry>? {
  block = try @blocks.get(position)
  if until is some(end) and block.first >= end { return none }
  var found = if block.is_long() and until is some(end) and block.last >= end {
    @keep_front(block)
    Fronts.entries(@reference, block.extent.offset)
  } else {
    @read_block(block)
  }

  if not @hidden.is_empty() { found.retain(entry => not @hidden.has(entry.key.space)) }
  found
}

pub fn Segment.get(self, key: Key) -> Entry? {
  block = try @blocks.get(@block_for(key))
  if key < block.first or @hidden.has(key.space) { return none }
  if block.is_long() and key != block.last {
    @keep_front(block)
    return Fronts.find(@reference, block.extent.offset, key)
  }

  found = @read_block(block)
  copy try found.first_where(entry => entry.key == key)
}
