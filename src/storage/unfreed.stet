// What has been cleared and is still on the disk, and when to try to free it.
//
// Freeing merges every segment, which can fail for as long as the disk is short of room or a block
// is damaged. The schedule is saved in the head, since each change may come from a new process.

// The most segments that are written from one try to the next.
const longest_gap = 16

type Gap = Int where 1 <= it <= longest_gap

// `spaces` gives the number of segments, from the oldest, whose entries in each no longer count.
// The next try comes with the segment numbered `next_try`, and the one after that `gap` later.
pub data Unfreed { spaces: Map<Size, Size> = Map(), next_try: Int = 0, gap: Gap = 1 }

pub fn Unfreed.is_empty(self) -> Bool { @spaces.is_empty() }

// Only a freeing may merge this many of the oldest segments, so they keep their positions.
pub fn Unfreed.segment_count(self) -> Size { @spaces.values().max() else 0 }

// Returns the spaces that the segment at `position` has to hide.
pub fn Unfreed.spaces_in(self, position: Size) -> Set<Size> {
  Set.of(@spaces.filter((_, count) => position < count).keys())
}

// Adds spaces that were cleared while there were `segment_count` segments. A try is then due.
pub fn Unfreed.add(edit self, cleared: [Size], segment_count: Size) {
  if cleared.is_empty() or segment_count == 0 { return }
  for space in cleared { @spaces[space] = segment_count }
  (@next_try, @gap) = (0, 1)
}

// Returns whether a try is due with the segment `number`. If so, it plans the next one now, in case
// this one fails or is killed.
pub fn Unfreed.start_try(edit self, number: Int) -> Bool {
  if @is_empty() or number < @next_try { return false }
  (@next_try, @gap) = (number + @gap, min(2 * @gap, longest_gap))
  true
}

test "tries come less and less often, and at once after another clearing" {
  var unfreed = Unfreed {}
  expect not unfreed.start_try(1)

  unfreed.add([7], 2)
  tries = List.filled_by(60, at => at + 1).filter(number => unfreed.start_try(number))
  expect tries == [1, 2, 4, 8, 16, 32, 48]

  unfreed.add([8], 3)
  expect unfreed.start_try(61) and unfreed.start_try(62)
  expect [1, 2, 3].map(position => unfreed.spaces_in(position).keys()) == [[7, 8], [8], []]
}
