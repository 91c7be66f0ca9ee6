// What the store holds: values that are sorted by key.

// Keys sort by `space`, then by `text` and then by `number`. The store gives them no other meaning.
pub data Key { space: Size, text: Text = "", number: Int = 0 }

pub Key is Ordered

pub fn start_of(space: Size) -> Key { Key { space, number: Int.min_value() } }

pub const least_key = start_of(0)

// A `value` of none records that the key was removed, and hides any older value of it.
pub data Entry { key: Key, value: List<u8>? }

// Roughly what a number and the format's tags add to each entry, in bytes.
const entry_overhead = 16

// Estimates the bytes that the entry takes in a file.
pub fn Entry.saved_size(self) -> Int { entry_overhead + @key.text.size + (@value?.size else 0) }
