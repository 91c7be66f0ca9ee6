// Every byte that the store saves is under a checksum, so that damage is never read as data.
import crc

// A file of the store is missing, or doesn't hold what was saved in it.
pub data Damaged { file: Text }

pub Damaged is Shown {
  fn text(self) -> LogLine {
    "the store is damaged: {@file} is missing or has been changed"
  }
}

pub const checksum_size = 4

pub fn checksum(contents: [u8]) -> u32 { crc.crc32c(0, contents) }

// Returns the contents, followed by their checksum.
pub fn seal(take contents: List<u8>) -> List<u8> {
  contents.put_be32(checksum(contents))
  contents
}

// Returns the contents that `seal` was given, or none if they don't match their checksum.
pub fn unseal(sealed: [u8]) -> [u8]? {
  contents = try sealed.slice(0, sealed.size - checksum_size)
  if sealed.be32(contents.size) == checksum(contents) { contents } else { none }
}

test "sealed bytes read back" (contents: List<u8>) { expect unseal(seal(contents)) == contents[..] }

test "a flipped bit is noticed" (contents: List<u8>, position: u16) {
  var sealed = seal(contents)
  sealed[Int(position) / 8 % sealed.size] ^= u8(1) << (position % 8)
  expect unseal(sealed) is none
}
