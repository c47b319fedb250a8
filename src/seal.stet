// A sealed file is its contents followed by their CRC-64, so that damage can't pass for data.
import crc

pub fn close(take contents: List<u8>) -> List<u8> {
  claim open(result) is some(opened) and opened == old contents

  checksum = crc.crc64(seed, contents)
  contents.put_le64(checksum)
  contents
}

// Returns the contents, or none if the seal is broken.
pub fn open(sealed: [u8]) -> [u8]? {
  checksum = try sealed.le64(sealed.size - 8)
  contents = sealed[..sealed.size - 8]
  if crc.crc64(seed, contents) == checksum { contents } else { none }
}

// This isn't 0, or eight zeros would be a sealed file.
const seed: u64 = 1

test "a seal opens until any bit of it changes" (contents: List<u8>, at: u16, bit: u8) {
  var sealed = close(contents)
  expect open(sealed) == contents[..]

  sealed[Int(at) % sealed.size] ^= 1 << (bit % 8)
  expect open(sealed) is none
}

expect open([]) is none
expect open([0; 8]) is none
