test "what was sealed comes back" (version: u32, body: List<u8>) {
  expect open(seal(version, body)) == Contents { version, body }
}

test "any change to any one byte is noticed" {
  sealed = seal(1, "body")
  for at in 0..sealed.size {
    for flipped in 1..=255 {
      var changed = copy sealed
      changed[at] ^= u8(flipped)
      expect open(changed) is none
    }
  }
}

test "a missing end or an extra one is noticed" (body: List<u8>, extra: u8) {
  sealed = seal(1, body)
  for size in 0..sealed.size { expect open(sealed[..size]) is none }
  expect open(sealed + [extra]) is none
}

fn with_checksum(take bytes: List<u8>) -> List<u8> {
  bytes.put_le64(crc.crc64(0, bytes))
  bytes
}

test "a matching checksum doesn't make up for a wrong size or signature" {
  sealed = seal(1, "body")
  var unsigned = copy sealed[..sealed.size - checksum_size]
  expect with_checksum(unsigned) == sealed
  expect open(with_checksum(unsigned[..unsigned.size - 1])) is none
  expect open(with_checksum(sealed)) is none
  unsigned[1] = 'F'
  expect open(with_checksum(unsigned)) is none
}
