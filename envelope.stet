// Wraps a save so that damage to it is noticed. A sealed save has these parts, and its numbers are
// little-endian:
//
//     8 bytes   the signature
//     8 bytes   the size of the whole save
//     4 bytes   the version of its body's format
//               the body
//     8 bytes   the CRC-64 of all the bytes before it
//
// Every version has to keep this layout, so that any build can tell an intact save in another
// version from a damaged one.

import crc

const signature: List<u8> = copy "\x00forget\n".bytes
const size_at = 8
const version_at = 16
const body_at = 20
const checksum_size = 8

pub data Contents { version: u32, body: [u8] }

pub fn seal(version: u32, body: [u8]) -> List<u8> {
  claim open(result) is some(contents) and contents.version == version and contents.body == body
  claim result.size == body.size + 28

  var sealed = copy signature
  sealed.put_le64(u64(body_at + body.size + checksum_size))
  sealed.put_le32(version)
  sealed.extend(body)
  sealed.put_le64(crc.crc64(0, sealed))
  sealed
}

// Returns what was sealed, or none if the bytes are damaged.
pub fn open(sealed: [u8]) -> Contents? {
  checksum_at = sealed.size - checksum_size
  if checksum_at < body_at or not sealed.starts_with(signature) { return none }

  // A checksum alone could match by chance in a save that was cut short or extended.
  if sealed.load_le64(size_at) != u64(sealed.size) { return none }
  if sealed.load_le64(checksum_at) != crc.crc64(0, sealed[..checksum_at]) { return none }
  Contents { version: sealed.load_le32(version_at), body: sealed[body_at..checksum_at] }
}

// No change to one byte of an intact save leaves it intact.
pub proof fn changed_byte_is_noticed(sealed: [u8], changed: [u8], at: Int, byte: u8) {
  require open(sealed) is not none, 0 <= at < sealed.size, byte != sealed[at]
  require changed == sealed.with_item_at(at, byte)
  claim open(changed) is none

  checksum_at = sealed.size - checksum_size
  if at < checksum_at { crc.crc64_shows_change(0, sealed[..checksum_at], at, byte) }
}

// No intact save begins with another, so one that's cut short or extended isn't intact.
pub proof fn changed_size_is_noticed(longer: [u8], size: Int) {
  require 0 <= size < longer.size
  claim open(longer) is none or open(longer[..size]) is none
}
