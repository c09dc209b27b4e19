// Puts a checksum on the state file, so that damage is noticed even if what's left can be read.
import crc

// A file is this, the CRC-32 of its contents, and then the contents.
const header: [u8] = "dispatch"

// How every file began before they had checksums. It takes more than one damaged byte to turn the
// header into this.
const old_header: [u8] = [0x83, 0x23, 0x09]

pub fn wrap(contents: [u8]) -> List<u8> {
  concat([header, crc.crc32(0, contents).be_bytes(), contents])
}

// Returns a file's contents, or none if it's damaged. An old file is taken on trust.
pub fn unwrap(file: [u8]) -> [u8]? {
  if file.starts_with(old_header) { return file }

  rest = try file.strip_prefix(header)
  stated = try rest.be32(0)
  if stated == crc.crc32(0, rest[4..]) { rest[4..] } else { none }
}

// What's saved can be read back.
pub proof fn reads_back(contents: [u8]) { claim unwrap(wrap(contents)) == contents }

// Damage to any one byte is noticed, wherever it is.
pub proof fn shows_damage(contents: [u8], file: [u8], offset: Size, byte: u8) {
  require offset < file.size and byte != wrap(contents).get(offset)
  require file.size == wrap(contents).size and file == wrap(contents).with_item_at(offset, byte)
  claim unwrap(file) is none

  if offset >= 12 { crc.crc32_shows_change(0, contents, offset - 12, byte) }
}
