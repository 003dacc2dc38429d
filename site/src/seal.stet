// Links get mangled, so a text in one goes behind a stamp, which has its size and its checksum.
import codec
import crc

const stamp_size = 12

pub fn seal(body: Str) -> Text {
  claim is_sealed(result.bytes) and result.bytes[stamp_size..] == body.bytes

  stamp(u16(body.size), crc.crc32(0, body)) + body
}

pub fn unseal(text: [u8]) -> [u8]? {
  claim (result is not none) == is_sealed(text)
  claim if result is some(body) { body == text[stamp_size..] }

  if text.size < stamp_size { return none }
  body = text[stamp_size..]
  wanted = stamp(try u16.of(body.size), crc.crc32(0, body))
  if text[..stamp_size] == wanted.bytes { body } else { none }
}

fn stamp(size: u16, checksum: u32) -> Text {
  claim result.bytes == stamp_of(size, checksum)

  var bytes = List<u8>()
  bytes.put_be16(size)
  bytes.put_be32(checksum)
  codec.hex(bytes)
}

pub proof fn a_cut_breaks_the_seal(text: [u8], kept: Int) {
  require is_sealed(text) and 0 <= kept < text.size
  claim not is_sealed(text[..kept])
}

pub proof fn a_changed_byte_breaks_the_seal(text: [u8], at: Int, byte: u8) {
  require is_sealed(text) and 0 <= at < text.size and byte != text[at]

  spec changed = text.with_item_at(at, byte)
  claim not is_sealed(changed)

  spec body = text[stamp_size..]
  if at < stamp_size {
    prove changed[stamp_size..] == body
  } else {
    prove changed[..stamp_size] == text[..stamp_size]
    prove changed[stamp_size..] == body.with_item_at(at - stamp_size, byte)
    crc.crc32_shows_change(0, body, at - stamp_size, byte)
  }
}

// The rest of this file is the words that the claims use.

pub spec fn is_sealed(text: [u8]) -> Bool {
  if text.size < stamp_size { return false }
  body = text[stamp_size..]
  body.size <= 0xffff and text[..stamp_size] == stamp_of(body.size, crc.crc32_of(0, body))
}

spec fn stamp_of(size: Int, checksum: Int) -> [u8] {
  codec.hex_of(big_endian_bytes(size, 2) + big_endian_bytes(checksum, 4))
}
