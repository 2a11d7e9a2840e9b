// A checksum on the end of a text, which shows if it has been damaged or cut short.
import crc

const seal_size = 8

pub fn sealed(text: Str) -> Text { text + crc.crc32(0, text).hex(seal_size) }

pub fn unsealed(text: Str) -> Text? {
  claim if result is some(inside) { sealed(inside) == text }

  if text.size < seal_size { return none }
  inside = text.first_bytes(text.size - seal_size)
  if sealed(inside) == text { inside } else { none }
}
