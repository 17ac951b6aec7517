// Reads from a JPEG's EXIF data whether its picture is stored on its side.
must only panic explicitly

import cursor { ByteOrder }

const orientation_tag = 0x0112
const short_type = 3

// Returns none unless this segment of a JPEG is an EXIF block.
pub fn block_in(marker: u8, segment: [u8]) -> [u8]? {
  if marker == 0xe1 { segment.strip_prefix(['E', 'x', 'i', 'f', 0, 0]) } else { none }
}

// A picture whose orientation is missing or can't be read is taken to be upright.
pub fn is_sideways(block: [u8]) -> Bool {
  (orientation(block) catch cursor.Error(_) { none }) is some(5..=8)
}

// A block has TIFF's layout. Its first directory is the main picture's, and the next a thumbnail's.
fn orientation(block: [u8]) -> u16? {
  var header = cursor.new(block)
  mark = header.bytes(2)
  order: ByteOrder = if mark == "MM".bytes {
    :big
  } else if mark == "II".bytes {
    :little
  } else {
    return none
  }

  if header.u16(order) != 42 { return none }

  var directory = cursor.new(block)
  _ = directory.bytes(header.u32(order))
  for _ in 0..directory.u16(order) {
    var entry = cursor.new(directory.bytes(12))
    if entry.u16(order) != orientation_tag { continue }
    (value_type, count) = (entry.u16(order), entry.u32(order))
    return if value_type == short_type and count == 1 { entry.u16(order) } else { none }
  }

  none
}
