// Reads a picture's type and size from its bytes, since ranking can't rest on what an uploader
// says. It follows the file's structure to its end, so that a download which was cut short is
// refused. It doesn't decode the pixels.
must only panic explicitly

import crc
import cursor { Cursor }

pub table PictureType | media_type: Str {
  png                 | "image/png"
  jpeg                | "image/jpeg"
  gif                 | "image/gif"
  webp                | "image/webp"
}

// The most pixels that a JPEG or a GIF can have along a side.
pub type Side = Int where 1 <= it <= 65_535

pub data Picture { kind: PictureType, width: Side, height: Side }

type Damaged {}

const png_signature: [u8] = [0x89, 'P', 'N', 'G', '\r', '\n', 0x1a, '\n']

// Returns none unless `bytes` is a whole PNG, JPEG, GIF or WebP file.
pub fn inspect(bytes: [u8]) -> Picture? {
  {
    if bytes.strip_prefix(png_signature) is some(rest) { return read_png(rest) }
    if bytes.strip_prefix([0xff, 0xd8]) is some(rest) { return read_jpeg(rest) }
    if bytes.strip_prefix("GIF87a") is some(rest) { return read_gif(rest) }
    if bytes.strip_prefix("GIF89a") is some(rest) { return read_gif(rest) }
    if bytes.strip_prefix("RIFF") is some(rest) { return read_webp(rest) }
    none
  } catch _ {
    none
  }
}

fn check_that(holds: Bool) {
  if not holds { fail Damaged {} }
}

fn sized(kind: PictureType, width: Int, height: Int) -> Picture {
  Picture {
    kind,
    width: Side.of(width) else fail Damaged {},
    height: Side.of(height) else fail Damaged {},
  }
}

// ## PNG

fn read_png(bytes: [u8]) -> Picture {
  var input = cursor.new(bytes), has_pixels = false
  var header = cursor.new(png_chunk(edit input))
  check_that(header.bytes(4) == "IHDR".bytes)
  picture = sized(:png, header.be32(), header.be32())
  loop {
    chunk = png_chunk(edit input)
    if chunk.starts_with("IDAT") { has_pixels = true }
    if chunk.starts_with("IEND") { break }
  }

  check_that(has_pixels)
  picture
}

// Returns the chunk's name followed by its data, which is what its checksum covers.
fn png_chunk(edit input: Cursor) -> [u8] {
  size: Int = input.be32()
  chunk = input.bytes(4 + size)
  check_that(input.be32() == crc.crc32(0, chunk))
  chunk
}

// ## JPEG

const start_of_scan = 0xda

fn read_jpeg(bytes: [u8]) -> Picture {
  var input = cursor.new(bytes), picture: Picture? = none
  loop {
    marker = jpeg_marker(edit input)
    size: Int = input.be16()
    check_that(size >= 2)
    var segment = cursor.new(input.bytes(size - 2))
    if marker == start_of_scan { break }
    if starts_frame(marker) {
      _ = segment.u8()  // bits in a sample
      (height, width) = (segment.be16(), segment.be16())
      picture = sized(:jpeg, width, height)
    }
  }

  // Compressed data escapes each 0xff, so this can only be the marker for the picture's end.
  check_that(input.rest.contains([0xff, 0xd9]))
  picture else fail Damaged {}
}

// Decoders skip any stray bytes and padding before a marker, so real files have them.
fn jpeg_marker(edit input: Cursor) -> u8 {
  var previous = input.u8()
  loop {
    byte = input.u8()
    if previous == 0xff and byte is not 0 | 0xff { return byte }
    previous = byte
  }
}

fn starts_frame(marker: u8) -> Bool { marker is 0xc0..=0xcf and marker is not 0xc4 | 0xc8 | 0xcc }

// ## GIF

fn read_gif(bytes: [u8]) -> Picture {
  var input = cursor.new(bytes), has_pixels = false
  picture = sized(:gif, input.le16(), input.le16())
  flags = input.u8()
  _ = input.bytes(2 + gif_palette_size(flags))
  loop {
    match input.u8() {
      ';' => break
      '!' => _ = input.u8()  // the kind of extension
      ',' => {
        _ = input.bytes(8)  // the frame's place and size
        frame_flags = input.u8()
        _ = input.bytes(gif_palette_size(frame_flags) + 1)
        has_pixels = true
      }
      else => fail Damaged {}
    }

    skip_gif_blocks(edit input)
  }

  check_that(has_pixels)
  picture
}

fn gif_palette_size(flags: u8) -> Int {
  if (flags & 0x80) == 0 { 0 } else { 6 << Int(flags & 7) }
}

fn skip_gif_blocks(edit input: Cursor) {
  loop {
    size = input.u8()
    if size == 0 { return }
    _ = input.bytes(size)
  }
}

// ## WebP

fn read_webp(bytes: [u8]) -> Picture {
  var file = cursor.new(bytes)
  var input = cursor.new(riff_data(edit file))
  check_that(input.bytes(4) == "WEBP".bytes)
  name = input.bytes(4)
  var chunk = cursor.new(riff_data(edit input))
  if name == "VP8 ".bytes {
    check_that(chunk.bytes(6).ends_with([0x9d, 0x01, 0x2a]))
    return sized(:webp, chunk.le16() & 0x3fff, chunk.le16() & 0x3fff)
  }

  if name == "VP8L".bytes {
    check_that(chunk.u8() == 0x2f)
    sides: Int = chunk.le32()
    return sized(:webp, (sides & 0x3fff) + 1, ((sides >> 14) & 0x3fff) + 1)
  }

  // This chunk only describes the canvas, so the pixels have to follow it.
  check_that(name == "VP8X".bytes and not input.is_at_end())
  _ = chunk.bytes(4)  // flags
  sized(:webp, Int(chunk.le24()) + 1, Int(chunk.le24()) + 1)
}

fn riff_data(edit input: Cursor) -> [u8] {
  size = input.le32()
  input.bytes(size)
}
