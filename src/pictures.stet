// Reads a picture's type and size from its bytes, since ranking can't rest on what an uploader
// says. It follows the file's structure to its end, so that a download which was cut short is
// refused, and so is a file that has a broken header or no pixels. It doesn't decode them.
must only panic explicitly

import crc
import cursor { Cursor }
import ./exif

pub table PictureType | media_type: Str {
  png                 | "image/png"
  jpeg                | "image/jpeg"
  gif                 | "image/gif"
  webp                | "image/webp"
}

// The most pixels that a JPEG or a GIF can have along a side.
pub type Side = Int where 1 <= it <= 65_535

// The size is as the picture stands, which for a JPEG may not be as it's stored.
pub data Picture { kind: PictureType, width: Side, height: Side }

type Damaged {}

const png_signature: [u8] = [0x89, 'P', 'N', 'G', '\r', '\n', 0x1a, '\n']

// Returns none unless `bytes` is a whole PNG, JPEG, GIF or WebP file.
pub fn inspect(bytes: [u8]) -> Picture? {
  {
    if bytes.strip_prefix(png_signature) is some(rest) { return read_png(rest) }
    if bytes.strip_prefix([0xff, 0xd8]) is some(rest) { return read_jpeg(rest) }
    if bytes.strip_prefix("GIF87a") is some(rest) { return read_gif(rest) }
    if bytes.strip_prefix("GIF89a") is some(rest) { return read_gif(rest) }
    if bytes.strip_prefix("RIFF") is some(rest) { return read_webp(rest) }
    none
  } catch _ {
    none
  }
}

fn check_that(holds: Bool) {
  if not holds { fail Damaged {} }
}

fn sized(kind: PictureType, width: Int, height: Int) -> Picture {
  Picture {
    kind,
    width: Side.of(width) else fail Damaged {},
    height: Side.of(height) else fail Damaged {},
  }
}

// ## PNG

const indexed_color = 3

table png_allows(color_type: u8, depth: u8) -> Bool {
  0           | 1 or 2 or 4 or 8 or 16 => true
  3           | 1 or 2 or 4 or 8       => true
  2 or 4 or 6 | 8 or 16                => true
  _           | _                      => false
}

fn read_png(bytes: [u8]) -> Picture {
  var input = cursor.new(bytes), has_pixels = false
  var header = cursor.new(png_chunk(edit input))
  check_that(header.bytes(4) == "IHDR".bytes)
  picture = sized(:png, header.be32(), header.be32())
  [depth, color_type, compression, filter, interlacing] = header.rest else fail Damaged {}
  check_that(
    png_allows(color_type, depth) and compression == 0 and filter == 0 and interlacing <= 1
  )
  var lacks_palette = color_type == indexed_color
  loop {
    chunk = png_chunk(edit input)
    check_that(not chunk.starts_with("IHDR"))
    if chunk.strip_prefix("PLTE") is some(colors) and is_png_palette(colors) {
      lacks_palette = false
    }

    if chunk.strip_prefix("IDAT") is some(pixels) {
      check_that(not lacks_palette)
      if not pixels.is_empty() { has_pixels = true }
    }

    if chunk.starts_with("IEND") { break }
  }

  check_that(has_pixels)
  picture
}

fn is_png_palette(colors: [u8]) -> Bool { colors.size % 3 == 0 and 1 <= colors.size / 3 <= 256 }

// Returns the chunk's name followed by its data, which is what its checksum covers.
fn png_chunk(edit input: Cursor) -> [u8] {
  size: Int = input.be32()
  chunk = input.bytes(4 + size)
  check_that(input.be32() == crc.crc32(0, chunk))
  chunk
}

// ## JPEG

const start_of_picture = 0xd8
const end_of_picture = 0xd9
const start_of_scan = 0xda

fn read_jpeg(bytes: [u8]) -> Picture {
  var input = cursor.new(bytes), picture: Picture? = none, has_pixels = false
  var first_exif: [u8]? = none
  loop {
    marker = jpeg_marker(edit input)
    if marker == end_of_picture { break }
    if has_no_segment(marker) { continue }
    check_that(marker != start_of_picture)
    size: Int = input.be16()
    check_that(size >= 2)
    var segment = cursor.new(input.bytes(size - 2))
    if starts_frame(marker) {
      check_that(picture is none)
      _ = segment.u8()  // bits in a sample
      (height, width) = (segment.be16(), segment.be16())
      picture = sized(:jpeg, width, height)
      check_components(edit segment, bytes_each: 3, bytes_after: 0)
    } else if marker == start_of_scan {
      check_that(picture is not none)
      check_components(edit segment, bytes_each: 2, bytes_after: 3)
      if not is_at_marker(input.rest) { has_pixels = true }
    } else if first_exif is none {
      first_exif = exif.block_in(marker, segment.rest)
    }
  }

  check_that(has_pixels)
  stored = picture else panic("a scan follows a frame")
  if first_exif is some(block) and exif.is_sideways(block) {
    return Picture { ..stored, width: stored.height, height: stored.width }
  }

  stored
}

// Checks the rest of a frame's or a scan's header, which begins with its number of components.
fn check_components(edit header: Cursor, bytes_each: u8, bytes_after: u8) {
  count: Int = header.u8()
  check_that(count > 0 and header.remaining() == count * bytes_each + bytes_after)
}

// Skips to the next marker, past a scan's pixels, in which each 0xff is followed by a zero.
// Decoders also skip any stray bytes and padding before a marker, so real files have them.
fn jpeg_marker(edit input: Cursor) -> u8 {
  var previous = input.u8()
  loop {
    byte = input.u8()
    if previous == 0xff and byte is not 0 | 0xff { return byte }
    previous = byte
  }
}

fn is_at_marker(rest: [u8]) -> Bool { rest.starts_with([0xff]) and not rest.starts_with([0xff, 0]) }
fn has_no_segment(marker: u8) -> Bool { marker is 0x01 | 0xd0..=0xd7 }
fn starts_frame(marker: u8) -> Bool { marker is 0xc0..=0xcf and marker is not 0xc4 | 0xc8 | 0xcc }

// ## GIF

fn read_gif(bytes: [u8]) -> Picture {
  var input = cursor.new(bytes), has_pixels = false
  picture = sized(:gif, input.le16(), input.le16())
  flags = input.u8()
  _ = input.bytes(2 + gif_palette_size(flags))
  loop {
    match input.u8() {
      ';' => break
      '!' => _ = input.u8()  // the kind of extension
      ',' => {
        // A frame may pass the canvas's edge, since decoders crop it.
        (left, top, width, height) = (input.le16(), input.le16(), input.le16(), input.le16())
        is_in_view = width > 0 and height > 0 and left < picture.width and top < picture.height
        frame_flags = input.u8()
        _ = input.bytes(gif_palette_size(frame_flags) + 1)
        if is_in_view and not input.rest.starts_with([0]) { has_pixels = true }
      }
      else => fail Damaged {}
    }

    skip_gif_blocks(edit input)
  }

  check_that(has_pixels)
  picture
}

fn gif_palette_size(flags: u8) -> Int {
  if (flags & 0x80) == 0 { 0 } else { 6 << Int(flags & 7) }
}

fn skip_gif_blocks(edit input: Cursor) {
  loop {
    size = input.u8()
    if size == 0 { return }
    _ = input.bytes(size)
  }
}

// ## WebP

data RiffChunk { name: [u8], data: [u8] }

fn read_webp(bytes: [u8]) -> Picture {
  var file = cursor.new(bytes)
  var input = cursor.new(riff_data(edit file))
  check_that(input.bytes(4) == "WEBP".bytes)
  first = riff_chunk(edit input)
  if webp_pixels(first) is some(picture) { return picture }

  // This chunk only describes the canvas, so the pixels have to follow it.
  check_that(first.name == "VP8X".bytes)
  var header = cursor.new(first.data), has_pixels = false
  _ = header.bytes(4)  // flags
  canvas = sized(:webp, Int(header.le24()) + 1, Int(header.le24()) + 1)
  while not input.is_at_end() {
    chunk = riff_chunk(edit input)
    check_that(chunk.name != "VP8X".bytes)
    if chunk.name == "ANMF".bytes {
      check_webp_frame(chunk.data, canvas)
      has_pixels = true
    } else if webp_pixels(chunk) is some(picture) {
      check_that(picture == canvas)
      has_pixels = true
    }
  }

  check_that(has_pixels)
  canvas
}

// A frame of an animation needs pixels, which needn't fill the canvas but have to be on it. Both
// the frame and its pixels give a size, and a decoder may go by either.
fn check_webp_frame(data: [u8], canvas: Picture) {
  var frame = cursor.new(data)
  (left, top) = (2 * Int(frame.le24()), 2 * Int(frame.le24()))
  (width, height) = (Int(frame.le24()) + 1, Int(frame.le24()) + 1)
  _ = frame.bytes(4)  // its duration and flags
  loop {
    pixels = webp_pixels(riff_chunk(edit frame)) else continue
    check_that(left + max(width, pixels.width) <= canvas.width)
    check_that(top + max(height, pixels.height) <= canvas.height)
    return
  }
}

// Returns none if it isn't the kind of chunk that holds pixels.
fn webp_pixels(chunk: RiffChunk) -> Picture? {
  var input = cursor.new(chunk.data)
  picture = if chunk.name == "VP8 ".bytes {
    is_key_frame = (input.le24() & 1) == 0
    check_that(is_key_frame and input.bytes(3) == [0x9d, 0x01, 0x2a])
    sized(:webp, input.le16() & 0x3fff, input.le16() & 0x3fff)
  } else if chunk.name == "VP8L".bytes {
    check_that(input.u8() == 0x2f)
    sides: Int = input.le32()
    version = sides >> 29
    check_that(version == 0)
    sized(:webp, (sides & 0x3fff) + 1, ((sides >> 14) & 0x3fff) + 1)
  } else {
    return none
  }

  check_that(not input.is_at_end())
  picture
}

fn riff_chunk(edit input: Cursor) -> RiffChunk {
  name = input.bytes(4)
  RiffChunk { name, data: riff_data(edit input) }
}

// Data of an odd size is padded with a byte, which some encoders leave off the last chunk.
fn riff_data(edit input: Cursor) -> [u8] {
  size = input.le32()
  data = input.bytes(size)
  if size % 2 == 1 and not input.is_at_end() { _ = input.u8() }
  data
}
