// Builds the tests' pictures. For each format, `…_file` makes a whole file, and the others make
// what goes in one. This shares nothing with the code that reads them, and has no tests of its own.
import crc
import cursor { ByteOrder }

// Another program's encoders wrote these. The GIF has two frames, and the second has its own
// palette.
pub const real_png: [u8] = embed "samples/6x9.png"
pub const real_jpeg: [u8] = embed "samples/6x9.jpg"
pub const real_gif: [u8] = embed "samples/6x9.gif"

// Returns a small GIF of this size. Those with different names are different files.
pub fn art(name: Str, width: u16 = 400, height: u16 = 600) -> List<u8> {
  comment = concat(["!", [0xfe, u8(name.size)], name, [0]])
  gif_file(width, height, comment + Frame { left: 0, top: 0, width, height }.in_gif([1, 0x2c]))
}

pub const file_a = art("a", 60, 90)
pub const file_b = art("b", 60, 90)

// Where a GIF or an animated WebP draws on its canvas.
pub data Frame { left: Int, top: Int, width: Int, height: Int }

// This one fills a canvas of 6 by 9, which is the size of most of these pictures.
pub const whole_frame = Frame { left: 0, top: 0, width: 6, height: 9 }

// ## PNG

// `form` is the header's depth, color type, compression, filter and interlacing.
pub fn png_file(
  width: u32,
  height: u32,
  form: [u8] = [8, 0, 0, 0, 0],
  chunks: [u8] = png_part("IDAT", [1]),
) -> List<u8> {
  header = png_part("IHDR", concat([width.be_bytes(), height.be_bytes(), form]))
  concat([[0x89], "PNG\r\n", [0x1a], "\n", header, chunks, png_part("IEND", [])])
}

pub fn png_part(name: Str, data: [u8]) -> List<u8> {
  chunk = concat([name, data])
  concat([u32(data.size).be_bytes(), chunk, crc.crc32(0, chunk).be_bytes()])
}

// ## JPEG

// `metadata` is any segments that come before the frame.
pub fn jpeg_file(width: u16, height: u16, metadata: [u8] = []) -> List<u8> {
  frame = segment(0xc0, concat([[8], height.be_bytes(), width.be_bytes(), [1, 1, 0x11, 0]]))
  scan = segment(0xda, [1, 1, 0, 0, 63, 0])
  concat([[0xff, 0xd8], metadata, frame, scan, [0x7f, 0xff, 0xd9]])
}

pub fn segment(marker: u8, data: [u8]) -> List<u8> {
  concat([[0xff, marker], u16(data.size + 2).be_bytes(), data])
}

// An entry in an EXIF directory, with one 16-bit value.
pub data Tag { id: u16, value: u16 }

pub fn tag_for_orientation(value: u16) -> Tag { Tag { id: 0x0112, value } }

fn short(number: u16, order: ByteOrder) -> [u8; 2] {
  if order is :big { number.be_bytes() } else { number.le_bytes() }
}

fn long(number: Int, order: ByteOrder) -> [u8; 4] {
  if order is :big { u32(number).be_bytes() } else { u32(number).le_bytes() }
}

fn directory(tags: [Tag], next_at: Int, order: ByteOrder) -> List<u8> {
  entries = tags.flat_map(tag => {
    concat([short(tag.id, order), short(3, order), long(1, order), short(tag.value, order), [0, 0]])
  })

  concat([short(u16(tags.size), order), entries, long(next_at, order)])
}

// The main picture's directory comes after `gap` unused bytes, and the thumbnail's follows it.
pub fn exif_block(order: ByteOrder, tags: [Tag], thumbnail: [Tag] = [], gap: u8 = 0) -> List<u8> {
  main_at = 8 + Int(gap)
  concat([
    "Exif",
    [0, 0],
    if order is :big { "MM" } else { "II" },
    short(42, order),
    long(main_at, order),
    List.filled(gap, u8(0)),
    directory(tags, main_at + 6 + 12 * tags.size, order),
    directory(thumbnail, 0, order),
  ])
}

// ## GIF

pub fn gif_file(width: u16, height: u16, frames: [u8]) -> List<u8> {
  concat([gif_header(width, height), frames, ";"])
}

fn gif_header(width: u16, height: u16) -> List<u8> {
  concat(["GIF89a", width.le_bytes(), height.le_bytes(), [0, 0, 0]])
}

pub fn Frame.in_gif(self, blocks: [u8]) -> List<u8> {
  place = [@left, @top, @width, @height].flat_map(it => concat([u16(it).le_bytes()]))
  concat([",", place, [0, 2], blocks, [0]])
}

// ## WebP

// The file says that its chunks take `size` bytes, which by default is true.
pub fn webp_file(chunks: [u8], size: Int? = none) -> List<u8> {
  concat(["RIFF", u32(4 + (size else chunks.size)).le_bytes(), "WEBP", chunks])
}

pub fn webp_part(name: Str, data: [u8]) -> List<u8> {
  concat([name, u32(data.size).le_bytes(), data, List.filled(data.size % 2, u8(0))])
}

fn three_bytes_each(numbers: [Int]) -> List<u8> {
  numbers.flat_map(it => copy u32(it).le_bytes()[..3])
}

pub fn webp_canvas(width: Int, height: Int, is_animated: Bool = false) -> List<u8> {
  flags: [u8] = [if is_animated { 2 } else { 0 }, 0, 0, 0]
  webp_part("VP8X", concat([flags, three_bytes_each([width - 1, height - 1])]))
}

pub fn lossless_part(width: Int, height: Int, alpha_and_version: Int = 0) -> List<u8> {
  header = u32((width - 1) | ((height - 1) << 14) | (alpha_and_version << 28))
  webp_part("VP8L", concat([[0x2f], header.le_bytes(), [1]]))
}

pub fn Frame.in_webp(self, pixels: [u8]) -> List<u8> {
  fields = three_bytes_each([@left / 2, @top / 2, @width - 1, @height - 1, 100])
  webp_part("ANMF", concat([fields, [0], pixels]))
}

// ## Files of 6 by 9 whose lengths and checksums are right, but whose parts may not be

// A note holds what looks like a file's end. A second header has a larger size than the first.
pub type Part = pixels | empty_pixels | note | second_header | end

pub fn png_of(parts: [Part]) -> List<u8> {
  real_png[..33] + parts.flat_map(part => match part {
    :pixels => png_part("IDAT", [1])
    :empty_pixels => png_part("IDAT", [])
    :note => png_part("noTe", png_part("IEND", []))
    :second_header => png_part("IHDR", [0, 0, 1, 6, 0, 0, 1, 9, 8, 0, 0, 0, 0])
    :end => png_part("IEND", [])
  })
}

// The pixels have an escaped 0xff, and a restart marker.
pub fn jpeg_of(parts: [Part]) -> List<u8> {
  scan: [u8] = [0xff, 0xda, 0, 8, 1, 1, 0, 0, 63, 0]
  start: [u8] = [0xff, 0xd8, 0xff, 0xc2, 0, 11, 8, 0, 9, 0, 6, 1, 1, 0x11, 0]
  start + parts.flat_map(part => match part {
    :pixels => concat([scan, [0xff, 0, 0xff, 0xd0, 0x7f]])
    :empty_pixels => concat([scan])
    :note => concat([[0xff, 0xfe, 0, 4, 0xff, 0xd9]])
    :second_header => concat([[0xff, 0xc2, 0, 11, 8, 1, 9, 1, 6, 1, 1, 0x11, 0]])
    :end => concat([[0xff, 0xd9]])
  })
}

pub fn gif_of(parts: [Part]) -> List<u8> {
  gif_header(6, 9) + parts.flat_map(part => match part {
    :pixels => whole_frame.in_gif([1, 0x2c])
    :empty_pixels => whole_frame.in_gif([])
    :note => concat(["!", [0xfe, 1], ";", [0]])
    :second_header => gif_header(262, 265)
    :end => concat([";"])
  })
}

// A WebP ends where its first bytes say, so one with no end says that there's more to come.
pub fn webp_of(parts: [Part], is_animated: Bool) -> List<u8> {
  (pixels, empty) = (lossless_part(6, 9), webp_part("VP8L", [0x2f, 5, 0, 2, 0]))
  var chunks = webp_canvas(6, 9, is_animated), size: Int? = none
  for part in parts {
    match part {
      :pixels => chunks += if is_animated { whole_frame.in_webp(pixels) } else { pixels }
      :empty_pixels => chunks += if is_animated { whole_frame.in_webp(empty) } else { empty }
      :note => chunks += webp_part("EXIF", "odd")
      :second_header => chunks += webp_canvas(60, 90, is_animated)
      :end => size = size else chunks.size
    }
  }

  webp_file(chunks, size else (chunks.size + 2))
}
