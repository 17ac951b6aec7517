import codec
import cursor { ByteOrder }
import server/scenarios
import ./photos { exif_block, orientation_tag, segment, Tag }
import ./scenes {
  failure_of, new_book, new_cover, new_library, new_supplier, send_cover, shown, with_server,
}

// Another program's encoders wrote these. The GIF has two frames, and the second has its own
// palette.
const real_png: [u8] = embed "samples/6x9.png"
const real_jpeg: [u8] = embed "samples/6x9.jpg"
const real_gif: [u8] = embed "samples/6x9.gif"

fn webp_of(name: Str, data: [u8], rest: [u8] = []) -> List<u8> {
  body = concat(["WEBP", name, u32(data.size).le_bytes(), data, rest])
  concat(["RIFF", u32(body.size).le_bytes(), body])
}

// A file of each form, 6 pixels wide and 9 high.
fn samples() -> List<(PictureType, List<u8>)> {
  lossy = webp_of("VP8 ", [0x30, 1, 0, 0x9d, 0x01, 0x2a, 6, 0, 9, 0, 0, 0])
  [
    (:png, copy real_png),
    (:jpeg, copy real_jpeg),
    (:gif, copy real_gif),
    (:webp, lossy),
    (:webp, webp_of("VP8L", [0x2f, 5, 0, 2, 0, 0])),
    (:webp, webp_of("VP8X", [0, 0, 0, 0, 5, 0, 0, 8, 0, 0], rest: lossy[12..])),
  ]
}

test "each kind of picture gives its type and size, even with bytes after its end" {
  for (kind, bytes) in samples() {
    expect inspect(bytes) == Picture { kind, width: 6, height: 9 }
    expect inspect(concat([bytes, "\n"])) == inspect(bytes)
  }
}

test "a picture that's cut short anywhere is refused" {
  for (_, bytes) in samples() {
    for size in 0..bytes.size { expect inspect(bytes[..size]) is none }
  }
}

test "a PNG with any damaged byte is refused" {
  for at in 0..real_png.size {
    var bytes = copy real_png
    bytes[at] ^= 1
    expect inspect(bytes) is none
  }
}

test "a JPEG's thumbnail is taken for neither its size nor its end" {
  thumbnail: [u8] = [0xff, 0xd8, 0xff, 0xc0, 0, 7, 8, 0, 1, 0, 1, 0xff, 0xd9]
  size = u16(thumbnail.size + 2).be_bytes()
  bytes = concat([real_jpeg[..2], [0xff, 0xff, 0xe1], size, thumbnail, real_jpeg[2..]])
  expect inspect(bytes) == inspect(real_jpeg)
  expect inspect(bytes[..bytes.size - 2]) is none
}

test "other files, and pictures with no pixels, are refused" {
  expect inspect("<svg xmlns='http://www.w3.org/2000/svg'/>") is none
  expect inspect(concat(["GIF89a", [6, 0, 9, 0, 0, 0, 0], ";"])) is none
  expect inspect(concat([real_gif[..6], [0, 0], real_gif[8..]])) is none
  expect inspect(webp_of("VP8X", [0, 0, 0, 0, 5, 0, 0, 8, 0, 0])) is none
  expect inspect(webp_of("VP8 ", [0x30, 1, 0, 0x9d, 0x01, 0x2a, 6, 0, 9, 0])) is none
  expect inspect(concat([real_png[..8], png_part("IHDR", real_png[16..24]), real_png[33..]]))
    is none
}

test "damage never causes a panic" (edits: List<(u16, u8)>) {
  for (_, sample) in samples() {
    var bytes = copy sample
    for (at, byte) in edits { bytes[Int(at) % sample.size] = byte }
    _ = inspect(bytes)
  }
}

// ## Files whose lengths and checksums are right, but whose parts may not be

// A note holds what looks like a file's end. A second header has a larger size than the first.
type Part = pixels | empty_pixels | note | second_header | end

fn png_part(name: Str, data: [u8]) -> List<u8> {
  chunk = concat([name, data])
  concat([u32(data.size).be_bytes(), chunk, crc.crc32(0, chunk).be_bytes()])
}

fn png_of(parts: [Part]) -> List<u8> {
  real_png[..33] + parts.flat_map(part => match part {
    :pixels => png_part("IDAT", [1])
    :empty_pixels => png_part("IDAT", [])
    :note => png_part("noTe", png_part("IEND", []))
    :second_header => png_part("IHDR", [0, 0, 1, 6, 0, 0, 1, 9, 8, 0, 0, 0, 0])
    :end => png_part("IEND", [])
  })
}

// The pixels have an escaped 0xff, and a restart marker.
fn jpeg_of(parts: [Part]) -> List<u8> {
  scan: [u8] = [0xff, 0xda, 0, 8, 1, 1, 0, 0, 63, 0]
  start: [u8] = [0xff, 0xd8, 0xff, 0xc2, 0, 11, 8, 0, 9, 0, 6, 1, 1, 0x11, 0]
  start + parts.flat_map(part => match part {
    :pixels => concat([scan, [0xff, 0, 0xff, 0xd0, 0x7f]])
    :empty_pixels => concat([scan])
    :note => concat([[0xff, 0xfe, 0, 4, 0xff, 0xd9]])
    :second_header => concat([[0xff, 0xc2, 0, 11, 8, 1, 9, 1, 6, 1, 1, 0x11, 0]])
    :end => concat([[0xff, 0xd9]])
  })
}

fn gif_of(parts: [Part]) -> List<u8> {
  frame = concat([",", [0, 0, 0, 0, 6, 0, 9, 0, 0, 2]])
  concat(["GIF89a", [6, 0, 9, 0, 0, 0, 0]]) + parts.flat_map(part => match part {
    :pixels => concat([frame, [1, 0x2c, 0]])
    :empty_pixels => concat([frame, [0]])
    :note => concat(["!", [0xfe, 1], ";", [0]])
    :second_header => concat(["GIF89a", [6, 1, 9, 1, 0, 0, 0]])
    :end => concat([";"])
  })
}

fn webp_part(name: Str, data: [u8]) -> List<u8> {
  concat([name, u32(data.size).le_bytes(), data, List.filled(data.size % 2, u8(0))])
}

// A WebP ends where its first bytes say, so one with no end says that there's more to come.
fn webp_with(parts: [Part], is_animated: Bool) -> List<u8> {
  header: [u8] = [0x2f, 5, 0, 2, 0]
  var body = concat(["WEBP", webp_canvas(6, 9, is_animated)]), size: Int? = none
  for part in parts {
    match part {
      :pixels => body += webp_pixels_part(concat([header, [1]]), is_animated)
      :empty_pixels => body += webp_pixels_part(header, is_animated)
      :note => body += webp_part("EXIF", "odd")
      :second_header => body += webp_canvas(60, 90, is_animated)
      :end => size = size else body.size
    }
  }

  concat(["RIFF", u32(size else body.size + 2).le_bytes(), body])
}

fn webp_canvas(width: u8, height: u8, is_animated: Bool) -> List<u8> {
  webp_part("VP8X", [if is_animated { 2 } else { 0 }, 0, 0, 0, width - 1, 0, 0, height - 1, 0, 0])
}

fn webp_pixels_part(data: [u8], is_animated: Bool) -> List<u8> {
  place: [u8] = [0, 0, 0, 0, 0, 0, 5, 0, 0, 8, 0, 0, 0, 0, 0, 0]
  pixels = webp_part("VP8L", data)
  if is_animated { webp_part("ANMF", concat([place, pixels])) } else { pixels }
}

test "a file is whole exactly if it has one header, some pixels and an end" {
  parts = List.filled_by(each(0..=4), _ => each(Part.all))
  (kind, bytes) = each<(PictureType, List<u8>)>(
    (:png, png_of(parts)),
    (:jpeg, jpeg_of(parts)),
    (:gif, gif_of(parts)),
    (:webp, webp_with(parts, is_animated: false)),
    (:webp, webp_with(parts, is_animated: true)),
  )

  // The other formats may have an empty part beside one that has pixels.
  read = parts[..parts.find(:end) else 0]
  is_whole = read.has(:pixels)
    and not read.has(:second_header)
    and not (kind is :webp and read.has(:empty_pixels))
  expect inspect(bytes) == if is_whole { Picture { kind, width: 6, height: 9 } } else { none }
}

test "a still WebP's canvas has to be the size of its pixels" {
  (width, height) = (each<u8>(5, 6, 255), each<u8>(8, 9, 255))
  pixels = webp_part("VP8L", [0x2f, 5, 0, 2, 0, 1])
  body = concat(["WEBP", webp_canvas(width, height, is_animated: false), pixels])
  expect (inspect(webp_part("RIFF", body)) is not none) == (width == 6 and height == 9)
}

test "a picture that's cut short and then sent again from its start is refused" {
  for sample in [real_png, real_jpeg] {
    expect inspect(concat([sample[..sample.size - 5], sample])) is none
  }
}

// These are the pictures of one pixel that browsers are commonly probed with.
test "real WebP files are accepted, whether lossy, lossless, transparent or animated" {
  encoded = each(
    "UklGRiIAAABXRUJQVlA4IBYAAAAwAQCdASoBAAEADsD+JaQAA3AAAAAA",
    "UklGRhoAAABXRUJQVlA4TA0AAAAvAAAAEAcQERGIiP4HAA==",
    "UklGRkoAAABXRUJQVlA4WAoAAAAQAAAAAAAAAAAAQUxQSAwAAAARBxAR/Q9ERP8DAABWUDggGAAAABQBAJ0BKgEAAQAAAP4AAA3AAP7mtQAAAA==",
    "UklGRlIAAABXRUJQVlA4WAoAAAASAAAAAAAAAAAAQU5JTQYAAAD/////AABBTk1GJgAAAAAAAAAAAAAAAAAAAGQAAABWUDhMDQAAAC8AAAAQBxAREYiI/gcA",
  )

  bytes = codec.from_base64(encoded) else panic("it's base64")
  expect inspect(bytes) == Picture { kind: :webp, width: 1, height: 1 }
}

// ## Headers whose values are wrong

fn from_hex(spaced: Str) -> List<u8> {
  codec.from_hex(spaced.replace(" ", "")) else panic("it's hex")
}

// `form` is the header's depth, color type, compression, filter and interlacing.
fn png_with(width: u32, height: u32, form: [u8], chunks: [u8] = png_part("IDAT", [1])) -> List<u8> {
  header = png_part("IHDR", concat([width.be_bytes(), height.be_bytes(), form]))
  concat([png_signature, header, chunks, png_part("IEND", [])])
}

// An animation of 2000 by 3000, whose only frame is one pixel. `left` is half of its place.
fn far_pixel(left: Str) -> List<u8> {
  from_hex(
    "52494646 52000000 57454250 56503858 0a000000 02000000 cf0700 b70b00 414e494d 06000000"
      + "000000000000 414e4d46 26000000 {left} 000000 000000 000000 640000 00"
      + "5650384c 0d000000 2f00000010071011118888fe07 00"
  )
}

test "a file with a broken header doesn't take a real cover's place" with scenarios {
  broken = each(
    from_hex("474946383961 d007b80b 800000 000000ffffff 2c 00000000 00000000 00 02 024401 00 3b"),
    from_hex("ffd8 ffc0 0007 08 0bb8 07d0 ffda 0002 01 ffd9"),
    from_hex("52494646 18000000 57454250 56503820 0b000000 010000 9d012a d007 b80b 00 00"),
    from_hex("52494646 12000000 57454250 5650384c 06000000 2f cfc7ede2 00"),
    far_pixel("e80300"),
    png_with(2000, 3000, [8, 99, 0, 0, 0]),
    png_with(2000, 3000, [8, 3, 0, 0, 0]),
  )

  with_server(() => {
    (_, acme) = (new_library("york"), new_supplier("acme"))
    for id in ["emma", "dune"] { new_book(id) }
    real = png_with(600, 900, [8, 2, 0, 0, 0])
    new_cover(acme, "emma", real)
    refused = send_cover(acme, "emma", broken)
    expect shown("york", "emma") == real and failure_of(refused) == (415, "not_a_picture")

    new_cover(acme, "dune", far_pixel("e70300"))
    chunks = png_part("PLTE", [0, 0, 0]) + png_part("IDAT", [1])
    new_cover(acme, "dune", png_with(2000, 3000, [8, 3, 0, 0, 0], chunks))
  })
}

fn is_accepted(bytes: [u8]) -> Bool { inspect(bytes) is not none }

// Every color type and depth that the PNG standard allows, from its table 11.1.
const png_forms: List<(u8, u8)> = [
  (0, 1),
  (0, 2),
  (0, 4),
  (0, 8),
  (0, 16),
  (2, 8),
  (2, 16),
  (3, 1),
  (3, 2),
  (3, 4),
  (3, 8),
  (4, 8),
  (4, 16),
  (6, 8),
  (6, 16),
]

test "a PNG is accepted exactly if the format allows each value in its header" {
  chunks = png_part("PLTE", [0, 0, 0]) + png_part("IDAT", [1])
  for number in 0..256 {
    value = u8(number)
    for depth in 0..256 {
      expect is_accepted(png_with(6, 9, [u8(depth), value, 0, 0, 0], chunks))
        == png_forms.has((value, u8(depth)))
    }

    expect is_accepted(png_with(6, 9, [8, 2, value, 0, 0])) == (value == 0)
    expect is_accepted(png_with(6, 9, [8, 2, 0, value, 0])) == (value == 0)
    expect is_accepted(png_with(6, 9, [8, 2, 0, 0, value])) == (value <= 1)
  }
}

test "only a PNG of color type 3 needs a palette, of 1 to 256 colors, before any of its pixels" {
  (color_type, size) = (each<u8>(0, 2, 3, 4, 6), each(0, 1, 3, 4, 768, 771))
  is_palette = List.filled_by(each(1..=3), _ => each(true, false))
  chunks = is_palette.flat_map(it => {
    if it { png_part("PLTE", List.filled(size, u8(0))) } else { png_part("IDAT", [1]) }
  })

  expect is_accepted(png_with(6, 9, [8, color_type, 0, 0, 0], chunks))
    == (is_palette.has(false) and (color_type != 3 or (is_palette[0] and size is 3 | 768)))
}

test "each JPEG frame and scan header needs components, and exactly the length that they take" {
  (good_frame, good_scan) =
    (segment(0xc2, [8, 0, 9, 0, 6, 1, 1, 0x11, 0]), segment(0xda, [1, 1, 0, 0, 63, 0]))
  (start, pixels, end) = (concat([[0xff, 0xd8]]), concat([[0x7f]]), concat([[0xff, 0xd9]]))
  (count, size) = (each<u8>(0, 1, 2, 3, 4), each(0..=20))
  components = List.filled(20, u8(1))

  for marker in [0xc0, 0xc1, 0xc2, 0xc9] {
    frame = segment(u8(marker), concat([[8, 0, 9, 0, 6, count], components])[..size])
    expect is_accepted(concat([start, frame, good_scan, pixels, end]))
      == (count > 0 and size == 6 + 3 * count)
  }

  scan = segment(0xda, concat([[count], components])[..size])
  for (first, second) in [(scan, good_scan), (good_scan, scan)] {
    expect is_accepted(concat([start, good_frame, first, pixels, second, pixels, end]))
      == (count > 0 and size == 4 + 2 * count)
  }
}

// A frame on a canvas of 6 by 9.
data Frame { left: Int, top: Int, width: Int, height: Int }

fn Frame.pixels(self) -> List<(Int, Int)> {
  List.filled_by(@width * @height, i => (@left + i % @width, @top + i / @width))
}

fn is_on_canvas(pixel: (Int, Int)) -> Bool { pixel.0 < 6 and pixel.1 < 9 }

fn Frame.in_gif(self, blocks: [u8]) -> List<u8> {
  place = [@left, @top, @width, @height].flat_map(it => concat([u16(it).le_bytes()]))
  concat([",", place, [0, 2], blocks, [0]])
}

test "a GIF is accepted exactly if one of its frames has a pixel on the canvas" {
  frame = Frame {
    left: each(0, 5, 6, 65_535),
    top: each(0, 8, 9, 256),
    width: each(0, 1, 7),
    height: each(0, 1, 256),
  }

  (start, whole) = (gif_of([]), Frame { left: 0, top: 0, width: 6, height: 9 })
  (tried, good, empty) = (frame.in_gif([1, 0x2c]), whole.in_gif([1, 0x2c]), whole.in_gif([]))
  for frames in [tried, tried + empty, empty + tried] {
    expect is_accepted(concat([start, frames, ";"])) == frame.pixels().any(it => is_on_canvas(it))
  }

  for frames in [tried + good, good + tried] { expect is_accepted(concat([start, frames, ";"])) }
}

fn lossless_part(width: Int, height: Int, alpha_and_version: Int = 0) -> List<u8> {
  header = u32((width - 1) | ((height - 1) << 14) | (alpha_and_version << 28))
  webp_part("VP8L", concat([[0x2f], header.le_bytes(), [1]]))
}

fn Frame.in_webp(self, pixels: [u8]) -> List<u8> {
  fields = [@left / 2, @top / 2, @width - 1, @height - 1, 100]
  webp_part("ANMF", concat([fields.flat_map(it => copy u32(it).le_bytes()[..3]), [0], pixels]))
}

fn webp_file(chunks: [u8]) -> List<u8> { webp_part("RIFF", concat(["WEBP", chunks])) }

test "a WebP's pixels have to be a key frame or of lossless version 0, wherever they are" {
  // The lowest bit of a lossy frame's first byte says that it needs an earlier frame.
  bits = each(0..16)
  (pixels, is_valid) = each(
    (
      webp_part("VP8 ", [0x10 | u8(bits & 7), 1, 0, 0x9d, 0x01, 0x2a, 6, 0, 9, 0, 0]),
      bits % 2 == 0,
    ),
    (lossless_part(6, 9, bits), bits < 2),
  )

  whole = Frame { left: 0, top: 0, width: 6, height: 9 }
  animation = webp_canvas(6, 9, is_animated: true) + whole.in_webp(lossless_part(6, 9))
  for chunks in [
    pixels,
    webp_canvas(6, 9, is_animated: false) + pixels,
    animation + whole.in_webp(pixels),
  ] {
    expect is_accepted(webp_file(chunks)) == is_valid
  }
}

test "a WebP's frames have to be on the canvas, by their own sizes and by those of their pixels" {
  frame = Frame {
    left: each(0, 4, 6, 1 << 17),
    top: each(0, 8, 10),
    width: each(1, 2, 3, 6, 7),
    height: each(1, 2, 9, 10),
  }

  dot = Frame { ..frame, width: 1, height: 1 }
  good = Frame { ..dot, left: 0, top: 0 }.in_webp(lossless_part(1, 1))
  canvas = webp_canvas(6, 9, is_animated: true)
  for (said, drawn) in [(frame, frame), (frame, dot), (dot, frame)] {
    tried = said.in_webp(lossless_part(drawn.width, drawn.height))
    for frames in [tried, tried + good, good + tried] {
      expect is_accepted(webp_file(canvas + frames)) == frame.pixels().all(it => is_on_canvas(it))
    }
  }
}

// ## Photos that are turned

const as_stored = Picture { kind: :jpeg, width: 6, height: 9 }
const on_its_side = Picture { kind: :jpeg, width: 9, height: 6 }
const turned_block = exif_block(:little, [orientation_tag(6)])

fn with_exif(block: [u8]) -> List<u8> {
  concat([real_jpeg[..2], segment(0xe1, block), real_jpeg[2..]])
}

test "only the main picture's orientation counts, wherever it is among other tags" (
  order: ByteOrder,
  around: [Tag; 4],
  thumbnail: u8,
  gap: u8,
) {
  var tags = around.filter(tag => tag.id != 0x0112)
  orientation = each<u16?>(none, u16(each(0..=9)), 0x0106, 0x0600)
  if orientation is some(value) { tags.insert(each(0..=tags.size), orientation_tag(value)) }
  block = exif_block(order, tags, [orientation_tag(thumbnail % 10)], gap)
  expect inspect(with_exif(block))
    == if orientation is some(5 | 6 | 7 | 8) { on_its_side } else { as_stored }
}

// XMP has the same marker as EXIF, and the comment holds what looks like a block.
type Metadata = turned | upright | unreadable | xmp | comment

test "only the first EXIF block counts, whether it comes before the frame or after" {
  blocks = List.filled_by(each(0..=3), _ => each(Metadata.all))
  segments = blocks.map(block => match block {
    :turned => segment(0xe1, turned_block)
    :upright => segment(0xe1, exif_block(:big, [orientation_tag(1)]))
    :unreadable => segment(0xe1, turned_block[..9])
    :xmp => segment(0xe1, `http://ns.adobe.com/xap/1.0/ <x tiff:Orientation="6"/>`)
    :comment => segment(0xfe, segment(0xe1, turned_block))
  })

  (plain, early) = (jpeg_of([:pixels, :end]), each(0..=blocks.size))
  (before, after) = (segments[..early].flat_map(it => it), segments[early..].flat_map(it => it))
  first = blocks.first_where(block => block is :turned | :upright | :unreadable)
  expect inspect(concat([plain[..2], before, plain[2..15], after, plain[15..]]))
    == if first is some(:turned) { on_its_side } else { as_stored }
}

test "an orientation isn't read past the end of its block, or with the wrong header or type" {
  // Its entry takes bytes 16 to 27. Bytes 14 and 15 count the entries, and 26 and 27 are unused.
  for size in 0..=turned_block.size {
    expect inspect(with_exif(turned_block[..size]))
      == if size >= 28 { on_its_side } else { as_stored }
  }

  for at in 0..26 {
    var block = copy turned_block
    block[at] ^= 0x80
    expect inspect(with_exif(block)) == if at is 14 | 15 { on_its_side } else { as_stored }
  }
}

test "a photo is never refused for its EXIF data" (order: ByteOrder, edits: List<(u8, u8)>) {
  var block = exif_block(order, [Tag { id: 0x0100, value: 6 }, orientation_tag(6)])
  for (at, byte) in edits { block[Int(at) % block.size] = byte }
  expect [some(as_stored), some(on_its_side)].has(inspect(with_exif(block)))
}

test "other formats keep their sizes, whatever their EXIF data says" {
  data = turned_block[each(0, 6)..]
  png = concat([real_png[..33], png_part("eXIf", data), real_png[33..]])
  expect inspect(png) == Picture { kind: :png, width: 6, height: 9 }

  pixels = webp_part("VP8L", [0x2f, 5, 0, 2, 0, 1])
  body = concat(["WEBP", webp_canvas(6, 9, is_animated: false), pixels, webp_part("EXIF", data)])
  expect inspect(webp_part("RIFF", body)) == Picture { kind: :webp, width: 6, height: 9 }
}
