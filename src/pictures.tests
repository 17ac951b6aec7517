import codec
import server/scenarios
import ./picture_builders {
  Frame, gif_file, gif_of, jpeg_of, lossless_part, Part, png_file, png_of, png_part, real_gif,
  real_jpeg, real_png, segment, webp_canvas, webp_file, webp_of, webp_part, whole_frame,
}
import ./scenes {
  failure_of, new_book, new_cover, new_library, new_supplier, send_cover, shown, with_server,
}

// A file of each form, 6 pixels wide and 9 high.
fn samples() -> List<(PictureType, List<u8>)> {
  lossy = webp_part("VP8 ", [0x30, 1, 0, 0x9d, 0x01, 0x2a, 6, 0, 9, 0, 0, 0])
  [
    (:png, copy real_png),
    (:jpeg, copy real_jpeg),
    (:gif, copy real_gif),
    (:webp, webp_file(lossy)),
    (:webp, webp_file(webp_part("VP8L", [0x2f, 5, 0, 2, 0, 0]))),
    (:webp, webp_file(webp_canvas(6, 9) + lossy)),
  ]
}

fn is_accepted(bytes: [u8]) -> Bool { inspect(bytes) is not none }

test "each kind of picture gives its type and size, even with bytes after its end" {
  for (kind, bytes) in samples() {
    expect inspect(bytes) == Picture { kind, width: 6, height: 9 }
    expect inspect(concat([bytes, "\n"])) == inspect(bytes)
  }
}

test "a picture that's cut short anywhere is refused" {
  for (_, bytes) in samples() {
    for size in 0..bytes.size { expect inspect(bytes[..size]) is none }
  }
}

test "a PNG with any damaged byte is refused" {
  for at in 0..real_png.size {
    var bytes = copy real_png
    bytes[at] ^= 1
    expect inspect(bytes) is none
  }
}

test "a JPEG's thumbnail is taken for neither its size nor its end" {
  thumbnail: [u8] = [0xff, 0xd8, 0xff, 0xc0, 0, 7, 8, 0, 1, 0, 1, 0xff, 0xd9]
  size = u16(thumbnail.size + 2).be_bytes()
  bytes = concat([real_jpeg[..2], [0xff, 0xff, 0xe1], size, thumbnail, real_jpeg[2..]])
  expect inspect(bytes) == inspect(real_jpeg)
  expect inspect(bytes[..bytes.size - 2]) is none
}

test "other files, and pictures with no pixels, are refused" {
  expect inspect("<svg xmlns='http://www.w3.org/2000/svg'/>") is none
  expect inspect(gif_file(6, 9, [])) is none
  expect inspect(concat([real_gif[..6], [0, 0], real_gif[8..]])) is none
  expect inspect(webp_file(webp_canvas(6, 9))) is none
  expect inspect(webp_file(webp_part("VP8 ", [0x30, 1, 0, 0x9d, 0x01, 0x2a, 6, 0, 9, 0]))) is none
  expect inspect(concat([real_png[..8], png_part("IHDR", real_png[16..24]), real_png[33..]]))
    is none
}

test "damage never causes a panic" (edits: List<(u16, u8)>) {
  for (_, sample) in samples() {
    var bytes = copy sample
    for (at, byte) in edits { bytes[Int(at) % sample.size] = byte }
    _ = inspect(bytes)
  }
}

// ## Files whose lengths and checksums are right, but whose parts may not be

test "a file is whole exactly if it has one header, some pixels and an end" {
  parts = List.filled_by(each(0..=4), _ => each(Part.all))
  (kind, bytes) = each<(PictureType, List<u8>)>(
    (:png, png_of(parts)),
    (:jpeg, jpeg_of(parts)),
    (:gif, gif_of(parts)),
    (:webp, webp_of(parts, is_animated: false)),
    (:webp, webp_of(parts, is_animated: true)),
  )

  // The other formats may have an empty part beside one that has pixels.
  read = parts[..parts.find(:end) else 0]
  is_whole = read.has(:pixels)
    and not read.has(:second_header)
    and not (kind is :webp and read.has(:empty_pixels))
  expect inspect(bytes) == if is_whole { Picture { kind, width: 6, height: 9 } } else { none }
}

test "a still WebP's canvas has to be the size of its pixels" {
  (width, height) = (each(5, 6, 255), each(8, 9, 255))
  file = webp_file(webp_canvas(width, height) + lossless_part(6, 9))
  expect is_accepted(file) == (width == 6 and height == 9)
}

test "a picture that's cut short and then sent again from its start is refused" {
  for sample in [real_png, real_jpeg] {
    expect inspect(concat([sample[..sample.size - 5], sample])) is none
  }
}

// These are the pictures of one pixel that browsers are commonly probed with.
test "real WebP files are accepted, whether lossy, lossless, transparent or animated" {
  encoded = each(
    "UklGRiIAAABXRUJQVlA4IBYAAAAwAQCdASoBAAEADsD+JaQAA3AAAAAA",
    "UklGRhoAAABXRUJQVlA4TA0AAAAvAAAAEAcQERGIiP4HAA==",
    "UklGRkoAAABXRUJQVlA4WAoAAAAQAAAAAAAAAAAAQUxQSAwAAAARBxAR/Q9ERP8DAABWUDggGAAAABQBAJ0BKgEAAQAAAP4AAA3AAP7mtQAAAA==",
    "UklGRlIAAABXRUJQVlA4WAoAAAASAAAAAAAAAAAAQU5JTQYAAAD/////AABBTk1GJgAAAAAAAAAAAAAAAAAAAGQAAABWUDhMDQAAAC8AAAAQBxAREYiI/gcA",
  )

  bytes = codec.from_base64(encoded) else panic("it's base64")
  expect inspect(bytes) == Picture { kind: :webp, width: 1, height: 1 }
}

// ## Headers whose values are wrong

fn from_hex(spaced: Str) -> List<u8> {
  codec.from_hex(spaced.replace(" ", "")) else panic("it's hex")
}

// An animation of 2000 by 3000, whose only frame is one pixel. `left` is half of its place.
fn far_pixel(left: Str) -> List<u8> {
  from_hex(
    "52494646 52000000 57454250 56503858 0a000000 02000000 cf0700 b70b00 414e494d 06000000"
      + "000000000000 414e4d46 26000000 {left} 000000 000000 000000 640000 00"
      + "5650384c 0d000000 2f00000010071011118888fe07 00"
  )
}

test "a file with a broken header doesn't take a real cover's place" with scenarios {
  broken = each(
    from_hex("474946383961 d007b80b 800000 000000ffffff 2c 00000000 00000000 00 02 024401 00 3b"),
    from_hex("ffd8 ffc0 0007 08 0bb8 07d0 ffda 0002 01 ffd9"),
    from_hex("52494646 18000000 57454250 56503820 0b000000 010000 9d012a d007 b80b 00 00"),
    from_hex("52494646 12000000 57454250 5650384c 06000000 2f cfc7ede2 00"),
    far_pixel("e80300"),
    png_file(2000, 3000, [8, 99, 0, 0, 0]),
    png_file(2000, 3000, [8, 3, 0, 0, 0]),
  )

  with_server(() => {
    (_, acme) = (new_library("york"), new_supplier("acme"))
    for id in ["emma", "dune"] { new_book(id) }
    real = png_file(600, 900, [8, 2, 0, 0, 0])
    new_cover(acme, "emma", real)
    refused = send_cover(acme, "emma", broken)
    expect shown("york", "emma") == real and failure_of(refused) == (415, "not_a_picture")

    new_cover(acme, "dune", far_pixel("e70300"))
    chunks = png_part("PLTE", [0, 0, 0]) + png_part("IDAT", [1])
    new_cover(acme, "dune", png_file(2000, 3000, [8, 3, 0, 0, 0], chunks))
  })
}

// Every color type and depth that the PNG standard allows, from its table 11.1.
const png_forms: List<(u8, u8)> = [
  (0, 1),
  (0, 2),
  (0, 4),
  (0, 8),
  (0, 16),
  (2, 8),
  (2, 16),
  (3, 1),
  (3, 2),
  (3, 4),
  (3, 8),
  (4, 8),
  (4, 16),
  (6, 8),
  (6, 16),
]

test "a PNG is accepted exactly if the format allows each value in its header" {
  chunks = png_part("PLTE", [0, 0, 0]) + png_part("IDAT", [1])
  for number in 0..256 {
    value = u8(number)
    for depth in 0..256 {
      expect is_accepted(png_file(6, 9, [u8(depth), value, 0, 0, 0], chunks))
        == png_forms.has((value, u8(depth)))
    }

    expect is_accepted(png_file(6, 9, [8, 2, value, 0, 0])) == (value == 0)
    expect is_accepted(png_file(6, 9, [8, 2, 0, value, 0])) == (value == 0)
    expect is_accepted(png_file(6, 9, [8, 2, 0, 0, value])) == (value <= 1)
  }
}

test "only a PNG of color type 3 needs a palette, of 1 to 256 colors, before any of its pixels" {
  (color_type, size) = (each<u8>(0, 2, 3, 4, 6), each(0, 1, 3, 4, 768, 771))
  is_palette = List.filled_by(each(1..=3), _ => each(true, false))
  chunks = is_palette.flat_map(it => {
    if it { png_part("PLTE", List.filled(size, u8(0))) } else { png_part("IDAT", [1]) }
  })

  expect is_accepted(png_file(6, 9, [8, color_type, 0, 0, 0], chunks))
    == (is_palette.has(false) and (color_type != 3 or (is_palette[0] and size is 3 | 768)))
}

test "each JPEG frame and scan header needs components, and exactly the length that they take" {
  (good_frame, good_scan) =
    (segment(0xc2, [8, 0, 9, 0, 6, 1, 1, 0x11, 0]), segment(0xda, [1, 1, 0, 0, 63, 0]))
  (start, pixels, end) = (concat([[0xff, 0xd8]]), concat([[0x7f]]), concat([[0xff, 0xd9]]))
  (count, size) = (each<u8>(0, 1, 2, 3, 4), each(0..=20))
  components = List.filled(20, u8(1))

  for marker in [0xc0, 0xc1, 0xc2, 0xc9] {
    frame = segment(u8(marker), concat([[8, 0, 9, 0, 6, count], components])[..size])
    expect is_accepted(concat([start, frame, good_scan, pixels, end]))
      == (count > 0 and size == 6 + 3 * count)
  }

  scan = segment(0xda, concat([[count], components])[..size])
  for (first, second) in [(scan, good_scan), (good_scan, scan)] {
    expect is_accepted(concat([start, good_frame, first, pixels, second, pixels, end]))
      == (count > 0 and size == 4 + 2 * count)
  }
}

fn pixels_of(frame: Frame) -> List<(Int, Int)> {
  Frame { left, top, width, height } = frame
  List.filled_by(width * height, i => (left + i % width, top + i / width))
}

fn is_on_canvas(pixel: (Int, Int)) -> Bool { pixel.0 < 6 and pixel.1 < 9 }

test "a GIF is accepted exactly if one of its frames has a pixel on the canvas" {
  frame = Frame {
    left: each(0, 5, 6, 65_535),
    top: each(0, 8, 9, 256),
    width: each(0, 1, 7),
    height: each(0, 1, 256),
  }

  tried = frame.in_gif([1, 0x2c])
  (good, empty) = (whole_frame.in_gif([1, 0x2c]), whole_frame.in_gif([]))
  for frames in [tried, tried + empty, empty + tried] {
    expect is_accepted(gif_file(6, 9, frames)) == pixels_of(frame).any(it => is_on_canvas(it))
  }

  for frames in [tried + good, good + tried] { expect is_accepted(gif_file(6, 9, frames)) }
}

test "a WebP's pixels have to be a key frame or of lossless version 0, wherever they are" {
  // The lowest bit of a lossy frame's first byte says that it needs an earlier frame.
  bits = each(0..16)
  (pixels, is_valid) = each(
    (
      webp_part("VP8 ", [0x10 | u8(bits & 7), 1, 0, 0x9d, 0x01, 0x2a, 6, 0, 9, 0, 0]),
      bits % 2 == 0,
    ),
    (lossless_part(6, 9, bits), bits < 2),
  )

  animation = webp_canvas(6, 9, is_animated: true) + whole_frame.in_webp(lossless_part(6, 9))
  for chunks in [pixels, webp_canvas(6, 9) + pixels, animation + whole_frame.in_webp(pixels)] {
    expect is_accepted(webp_file(chunks)) == is_valid
  }
}

test "a WebP's frames have to be on the canvas, by their own sizes and by those of their pixels" {
  frame = Frame {
    left: each(0, 4, 6, 1 << 17),
    top: each(0, 8, 10),
    width: each(1, 2, 3, 6, 7),
    height: each(1, 2, 9, 10),
  }

  dot = Frame { ..frame, width: 1, height: 1 }
  good = Frame { ..dot, left: 0, top: 0 }.in_webp(lossless_part(1, 1))
  canvas = webp_canvas(6, 9, is_animated: true)
  for (said, drawn) in [(frame, frame), (frame, dot), (dot, frame)] {
    tried = said.in_webp(lossless_part(drawn.width, drawn.height))
    for frames in [tried, tried + good, good + tried] {
      expect is_accepted(webp_file(canvas + frames)) == pixels_of(frame).all(it => is_on_canvas(it))
    }
  }
}
