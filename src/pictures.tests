// Another program's encoders wrote these. The GIF has two frames, and the second has its own
// palette.
const real_png: [u8] = embed "samples/6x9.png"
const real_jpeg: [u8] = embed "samples/6x9.jpg"
const real_gif: [u8] = embed "samples/6x9.gif"

fn webp_of(name: Str, data: [u8], rest: [u8] = []) -> List<u8> {
  body = concat(["WEBP", name, u32(data.size).le_bytes(), data, rest])
  concat(["RIFF", u32(body.size).le_bytes(), body])
}

// A file of each form, 6 pixels wide and 9 high.
fn samples() -> List<(PictureType, List<u8>)> {
  lossy = webp_of("VP8 ", [0x30, 1, 0, 0x9d, 0x01, 0x2a, 6, 0, 9, 0])
  [
    (:png, copy real_png),
    (:jpeg, copy real_jpeg),
    (:gif, copy real_gif),
    (:webp, lossy),
    (:webp, webp_of("VP8L", [0x2f, 5, 0, 2, 0, 0])),
    (:webp, webp_of("VP8X", [0, 0, 0, 0, 5, 0, 0, 8, 0, 0], rest: lossy[12..])),
  ]
}

test "each kind of picture gives its type and size, even with bytes after its end" {
  for (kind, bytes) in samples() {
    expect inspect(bytes) == Picture { kind, width: 6, height: 9 }
    expect inspect(concat([bytes, "\n"])) == inspect(bytes)
  }
}

test "a picture that's cut short anywhere is refused" {
  for (_, bytes) in samples() {
    for size in 0..bytes.size { expect inspect(bytes[..size]) is none }
  }
}

test "a PNG with any damaged byte is refused" {
  for at in 0..real_png.size {
    var bytes = copy real_png
    bytes[at] ^= 1
    expect inspect(bytes) is none
  }
}

test "a JPEG's thumbnail is taken for neither its size nor its end" {
  thumbnail: [u8] = [0xff, 0xd8, 0xff, 0xc0, 0, 7, 8, 0, 1, 0, 1, 0xff, 0xd9]
  size = u16(thumbnail.size + 2).be_bytes()
  bytes = concat([real_jpeg[..2], [0xff, 0xff, 0xe1], size, thumbnail, real_jpeg[2..]])
  expect inspect(bytes) == inspect(real_jpeg)
  expect inspect(bytes[..bytes.size - 2]) is none
}

test "other files, and pictures with no pixels, are refused" {
  expect inspect("<svg xmlns='http://www.w3.org/2000/svg'/>") is none
  expect inspect(concat(["GIF89a", [6, 0, 9, 0, 0, 0, 0], ";"])) is none
  expect inspect(concat([real_gif[..6], [0, 0], real_gif[8..]])) is none
  expect inspect(webp_of("VP8X", [0, 0, 0, 0, 5, 0, 0, 8, 0, 0])) is none
}

test "damage never causes a panic" (edits: List<(u16, u8)>) {
  for (_, sample) in samples() {
    var bytes = copy sample
    for (at, byte) in edits { bytes[Int(at) % sample.size] = byte }
    _ = inspect(bytes)
  }
}
