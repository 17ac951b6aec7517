// Tests that a photo which is marked as turned is measured as it stands.
import json
import server/scenarios { anonymous }
import ./picture_builders {
  exif_block, jpeg_file, jpeg_of, lossless_part, png_part, real_jpeg, real_png, segment, Tag,
  tag_for_orientation, webp_canvas, webp_file, webp_part,
}
import ./pictures { inspect, Picture }
import ./scenes { new_book, new_library, send_cover, shown, with_server }

const as_stored = Picture { kind: :jpeg, width: 6, height: 9 }
const on_its_side = Picture { kind: :jpeg, width: 9, height: 6 }
const turned_block = exif_block(:little, [tag_for_orientation(6)])

fn with_exif(block: [u8]) -> List<u8> {
  concat([real_jpeg[..2], segment(0xe1, block), real_jpeg[2..]])
}

test "only the main picture's orientation counts, wherever it is among other tags" (
  order: ByteOrder,
  around: [Tag; 4],
  thumbnail: u8,
  gap: u8,
) {
  var tags = around.filter(tag => tag.id != 0x0112)
  orientation = each<u16?>(none, u16(each(0..=9)), 0x0106, 0x0600)
  if orientation is some(value) { tags.insert(each(0..=tags.size), tag_for_orientation(value)) }
  block = exif_block(order, tags, [tag_for_orientation(thumbnail % 10)], gap)
  expect inspect(with_exif(block))
    == if orientation is some(5 | 6 | 7 | 8) { on_its_side } else { as_stored }
}

// XMP has the same marker as EXIF, and the comment holds what looks like a block.
type Metadata = turned | upright | unreadable | xmp | comment

test "only the first EXIF block counts, whether it comes before the frame or after" {
  blocks = List.filled_by(each(0..=3), _ => each(Metadata.all))
  segments = blocks.map(block => match block {
    :turned => segment(0xe1, turned_block)
    :upright => segment(0xe1, exif_block(:big, [tag_for_orientation(1)]))
    :unreadable => segment(0xe1, turned_block[..9])
    :xmp => segment(0xe1, `http://ns.adobe.com/xap/1.0/ <x tiff:Orientation="6"/>`)
    :comment => segment(0xfe, segment(0xe1, turned_block))
  })

  (plain, early) = (jpeg_of([:pixels, :end]), each(0..=blocks.size))
  (before, after) = (segments[..early].flat_map(it => it), segments[early..].flat_map(it => it))
  first = blocks.first_where(block => block is :turned | :upright | :unreadable)
  expect inspect(concat([plain[..2], before, plain[2..15], after, plain[15..]]))
    == if first is some(:turned) { on_its_side } else { as_stored }
}

test "an orientation isn't read past the end of its block, or with the wrong header or type" {
  // Its entry takes bytes 16 to 27. Bytes 14 and 15 count the entries, and 26 and 27 are unused.
  for size in 0..=turned_block.size {
    expect inspect(with_exif(turned_block[..size]))
      == if size >= 28 { on_its_side } else { as_stored }
  }

  for at in 0..26 {
    var block = copy turned_block
    block[at] ^= 0x80
    expect inspect(with_exif(block)) == if at is 14 | 15 { on_its_side } else { as_stored }
  }
}

test "a photo is never refused for its EXIF data" (order: ByteOrder, edits: List<(u8, u8)>) {
  var block = exif_block(order, [Tag { id: 0x0100, value: 6 }, tag_for_orientation(6)])
  for (at, byte) in edits { block[Int(at) % block.size] = byte }
  expect [some(as_stored), some(on_its_side)].has(inspect(with_exif(block)))
}

test "other formats keep their sizes, whatever their EXIF data says" {
  data = turned_block[each(0, 6)..]
  png = concat([real_png[..33], png_part("eXIf", data), real_png[33..]])
  expect inspect(png) == Picture { kind: :png, width: 6, height: 9 }

  webp = webp_file(webp_canvas(6, 9) + lossless_part(6, 9) + webp_part("EXIF", data))
  expect inspect(webp) == Picture { kind: :webp, width: 6, height: 9 }
}

// ## Through the server

// A JPEG that's stored as 900 by 600, with this EXIF block.
fn photo(block: [u8]) -> List<u8> { jpeg_file(900, 600, segment(0xe1, block)) }

fn size_in(facts: Str) -> (Int, Int) {
  parsed = json.parse(facts)
  (parsed.at("width").int(), parsed.at("height").int())
}

test "a turned photo is reported and compared as it stands, and served unchanged" with scenarios {
  with_server(() => {
    (york, hull) = (new_library("york"), new_library("hull"))
    new_book("emma")
    file = photo(exif_block(:big, [tag_for_orientation(6)]))
    reports = [
      send_cover(york, "emma", file).body,
      york.get("/editions/emma/covers").json_at("items.0"),
      anonymous().get("/libraries/hull/editions/emma/label").body,
      hull.get("/library/explanations/emma").json_at("covers.0"),
    ]

    for report in reports { expect size_in(report) == (600, 900) }
    expect hull.patch("/library/policy", `{"min_height":800}`).status() == 200
    expect shown("hull", "emma") == file
    expect hull.patch("/library/policy", `{"min_height":50,"min_width":700}`).status() == 200
    expect hull.get("/library/explanations/emma").text_at("covers.0.reason") == "too_small"
  })
}

test "a photo's sides are swapped only by its main picture's orientation of 5 to 8" with scenarios {
  order = each(ByteOrder.all)
  var cases = List<(List<u8>, (Int, Int))>()
  for turned in [5, 7, 8] {
    cases.push((exif_block(order, [tag_for_orientation(u16(turned))]), (600, 900)))
  }

  for other in [0, 1, 2, 3, 4, 9] {
    cases.push((exif_block(order, [tag_for_orientation(u16(other))]), (900, 600)))
  }

  past_the_end = exif_block(order, [tag_for_orientation(6)], gap: 200).first_items(100)
  cases.push((copy past_the_end, (900, 600)))
  cases.push((exif_block(order, [], thumbnail: [tag_for_orientation(6)]), (900, 600)))
  with_server(() => {
    york = new_library("york")
    for i, (block, size) in cases {
      new_book("book-{i}")
      reply = send_cover(york, "book-{i}", photo(block))
      expect reply.status() == 201 and size_in(reply.body) == size
    }
  })
}
