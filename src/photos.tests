// Builds JPEGs that have EXIF data, and tests that the server measures them as they stand.
import cursor { ByteOrder }
import json
import server/scenarios { anonymous }
import ./scenes { new_book, new_library, send_cover, shown, with_server }

// An entry in an EXIF directory, with one 16-bit value.
pub data Tag { id: u16, value: u16 }

pub fn orientation_tag(value: u16) -> Tag { Tag { id: 0x0112, value } }

fn short(number: u16, order: ByteOrder) -> [u8; 2] {
  if order is :big { number.be_bytes() } else { number.le_bytes() }
}

fn long(number: Int, order: ByteOrder) -> [u8; 4] {
  if order is :big { u32(number).be_bytes() } else { u32(number).le_bytes() }
}

fn directory(tags: [Tag], next_at: Int, order: ByteOrder) -> List<u8> {
  entries = tags.flat_map(tag => {
    concat([short(tag.id, order), short(3, order), long(1, order), short(tag.value, order), [0, 0]])
  })

  concat([short(u16(tags.size), order), entries, long(next_at, order)])
}

// The main picture's directory comes after `gap` unused bytes, and the thumbnail's follows it.
pub fn exif_block(order: ByteOrder, tags: [Tag], thumbnail: [Tag] = [], gap: u8 = 0) -> List<u8> {
  main_at = 8 + Int(gap)
  concat([
    "Exif",
    [0, 0],
    if order is :big { "MM" } else { "II" },
    short(42, order),
    long(main_at, order),
    List.filled(gap, u8(0)),
    directory(tags, main_at + 6 + 12 * tags.size, order),
    directory(thumbnail, 0, order),
  ])
}

pub fn segment(marker: u8, data: [u8]) -> List<u8> {
  concat([[0xff, marker], u16(data.size + 2).be_bytes(), data])
}

// `metadata` is any segments that come before the frame.
pub fn jpeg_sized(width: u16, height: u16, metadata: [u8] = []) -> List<u8> {
  frame = segment(0xc0, concat([[8], short(height, :big), short(width, :big), [1, 1, 0x11, 0]]))
  scan = segment(0xda, [1, 1, 0, 0, 63, 0])
  concat([[0xff, 0xd8], metadata, frame, scan, [0x7f, 0xff, 0xd9]])
}

// A JPEG that's stored as 900 by 600, with this EXIF block.
fn photo(block: [u8]) -> List<u8> { jpeg_sized(900, 600, segment(0xe1, block)) }

fn size_in(facts: Str) -> (Int, Int) {
  parsed = json.parse(facts)
  (parsed.at("width").int(), parsed.at("height").int())
}

test "a turned photo is reported and compared as it stands, and served unchanged" with scenarios {
  with_server(() => {
    (york, hull) = (new_library("york"), new_library("hull"))
    new_book("emma")
    file = photo(exif_block(:big, [orientation_tag(6)]))
    reports = [
      send_cover(york, "emma", file).body,
      york.get("/editions/emma/covers").json_at("items.0"),
      anonymous().get("/libraries/hull/editions/emma/label").body,
      hull.get("/library/explanations/emma").json_at("covers.0"),
    ]

    for report in reports { expect size_in(report) == (600, 900) }
    expect hull.patch("/library/policy", `{"min_height":800}`).status() == 200
    expect shown("hull", "emma") == file
    expect hull.patch("/library/policy", `{"min_height":50,"min_width":700}`).status() == 200
    expect hull.get("/library/explanations/emma").text_at("covers.0.reason") == "too_small"
  })
}

test "a photo's sides are swapped only by its main picture's orientation of 5 to 8" with scenarios {
  order = each(ByteOrder.all)
  var cases = List<(List<u8>, (Int, Int))>()
  for turned in [5, 7, 8] {
    cases.push((exif_block(order, [orientation_tag(u16(turned))]), (600, 900)))
  }

  for other in [0, 1, 2, 3, 4, 9] {
    cases.push((exif_block(order, [orientation_tag(u16(other))]), (900, 600)))
  }

  past_the_end = exif_block(order, [orientation_tag(6)], gap: 200).first_items(100)
  cases.push((copy past_the_end, (900, 600)))
  cases.push((exif_block(order, [], thumbnail: [orientation_tag(6)]), (900, 600)))
  with_server(() => {
    york = new_library("york")
    for i, (block, size) in cases {
      new_book("book-{i}")
      reply = send_cover(york, "book-{i}", photo(block))
      expect reply.status() == 201 and size_in(reply.body) == size
    }
  })
}
