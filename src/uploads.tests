import tasks
import server/scenarios { anonymous }
import ./scenes {
  art, hash_of, new_book, new_cover, new_library, new_supplier, operator, remove_cover, send_cover,
  shown, with_server,
}

with scenarios

test "an upload is measured from its bytes, and is saved once however often it's sent" {
  with_server(() => {
    (acme, york) = (new_supplier("acme"), new_library("york"))
    new_book("emma")
    first = send_cover(acme, "emma", art("emma", 300, 450))
    expect first.status() == 201 and first.text_at("file") == hash_of(art("emma", 300, 450))
    expect first.text_at("media_type") == "image/gif" and first.text_at("source") == "acme"
    expect (first.int_at("width"), first.int_at("height")) == (300, 450)

    again = send_cover(acme, "emma", art("emma", 300, 450))
    expect again.status() == 200 and again.body == first.body
    new_cover(york, "emma", art("emma", 300, 450))
    expect york.get("/editions/emma/covers").int_at("items.size") == 2
  })
}

test "an upload needs a member, an edition and a whole picture" {
  with_server(() => {
    acme = new_supplier("acme")
    new_book("emma")
    expect send_cover(anonymous(), "emma", art("a")).status() == 401
    expect send_cover(operator(), "emma", art("a")).status() == 403
    expect send_cover(acme, "mort", art("a")).status() == 404
    expect send_cover(acme, "emma", art("a")[..30]).text_at("error") == "not_a_picture"
    expect send_cover(acme, "emma", "").status() == 415
    expect acme.get("/editions/emma/covers").int_at("items.size") == 0
  })
}

test "a source has at most ten covers for an edition, even if it sends them at once" {
  with_server(() => {
    acme = new_supplier("acme")
    new_book("emma")
    statuses = tasks.map_index(12, i => send_cover(acme, "emma", art("{i}")).status())
    expect statuses.count(it => it == 201) == 10 and statuses.count(it => it == 409) == 2
    new_cover(new_library("york"), "emma", art("york's"))
  })
}

test "only its uploader or the operator withdraws a cover" {
  with_server(() => {
    (acme, york) = (new_supplier("acme"), new_library("york"))
    new_book("emma")
    for name in ["a", "b"] { new_cover(acme, "emma", art(name)) }
    path = "/editions/emma/covers/acme/{hash_of(art("a"))}"
    expect york.delete(path).status() == 403
    expect operator().delete(path).status() == 204
    expect acme.delete(path).status() == 404
    remove_cover(acme, "emma", art("b"))
    expect acme.get("/editions/emma/covers").int_at("items.size") == 0
  })
}

test "a file that has a large size but no pixels doesn't take a real cover's place" {
  with_server(() => {
    (acme, york) = (new_supplier("acme"), new_library("york"))
    new_book("emma")
    new_cover(york, "emma", art("real"))

    // A WebP's canvas of 4,096 by 4,096, and then one stray byte.
    canvas = concat(["VP8X", [10, 0, 0, 0], [0, 0, 0, 0], [0xff, 0x0f, 0, 0xff, 0x0f, 0]])
    reply = send_cover(acme, "emma", concat(["RIFF", [23, 0, 0, 0], "WEBP", canvas, "x"]))
    expect shown("york", "emma") == art("real") and reply.status() == 415
  })
}
