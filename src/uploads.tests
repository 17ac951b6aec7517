import tasks
import server/scenarios { anonymous, set_disk_fault, wait }
import ./picture_builders { art, webp_canvas, webp_file }
import ./scenes {
  copies_of, failure_of, hash_of, isbn_catalog, judged_files, lose, new_book, new_cover,
  new_library, new_supplier, operator, remove_cover, send_by_isbn, send_cover, set_isbns, shown,
  track_record_of, with_server,
}

with scenarios

test "an upload is measured from its bytes, and is saved once however often it's sent" {
  with_server(() => {
    (acme, york) = (new_supplier("acme"), new_library("york"))
    new_book("emma")
    first = send_cover(acme, "emma", art("emma", 300, 450))
    expect first.status() == 201 and first.text_at("file") == hash_of(art("emma", 300, 450))
    expect first.text_at("media_type") == "image/gif" and first.text_at("source") == "acme"
    expect (first.int_at("width"), first.int_at("height")) == (300, 450)

    again = send_cover(acme, "emma", art("emma", 300, 450))
    expect again.status() == 200 and again.body == first.body
    new_cover(york, "emma", art("emma", 300, 450))
    expect york.get("/editions/emma/covers").int_at("items.size") == 2
  })
}

test "an upload needs a member, an edition and a whole picture" {
  with_server(() => {
    acme = new_supplier("acme")
    new_book("emma")
    expect send_cover(anonymous(), "emma", art("a")).status() == 401
    expect send_cover(operator(), "emma", art("a")).status() == 403
    expect send_cover(acme, "mort", art("a")).status() == 404
    expect send_cover(acme, "emma", art("a")[..30]).text_at("error") == "not_a_picture"
    expect send_cover(acme, "emma", "").status() == 415
    expect acme.get("/editions/emma/covers").int_at("items.size") == 0
  })
}

test "a source has at most ten covers for an edition, even if it sends them at once" {
  with_server(() => {
    acme = new_supplier("acme")
    new_book("emma")
    statuses = tasks.map_index(12, i => send_cover(acme, "emma", art("{i}")).status())
    expect statuses.count(it => it == 201) == 10 and statuses.count(it => it == 409) == 2
    new_cover(new_library("york"), "emma", art("york's"))
  })
}

test "only its uploader or the operator withdraws a cover" {
  with_server(() => {
    (acme, york) = (new_supplier("acme"), new_library("york"))
    new_book("emma")
    for name in ["a", "b"] { new_cover(acme, "emma", art(name)) }
    path = "/editions/emma/covers/acme/{hash_of(art("a"))}"
    expect york.delete(path).status() == 403
    expect operator().delete(path).status() == 204
    expect acme.delete(path).status() == 404
    remove_cover(acme, "emma", art("b"))
    expect acme.get("/editions/emma/covers").int_at("items.size") == 0
  })
}

test "a file that has a large size but no pixels doesn't take a real cover's place" {
  with_server(() => {
    (acme, york) = (new_supplier("acme"), new_library("york"))
    new_book("emma")
    new_cover(york, "emma", art("real"))

    // The canvas is followed by one stray byte.
    reply = send_cover(acme, "emma", webp_file(concat([webp_canvas(4_096, 4_096), "x"])))
    expect shown("york", "emma") == art("real") and reply.status() == 415
  })
}

// ## By ISBN

test "an upload by ISBN is one for its edition, whichever of its ISBNs is used" {
  with_server(() => {
    (_, _, acme) = isbn_catalog()
    first = send_by_isbn(acme, "0141439580", art("a"))
    expect first.status() == 201 and first.text_at("edition") == "penguin"

    lose(art("a"))
    again = send_by_isbn(acme, "9780804429573", art("a"))
    expect again.status() == 200 and again.body == first.body
    expect shown("york", "penguin") == art("a")
    expect send_cover(acme, "penguin", art("a")).body == first.body
    expect track_record_of(acme) == (1, 0)
    expect judged_files().is_empty()
  })
}

test "an upload by ISBN needs a member, a known ISBN, a whole picture and room" {
  with_server(() => {
    (_, _, acme) = isbn_catalog()
    expect send_by_isbn(anonymous(), "0141439580", art("a")).status() == 401
    expect send_by_isbn(operator(), "0141439580", art("a")).status() == 403
    expect failure_of(send_by_isbn(acme, "0141439581", art("a"))) == (400, "bad_isbn")
    expect failure_of(send_by_isbn(acme, "9791090636071", art("a"))) == (404, "unknown_isbn")
    expect failure_of(send_by_isbn(acme, "0141439580", art("a")[..30])) == (415, "not_a_picture")

    for i in 0..10 { new_cover(acme, "penguin", art("{i}")) }
    expect send_by_isbn(acme, "0141439580", art("a")).status() == 409
    expect track_record_of(acme) == (10, 0) and copies_of(art("a")).is_empty()
  })
}

test "an upload goes to the edition that has its ISBN once its file has been written" {
  is_given_to_ace = each(true, false)
  with_server(() => {
    (york, _, acme) = isbn_catalog()

    // Each step of a write takes a second, and a file takes more of them than two corrections.
    set_disk_fault(:slow(1s))
    replies = tasks.map_index(3, i => {
      if i == 0 { return send_by_isbn(acme, "0141439580", art("a")) }
      wait(100ms * i)
      if i == 1 { return set_isbns("penguin", []) }
      set_isbns("ace", if is_given_to_ace { ["0141439580"] } else { [] })
    })

    set_disk_fault(:ok)
    expect replies[1].status() == 200 and replies[2].status() == 200
    expect york.get("/editions/penguin/covers").int_at("items.size") == 0
    if is_given_to_ace {
      expect replies[0].text_at("edition") == "ace" and shown("york", "ace") == art("a")
    } else {
      expect failure_of(replies[0]) == (404, "unknown_isbn") and copies_of(art("a")).is_empty()
    }
  })
}
