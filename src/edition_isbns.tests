// Tests of the ISBNs in an edition's record.
import json
import tasks
import server/scenarios { Reply, TestClient, anonymous, kill, power_loss, start, wait }
import ./picture_builders { art, file_a, file_b }
import ./scenes {
  failure_of, get_cover, hash_of, isbn_catalog, judged_files, merge, new_cover, new_edition,
  new_library, new_supplier, new_work, numbered_isbn, operator, send_by_isbn, send_cover,
  send_edition, set_isbns, shown, with_server,
}

with scenarios

const penguins = `["9780141439587","9780804429573"]`

fn isbns_of(edition: Str) -> Text { operator().get("/editions/{edition}").json_at("isbns") }

fn edition_with(isbn: Str) -> Text? {
  reply = operator().get("/isbns/{isbn}")
  if reply.status() == 200 { return reply.text_at("id") }
  expect failure_of(reply) == (404, "unknown_isbn")
  none
}

test "an edition's record has its ISBNs in one form, and any member can find it by them" {
  with_server(() => {
    (york, _, acme) = isbn_catalog()
    record = acme.get("/editions/penguin")
    expect record.json_at("isbns") == penguins
    expect acme.get("/works/emma/editions").json_at("items.1") == record.body
    for isbn in ["080442957X", "0%2014%20143958-0"] {
      expect acme.get("/isbns/{isbn}").body == record.body
    }

    expect anonymous().get("/isbns/080442957X").status() == 401
    expect edition_with("9791090636071") is none

    new_edition("plain", "emma")
    expect isbns_of("plain") == "[]"
    added = send_edition(york, "folio", "emma", ["979-10-90636-07-1", "0-306-40615-2"])
    expect added.json_at("isbns") == `["9780306406157","9791090636071"]`
  })
}

test "what isn't an ISBN is refused in a path, a new edition and a correction" {
  with_server(() => {
    (york, _, _) = isbn_catalog()
    for bad in [
      "9780141439588", "0141439581", "5012345678900", "014143958", "X141439580", "0141439580pbk",
    ] {
      expect failure_of(york.get("/isbns/{bad}")) == (400, "bad_isbn")
      expect failure_of(send_edition(york, "new", "emma", [bad])) == (400, "bad_isbn")
      expect failure_of(set_isbns("penguin", ["0141439580", bad])) == (400, "bad_isbn")
    }

    for list in ["null", `"0141439580"`, "[9780141439587]"] {
      expect operator().patch("/editions/penguin", `{"isbns":` + list + "}").status() == 400
    }

    expect york.get("/editions/new").status() == 404 and isbns_of("penguin") == penguins
  })
}

test "an ISBN that another edition has is refused, and the refusal changes nothing" {
  with_server(() => {
    (_, hull, _) = isbn_catalog()
    refused = send_edition(hull, "dup", "emma", ["9791090636071", "0199535523"])
    expect failure_of(refused) == (409, "isbn_taken")
    expect refused.text_at("message") == "edition oxford has ISBN 9780199535521"
    expect hull.get("/editions/dup").status() == 404 and edition_with("9791090636071") is none

    longest = "e".repeat(64)
    expect send_edition(hull, longest, "emma", ["9791090636071"]).status() == 201
    expect set_isbns("ace", ["9791090636071"]).text_at("message").contains(longest)
  })
}

test "an edition has at most 20 different ISBNs" {
  with_server(() => {
    (york, _, _) = isbn_catalog()
    twenty = List.filled_by(20, i => numbered_isbn(i).0)
    too_many = twenty + [numbered_isbn(20).0]
    expect send_edition(york, "set", "emma", too_many).status() == 400
    added = send_edition(york, "set", "emma", twenty.reversed() + [numbered_isbn(7).1])
    expect added.status() == 201 and added.json_at("isbns") == json.encode(twenty)
    expect set_isbns("set", too_many).status() == 400 and isbns_of("set") == json.encode(twenty)
  })
}

test "of 16 editions that are sent at once with one ISBN, one gets it" {
  set_time_limit(120s)
  with_server(() => {
    (york, _, _) = isbn_catalog()
    (long, short) = numbered_isbn(1)
    replies = simulate(only: [], () => tasks.map_index(16, i => {
      send_edition(york, "e{i}", "emma", [if i % 2 == 0 { long } else { short }])
    }))

    winner = replies.find_where(it => it.status() == 201) else panic("all were refused")
    expect edition_with(long) == "e{winner}"
    for i, reply in replies {
      if i == winner { continue }
      expect failure_of(reply) == (409, "isbn_taken")
      expect york.get("/editions/e{i}").status() == 404
    }
  })
}

test "whatever fails as a correction races a new edition for an ISBN, at most one has it" {
  set_time_limit(120s)
  with_server(() => {
    (york, _, _) = isbn_catalog()
    (long, short) = numbered_isbn(1)
    replies = simulate(() => tasks.map_index(2, i => {
      if i == 0 { set_isbns("ace", [long]) } else { send_edition(york, "new", "emma", [short]) }
    }))

    power_loss()
    start([])
    (edition, is_added) = (edition_with(long), york.get("/editions/new").status() == 200)
    expect (edition == "ace") == isbns_of("ace").contains(long) and (edition == "new") == is_added
    expect (edition == "ace") == (edition_with("9780441172719") is none)
    if replies[0].end is :status(200) { expect edition == "ace" }
    if replies[1].end is :status(201) { expect edition == "new" }
  })
}

test "only the operator moves an ISBN, which is free at once, and covers that didn't come by it stay" {
  with_server(() => {
    (york, _, acme) = isbn_catalog()
    new_cover(acme, "penguin", art("a"))
    expect york.patch("/editions/penguin", `{"isbns":[]}`).status() == 403
    ace = york.get("/editions/ace").body
    refused = operator().patch("/editions/ace", `{"isbns":["0141439580"],"format":"ebook"}`)
    expect failure_of(refused) == (409, "isbn_taken") and york.get("/editions/ace").body == ace

    expect set_isbns("penguin", ["080442957X"]).json_at("isbns") == `["9780804429573"]`
    expect edition_with("0141439580") is none
    expect set_isbns("ace", ["0441172717", "0141439580"]).status() == 200
    both = `["9780141439587","9780441172719"]`
    expect operator().patch("/editions/ace", `{"format":"ebook"}`).json_at("isbns") == both

    for has_crashed in [false, true] {
      if has_crashed {
        kill()
        start([])
      }

      expect edition_with("0141439580") == "ace" and isbns_of("ace") == both
      expect shown("york", "ace") is none and shown("york", "penguin") == art("a")
      expect judged_files().is_empty()
    }

    expect set_isbns("ace", []).json_at("isbns") == "[]" and edition_with("0441172717") is none
  })
}

test "a merge keeps each edition's ISBNs" {
  with_server(() => {
    _ = isbn_catalog()
    before = ["penguin", "oxford", "ace"].map(id => isbns_of(id))
    expect merge("works", "emma", "dune").status() == 200
    expect ["penguin", "oxford", "ace"].map(id => isbns_of(id)) == before
    expect operator().get("/isbns/0199535523").text_at("work") == "dune"
  })
}

// ## Covers that came by an ISBN

const emma_isbn = "9780141439587"
const dune_isbn = "9780441172719"

// Gives Emma's ISBN to Dune's edition by mistake, and returns Hull and Acme.
fn mistaken_catalog() -> (TestClient, TestClient) {
  york = new_library("york")
  for id in ["emma", "dune"] { new_work(id) }
  expect send_edition(york, "ace", "dune", [emma_isbn, dune_isbn]).status() == 201
  new_edition("penguin", "emma")
  (new_library("hull"), new_supplier("acme"))
}

test "a cover shows the ISBN by which it was first uploaded, however it's sent again" {
  with_server(() => {
    (hull, acme) = mistaken_catalog()
    first = [send_cover(acme, "ace", file_a), send_by_isbn(hull, "0441172717", file_b)]
    expect first.map(reply => reply.json_at("isbn")) == ["null", json.encode(dune_isbn)]
    expect merge("works", "dune", "emma").status() == 200
    kill()
    start([])

    for i, (source, file) in [(acme, file_a), (hull, file_b)] {
      for again in [send_by_isbn(source, emma_isbn, file), send_cover(source, "ace", file)] {
        expect again.status() == 200 and again.body == first[i].body
      }

      expect acme.get("/editions/ace/covers").json_at("items.{i}") == first[i].body
      expect acme.get("/files/{hash_of(file)}/covers").json_at("items.0") == first[i].body
    }
  })
}

fn is_held_back_by(isbn: Str, reply: Reply) -> Bool {
  reply.status() == 409
    and reply.text_at("error") == "isbn_has_covers"
    and reply.text_at("message").contains(isbn)
}

test "an ISBN is moved only once its covers are withdrawn, so a resent feed isn't judged" {
  with_server(() => {
    (_, acme) = mistaken_catalog()
    expect send_by_isbn(acme, "0-14-143958-0", file_a).status() == 201
    (ace, correction) =
      (acme.get("/editions/ace").body, `{"isbns":["9780441172719"],"format":"ebook"}`)
    expect is_held_back_by(emma_isbn, operator().patch("/editions/ace", correction))
    expect acme.get("/editions/ace").body == ace

    expect operator().delete("/editions/ace/covers/acme/{hash_of(file_a)}").status() == 204
    expect operator().patch("/editions/ace", correction).status() == 200
    expect set_isbns("penguin", [emma_isbn]).status() == 200
    expect send_by_isbn(acme, "0-14-143958-0", file_a).status() == 201
    expect judged_files().is_empty()
    for library in ["york", "hull"] {
      expect shown(library, "penguin") == file_a and shown(library, "ace") is none
      expect get_cover(library, "penguin").header("cover-match") == "exact"
    }
  })
}

test "only a cover's first ISBN is held back, even after a crash, and a refusal names the lowest" {
  with_server(() => {
    (hull, acme) = mistaken_catalog()
    new_cover(acme, "ace", file_a)
    expect send_by_isbn(hull, "0441172717", file_b).status() == 201
    expect send_by_isbn(acme, emma_isbn, file_a).status() == 200
    expect send_by_isbn(hull, emma_isbn, file_b).status() == 200
    expect set_isbns("ace", ["0441172717"]).status() == 200
    expect acme.get("/editions/ace/covers").int_at("items.size") == 2
    expect is_held_back_by(dune_isbn, set_isbns("ace", []))
    kill()
    start([])
    expect is_held_back_by(dune_isbn, set_isbns("ace", []))

    // This cover is the newest, and is listed last.
    expect set_isbns("ace", [emma_isbn, dune_isbn]).status() == 200
    expect send_by_isbn(new_supplier("zeta"), emma_isbn, file_b).status() == 201
    expect is_held_back_by(emma_isbn, set_isbns("ace", []))
    expect is_held_back_by(dune_isbn, set_isbns("ace", [emma_isbn]))
  })
}

test "an edition with several faults is refused for the first of them, in a fixed order" {
  with_server(() => {
    (hull, acme) = (new_library("hull"), new_supplier("acme"))
    for id in ["emma-dup", "emma", "dune"] { new_work(id) }
    expect merge("works", "emma-dup", "emma").status() == 200
    expect send_edition(hull, "e1", "emma", [emma_isbn]).status() == 201
    expect send_edition(hull, "ace", "dune", [dune_isbn]).status() == 201
    expect send_by_isbn(acme, emma_isbn, file_a).status() == 201

    expect failure_of(send_edition(hull, "e1", "emma-dup", ["junk"])) == (400, "bad_isbn")
    expect failure_of(send_edition(hull, "e1", "emma-dup", [dune_isbn])) == (409, "taken")
    expect failure_of(send_edition(hull, "e9", "emma-dup", [dune_isbn])) == (409, "merged")
    expect failure_of(send_edition(hull, "e9", "emma", [dune_isbn])) == (409, "isbn_taken")
    expect failure_of(set_isbns("e1", [dune_isbn])) == (409, "isbn_taken")
    expect failure_of(set_isbns("e1", [])) == (409, "isbn_has_covers")
  })
}

test "of an upload by an ISBN and a correction that takes it off at once, just one is accepted" {
  set_time_limit(120s)
  head_start = each(0ms, 1ms, 100ms)  // An upload has to write its file first.
  with_server(() => {
    (_, acme) = mistaken_catalog()
    replies = simulate(only: [], () => tasks.map_index(2, i => {
      if i == 0 { return send_by_isbn(acme, emma_isbn, file_a) }
      wait(head_start)
      set_isbns("ace", [dune_isbn])
    }))

    if replies[0].status() == 201 {
      expect is_held_back_by(emma_isbn, replies[1]) and edition_with(emma_isbn) == "ace"
    } else {
      expect failure_of(replies[0]) == (404, "unknown_isbn") and replies[1].status() == 200
      expect acme.get("/editions/ace/covers").int_at("items.size") == 0
    }
  })
}
