import server/scenarios { Reply, anonymous }
import ./picture_builders { art, file_a }
import ./scenes {
  failure_of, get_cover, hash_of, isbn_catalog, lose, merge, new_book, new_cover, new_edition,
  new_library, new_series, new_supplier, new_work, remove_cover, replies_during, rule_on,
  send_by_isbn, set_isbns, shown, with_server,
}

with scenarios

fn get_label(edition: Str) -> Reply { anonymous().get("/libraries/york/editions/{edition}/label") }

test "a borrowed cover is labeled, and gives way to the edition's own, however small" {
  with_server(() => {
    york = new_library("york")
    new_book("emma")
    new_edition("emma-2", "emma")
    expect shown("york", "emma") is none and get_label("emma").text_at("error") == "no_cover"

    new_cover(york, "emma-2", art("large", 2000, 3000))
    borrowed = get_cover("york", "emma")
    expect borrowed.bytes() == art("large", 2000, 3000)
    expect borrowed.header("content-type") == "image/gif"
    expect borrowed.header("cover-match") == "borrowed"
      and borrowed.header("cover-edition") == "emma-2"
    expect get_label("emma").text_at("match") == "borrowed"
    expect get_label("emma").text_at("caption") == "Cover from another edition"

    new_cover(york, "emma", art("small", 50, 75))
    expect shown("york", "emma") == art("small", 50, 75)
    expect get_cover("york", "emma").header("cover-match") == "exact"
    expect get_label("emma").text_at("match") == "exact"
      and get_label("emma").json_at("caption") == "null"
  })
}

test "a series shares artwork, but its works don't borrow each other's covers" {
  with_server(() => {
    york = new_library("york")
    new_series("discworld")
    for id in ["mort", "eric", "jingo"] { new_book(id, series: "discworld") }
    for id in ["mort", "eric"] { new_cover(york, id, art("turtle")) }
    expect shown("york", "mort") == art("turtle") and shown("york", "eric") == art("turtle")
    expect shown("york", "jingo") is none
  })
}

test "a file stops being served once it's judged a placeholder, even to a client that has its link" {
  with_server(() => {
    (_, acme) = (new_library("york"), new_supplier("acme"))
    for id in ["emma", "mort"] { new_book(id) }
    new_edition("emma-2", "emma")
    new_cover(acme, "emma", art("blank"))
    new_cover(acme, "emma-2", art("real"))
    (first, link) = (get_cover("york", "emma"), get_label("emma").text_at("image"))
    expect first.header("cache-control") == "no-cache"
      and anonymous().get(link).bytes() == art("blank")
    cache = anonymous().with_header("if-none-match", first.header("etag"))
    expect cache.get(link).status() == 304

    new_cover(acme, "mort", art("blank"))
    expect shown("york", "mort") is none
    expect cache.get(link).text_at("error") == "changed"
    expect cache.get("/libraries/york/editions/emma/cover").bytes() == art("real")

    remove_cover(acme, "mort", art("blank"))
    expect shown("york", "emma") == art("real")
  })
}

test "an exact cover's link and label don't outlast it, even if the same file is then borrowed" {
  with_server(() => {
    york = new_library("york")
    new_book("emma")
    new_edition("emma-2", "emma")
    for id in ["emma", "emma-2"] { new_cover(york, id, art("bonnet")) }
    (tag, link) = (get_cover("york", "emma").header("etag"), get_label("emma").text_at("image"))

    remove_cover(york, "emma", art("bonnet"))
    expect anonymous().get(link).status() == 404
    again = anonymous().with_header("if-none-match", tag).get("/libraries/york/editions/emma/cover")
    expect again.status() == 304 and again.header("cover-match") == "borrowed"
    expect again.header("cover-edition") == "emma-2"
  })
}

test "a range and a HEAD are labeled too, and are refused once the file is judged" {
  with_server(() => {
    (_, acme) = (new_library("york"), new_supplier("acme"))
    new_work("emma")
    for id in ["e1", "e2"] { new_edition(id, "emma") }
    new_cover(acme, "e1", file_a)
    path = "/libraries/york/editions/e2/cover"
    resuming = anonymous()
      .with_header("range", "bytes=0-9")
      .with_header("if-range", anonymous().get(path).header("etag"))
    (part, head) = (resuming.get(path), anonymous().call("HEAD", path, ""))
    expect as_seen(part) == (206, copy file_a[..10], ["borrowed", "e1", "acme"])
    expect as_seen(head) == (200, [], ["borrowed", "e1", "acme"])

    new_book("dune")
    new_cover(acme, "dune", file_a)
    expect resuming.get(path).status() == 404 and anonymous().call("HEAD", path, "").status() == 404
  })
}

test "a label's link doesn't show the edition's next cover" {
  with_server(() => {
    york = new_library("york")
    new_book("emma")
    new_cover(york, "emma", art("small"))
    link = get_label("emma").text_at("image")
    new_cover(york, "emma", art("large", 800, 1200))
    expect anonymous().get(link).text_at("error") == "changed"
  })
}

test "between covers of one size, the source with fewer placeholders wins" {
  with_server(() => {
    (york, acme) = (new_library("york"), new_supplier("acme"))
    for id in ["emma", "mort", "dune"] { new_book(id) }
    new_cover(acme, "emma", art("acme's"))
    new_cover(york, "emma", art("york's"))
    expect shown("york", "emma") == art("acme's")

    for id in ["mort", "dune"] { new_cover(acme, id, art("blank")) }
    expect get_label("emma").text_at("file") == hash_of(art("york's"))
  })
}

test "only a library has covers served, and any site's page may fetch them" {
  with_server(() => {
    (_, acme) = (new_library("york"), new_supplier("acme"))
    new_book("emma")
    new_cover(acme, "emma", art("emma"))
    for (library, edition) in [("acme", "emma"), ("hull", "emma"), ("york", "mort")] {
      expect get_cover(library, edition).text_at("error") == "not_found"
    }

    page = anonymous().with_header("origin", "https://catalog.example")
    for part in ["cover", "label"] {
      reply = page.get("/libraries/york/editions/emma/{part}")
      expect reply.status() == 200 and reply.header("access-control-allow-origin") == "*"
    }

    // A browser hides from the page any header that isn't listed here.
    exposed =
      page.get("/libraries/york/editions/emma/cover").header("access-control-expose-headers")
    expect ["cover-match", "cover-edition", "cover-source"].all(name => exposed.contains(name))
  })
}

test "a reader gets 503 if the chosen file has been lost from the disk" {
  with_server(() => {
    york = new_library("york")
    new_book("emma")
    new_cover(york, "emma", art("lost"))
    lose(art("lost"))
    expect get_cover("york", "emma").status() == 503
  })
}

// ## By ISBN

fn cover_by(isbn: Str) -> Reply { anonymous().get("/libraries/york/isbns/{isbn}/cover") }

test "an ISBN's cover is its edition's, whether it's exact, borrowed or missing" {
  with_server(() => {
    (_, _, acme) = isbn_catalog()
    expect send_by_isbn(acme, "0141439580", art("a")).status() == 201
    expect as_seen(cover_by("0-14-143958-0")) == (200, art("a"), ["exact", "penguin", "acme"])
    expect as_seen(cover_by("9780199535521")) == (200, art("a"), ["borrowed", "penguin", "acme"])
    expect failure_of(cover_by("0441172717")) == (404, "no_cover")

    expect merge("works", "emma", "dune").status() == 200
    expect as_seen(cover_by("9780441172719")) == (200, art("a"), ["borrowed", "penguin", "acme"])
  })
}

test "an ISBN that's moved gets its new edition's cover" {
  with_server(() => {
    (_, _, acme) = isbn_catalog()
    new_cover(acme, "penguin", art("a"))
    expect set_isbns("penguin", ["080442957X"]).status() == 200
    expect failure_of(cover_by("0141439580")) == (404, "unknown_isbn")
    expect set_isbns("ace", ["0441172717", "0141439580"]).status() == 200
    expect failure_of(cover_by("0141439580")) == (404, "no_cover")
    expect cover_by("080442957X").bytes() == art("a")
  })
}

fn headers_of(reply: Reply) -> List<Text> {
  reply.header_text.lines().filter(line => not line.starts_with("date:")).map(line => Text(line))
}

test "an ISBN's routes have the replies, the headers and the caching of its edition's" {
  with_server(() => {
    (_, _, acme) = isbn_catalog()
    new_cover(acme, "penguin", art("a"))
    page = anonymous().with_header("origin", "https://catalog.example")
    cache = page.with_header("if-none-match", get_cover("york", "penguin").header("etag"))
    expect cache.get("/libraries/york/isbns/0141439580/cover").status() == 304

    books = [("penguin", "0141439580"), ("oxford", "9780199535521"), ("ace", "0441172717")]
    (a, b) = (hash_of(art("a")), hash_of(art("b")))
    ends = ["label", "cover", "cover?from=penguin&file={a}", "cover?from=ace", "cover?file={b}"]
    for (edition, isbn) in books {
      for end in ends {
        for reader in [page, cache] {
          by_id = reader.get("/libraries/york/editions/{edition}/{end}")
          by_isbn = reader.get("/libraries/york/isbns/{isbn}/{end}")
          expect by_isbn.status() == by_id.status() and by_isbn.bytes() == by_id.bytes()
          expect headers_of(by_isbn) == headers_of(by_id)
        }
      }
    }
  })
}

test "a cache is answered alike by edition and by ISBN, as a file is sent again and then blocked" {
  with_server(() => {
    (york, hull, acme) = isbn_catalog()
    paths = ["editions/penguin", "isbns/0141439580"].map(book => "/libraries/york/{book}/cover")
    new_cover(acme, "penguin", art("a"))
    first = anonymous().with_header("if-none-match", get_cover("york", "penguin").header("etag"))
    for path in paths { expect first.get(path).status() == 304 }

    // Each upload replaces the copy on disk, and so its etag. `covers.keep_file` says why.
    expect send_by_isbn(acme, "0141439580", art("a")).status() == 200
    new_cover(hull, "oxford", art("a"))
    for path in paths {
      expect as_seen(first.get(path)) == (200, art("a"), ["exact", "penguin", "acme"])
    }

    second = anonymous().with_header("if-none-match", first.get(paths[0]).header("etag"))
    for path in paths {
      reply = second.get(path)
      expect reply.status() == 304 and reply.header("cover-match") == "exact"
    }

    expect rule_on(york, art("a"), `{"verdict":"blocked"}`).status() == 200
    for path in paths {
      for cache in [first, second] { expect failure_of(cache.get(path)) == (404, "no_cover") }
    }
  })
}

test "a bad ISBN, an unknown one and an unknown library are told apart" {
  with_server(() => {
    _ = isbn_catalog()
    for (path, failure) in [
      ("york/isbns/0141439581", (400, "bad_isbn")),
      ("york/isbns/9791090636071", (404, "unknown_isbn")),
      ("acme/isbns/0141439580", (404, "not_found")),
      ("bath/isbns/9791090636071", (404, "not_found")),
      ("bath/isbns/junk", (404, "not_found")),
    ] {
      for end in ["cover", "label"] {
        expect failure_of(anonymous().get("/libraries/{path}/{end}")) == failure
      }
    }
  })
}

// ## Reading during a change

test "a reader gets the next cover if the best is withdrawn as they ask" {
  with_server(() => {
    york = new_library("york")
    new_book("emma")
    (large, small) = (art("large", 800, 1200), art("small"))
    for file in [large, small] { new_cover(york, "emma", file) }
    path = "/libraries/york/editions/emma/cover"
    for reply in replies_during(anonymous(), path, () => remove_cover(york, "emma", large)) {
      expect reply.bytes() == large or reply.bytes() == small
    }
  })
}

test "a reader gets a cover while its file is sent again" {
  with_server(() => {
    york = new_library("york")
    new_book("emma")
    new_cover(york, "emma", art("own"))
    replies = replies_during(anonymous(), "/libraries/york/editions/emma/cover", () => {
      expect scenes.send_cover(york, "emma", art("own")).status() == 200
    })

    for reply in replies { expect reply.bytes() == art("own") }
  })
}

// The status, the body, and the label that a picture comes with.
fn as_seen(reply: Reply) -> (Int, List<u8>, List<Text>) {
  is_picture = reply.header("content-type").starts_with("image/")
  names: List<Text> = if is_picture { ["cover-match", "cover-edition", "cover-source"] } else { [] }
  (reply.status(), reply.bytes(), names.map(name => reply.header(name)))
}

type Change = withdrawal | judgment | block | better_upload

test "whatever changes the choice, a reader is answered as just before it or just after" {
  set_time_limit(120s)
  (change, can_borrow, has_link) = (each(Change.all), each(true, false), each(true, false))
  with_server(() => {
    (york, acme) = (new_library("york"), new_supplier("acme"))
    for id in ["emma", "mort"] { new_book(id) }
    new_edition("emma-2", "emma")
    new_cover(york, "emma", art("own"))
    if can_borrow { new_cover(acme, "emma-2", art("borrowed")) }
    path = if has_link {
      get_label("emma").text_at("image")
    } else {
      "/libraries/york/editions/emma/cover"
    }

    before = as_seen(anonymous().get(path))
    replies = replies_during(anonymous(), path, () => match change {
      :withdrawal => remove_cover(york, "emma", art("own"))
      :judgment => new_cover(acme, "mort", art("own"))
      :block => expect rule_on(york, art("own"), `{"verdict":"blocked"}`).status() == 200
      :better_upload => new_cover(acme, "emma", art("large", 800, 1200))
    })

    after = as_seen(anonymous().get(path))
    expect after != before
    for reply in replies { expect [before, after].has(as_seen(reply)) }
  })
}

// Penguin's new cover was never that of this ISBN, so nobody who asks by it may be sent that.
test "a reader by ISBN never gets a cover that its edition was given after losing the ISBN" {
  set_time_limit(120s)
  path = "/libraries/york/isbns/0141439580/" + each("cover", "label")
  with_server(() => {
    (_, _, acme) = isbn_catalog()
    for id in ["penguin", "ace"] { new_cover(acme, id, art(id)) }
    before = as_seen(anonymous().get(path))
    between = as_seen(cover_by("9791090636071"))
    replies = replies_during(anonymous(), path, () => {
      expect set_isbns("penguin", []).status() == 200
      new_cover(acme, "penguin", art("large", 800, 1200))
      remove_cover(acme, "penguin", art("penguin"))
      expect set_isbns("ace", ["0141439580"]).status() == 200
    })

    after = as_seen(anonymous().get(path))
    for reply in replies { expect [before, between, after].has(as_seen(reply)) }
  })
}
