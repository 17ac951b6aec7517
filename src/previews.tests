import json
import server/scenarios { TestClient, anonymous }
import ./picture_builders { art, jpeg_file, png_file }
import ./scenes {
  cover_path, failure_of, hash_of, lose, merge, new_book, new_cover, new_edition, new_library,
  new_supplier, new_work, operator, pin, remove_cover, replies_during, rule_on, send_cover, shown,
  with_server,
}

with scenarios

const file_a = png_file(120, 180)
const file_b = jpeg_file(60, 90)
const file_c = png_file(6, 9)
const file_d = png_file(60, 90)

// Gives Emma's two editions their four covers, and returns York, Hull and Acme.
fn set_up() -> (TestClient, TestClient, TestClient) {
  (york, hull, acme) = (new_library("york"), new_library("hull"), new_supplier("acme"))
  new_work("emma")
  new_edition("penguin", "emma")
  new_edition("folio", "emma", language: "fre")
  new_cover(acme, "penguin", file_a)
  new_cover(hull, "penguin", file_b)
  new_cover(acme, "penguin", file_c)
  new_cover(acme, "folio", file_d)
  (york, hull, acme)
}

test "a librarian looks at an outranked cover, which changes nothing until they pin it" {
  with_server(() => {
    (york, _, _) = set_up()
    reply = york.get(cover_path("penguin", "hull", file_b))
    expect reply.status() == 200 and reply.bytes() == file_b
    expect reply.header("content-type") == "image/jpeg"
    expect shown("york", "penguin") == file_a
    expect york.get("/library/pins").int_at("items.size") == 0

    expect pin(york, "penguin", file_b).status() == 200
    expect shown("york", "penguin") == file_b and shown("hull", "penguin") == file_a
  })
}

test "an explanation gives the path of each cover that it lists" {
  with_server(() => {
    (york, _, _) = set_up()
    explanation = york.get("/library/explanations/penguin")
    expect explanation.int_at("covers.size") == 4
    for i, (verdict, folder, file) in [
      ("chosen best_exact", "penguin/acme", file_a),
      ("outranked size", "penguin/hull", file_b),
      ("refused too_small", "penguin/acme", file_c),
      ("refused other_language", "folio/acme", file_d),
    ] {
      entry = json.parse(explanation.json_at("covers.{i}"))
      expect "{entry.at("outcome").text()} {entry.at("reason").text()}" == verdict
      expect entry.at("image").text() == "/library/covers/{folder}/{hash_of(file)}"
      expect york.get(entry.at("image").text()).bytes() == file
    }

    expect not explanation.json_at("chosen").contains(`"image"`)
    expect anonymous().get("/libraries/york/editions/penguin/label").text_at("image")
      == "/libraries/york/editions/penguin/cover?from=penguin&file={hash_of(file_a)}"
  })
}

test "a librarian can look at a blocked file or source, which their readers still don't get" {
  with_server(() => {
    (york, _, _) = set_up()
    expect rule_on(york, file_a, `{"verdict":"blocked"}`).status() == 200
    expect york.patch("/library/policy", `{"blocked_sources":["hull"]}`).status() == 200
    expect shown("york", "penguin") is none and shown("hull", "penguin") == file_a
    for (source, file) in [("acme", file_a), ("hull", file_b)] {
      expect york.get(cover_path("penguin", source, file)).bytes() == file
      expect shown("york", "penguin") is none and shown("hull", "penguin") == file_a
    }
  })
}

test "a path has to name a cover's own edition, source and file" {
  with_server(() => {
    (york, _, _) = set_up()
    new_edition("oxford", "emma")
    expect shown("york", "oxford") == file_a
    for wrong in [
      cover_path("penguin", "acme", file_b),
      cover_path("penguin", "acme", file_d),
      cover_path("nowhere", "acme", file_a),
      cover_path("oxford", "acme", file_a),
      cover_path("Penguin", "acme", file_a),
      "/library/covers/penguin/acme/xyz",
      "/library/covers/penguin/acme",
      cover_path("penguin", "acme", file_a) + "/",
      cover_path("penguin", "acme", file_a) + "/more",
    ] {
      expect failure_of(york.get(wrong)) == (404, "not_found")
    }

    // The library redirects a path that has a doubled slash.
    expect york.get(cover_path("penguin/", "acme", file_a)).status() == 308
  })
}

test "only a library's key may look, whether or not there's such a cover" {
  with_server(() => {
    (_, _, acme) = set_up()
    for asked in [cover_path("penguin", "acme", file_a), "/library/covers/penguin/acme/xyz"] {
      expect anonymous().get(asked).status() == 401
      expect acme.get(asked).status() == 403 and operator().get(asked).status() == 403
    }
  })
}

test "a cache may keep the picture, and is told when its cover has been withdrawn" {
  is_on_another_edition = each(true, false)
  with_server(() => {
    (york, hull, _) = set_up()
    if is_on_another_edition { new_cover(hull, "folio", file_b) }
    link = cover_path("penguin", "hull", file_b)
    first = york.get(link)
    expect first.header("cache-control") == "private, no-cache"
    cache = york.with_header("if-none-match", first.header("etag"))
    expect cache.get(link).status() == 304
    expect anonymous().with_header("if-none-match", first.header("etag")).get(link).status() == 401

    remove_cover(hull, "penguin", file_b)
    expect failure_of(cache.get(link)) == (404, "not_found")
  })
}

test "a lost file gets 503 until it's sent again" {
  with_server(() => {
    (york, _, acme) = set_up()
    lose(file_c)
    expect york.get(cover_path("penguin", "acme", file_c)).status() == 503
    expect send_cover(acme, "penguin", file_c).status() == 200
    expect york.get(cover_path("penguin", "acme", file_c)).bytes() == file_c
  })
}

// ## Placeholders

const withheld = (404, "placeholder")

test "a placeholder is withheld from a librarian, and their cache, unless their library clears it" {
  with_server(() => {
    (york, hull, acme) = set_up()
    link = cover_path("penguin", "acme", file_a)
    cache = york.with_header("if-none-match", york.get(link).header("etag"))
    expect rule_on(york, file_a, `{"verdict":"blocked"}`).status() == 200
    new_book("mort")
    new_cover(acme, "mort", file_a)
    for librarian in [york, cache, hull] { expect failure_of(librarian.get(link)) == withheld }

    expect rule_on(hull, file_a, `{"verdict":"cleared"}`).status() == 200
    expect hull.get(link).bytes() == file_a and failure_of(york.get(link)) == withheld

    cache_of_cleared = hull.with_header("if-none-match", hull.get(link).header("etag"))
    expect hull.delete("/library/rulings/{hash_of(file_a)}").status() == 204
    expect failure_of(cache_of_cleared.get(link)) == withheld

    remove_cover(acme, "mort", file_a)
    lose(file_a)
    expect failure_of(york.get(link)) == withheld
  })
}

test "a placeholder that's cleared for one work can be looked at only on that work's editions" {
  with_server(() => {
    (york, _, acme) = set_up()
    new_book("mort")
    for id in ["folio", "mort"] { new_cover(acme, id, art("blank")) }
    (on_emma, on_mort) =
      (cover_path("folio", "acme", art("blank")), cover_path("mort", "acme", art("blank")))
    expect rule_on(york, art("blank"), `{"verdict":"cleared","works":["emma"]}`).status() == 200
    expect york.get(on_emma).bytes() == art("blank") and failure_of(york.get(on_mort)) == withheld

    expect merge("works", "emma", "mort").status() == 200
    expect failure_of(york.get(on_emma)) == withheld
  })
}

// ## Looking during a change

type Change = resending | withdrawal | judgment

test "whatever befalls a cover, librarians are answered as just before it or just after" {
  set_time_limit(120s)
  change = each(Change.all)
  with_server(() => {
    (york, hull, acme) = set_up()
    new_book("mort")
    link = cover_path("penguin", "hull", file_b)
    replies = replies_during(york, link, () => match change {
      :resending => expect send_cover(hull, "penguin", file_b).status() == 200
      :withdrawal => remove_cover(hull, "penguin", file_b)
      :judgment => new_cover(acme, "mort", file_b)
    })

    after = york.get(link)
    expect after.status() == if change is :resending { 200 } else { 404 }
    for reply in replies {
      expect [(200, file_b), (after.status(), after.bytes())].has((reply.status(), reply.bytes()))
    }
  })
}
