import json
import server/scenarios { TestClient, anonymous }
import ./picture_builders { art, jpeg_file, png_file }
import ./scenes {
  cover_path, failure_of, hash_of, lose, merge, new_book, new_cover, new_edition, new_library,
  new_supplier, new_work, operator, pin, remove_cover, replies_during, rule_on, send_cover, shown,
  with_server,
}

with scenarios

const large_png = png_file(120, 180)
const small_jpeg = jpeg_file(60, 90)
const tiny_png = png_file(6, 9)
const french_png = png_file(60, 90)

// Gives Emma's two editions their four covers, and returns York, Hull and Acme.
fn set_up() -> (TestClient, TestClient, TestClient) {
  (york, hull, acme) = (new_library("york"), new_library("hull"), new_supplier("acme"))
  new_work("emma")
  new_edition("penguin", "emma")
  new_edition("folio", "emma", language: "fre")
  new_cover(acme, "penguin", large_png)
  new_cover(hull, "penguin", small_jpeg)
  new_cover(acme, "penguin", tiny_png)
  new_cover(acme, "folio", french_png)
  (york, hull, acme)
}

test "a librarian looks at an outranked cover, which changes nothing until they pin it" {
  with_server(() => {
    (york, _, _) = set_up()
    reply = york.get(cover_path("penguin", "hull", small_jpeg))
    expect reply.status() == 200 and reply.bytes() == small_jpeg
    expect reply.header("content-type") == "image/jpeg"
    expect shown("york", "penguin") == large_png
    expect york.get("/library/pins").int_at("items.size") == 0

    expect pin(york, "penguin", small_jpeg).status() == 200
    expect shown("york", "penguin") == small_jpeg and shown("hull", "penguin") == large_png
  })
}

test "an explanation gives the path of each cover that it lists" {
  with_server(() => {
    (york, _, _) = set_up()
    explanation = york.get("/library/explanations/penguin")
    expect explanation.int_at("covers.size") == 4
    for i, (verdict, folder, file) in [
      ("chosen best_exact", "penguin/acme", large_png),
      ("outranked size", "penguin/hull", small_jpeg),
      ("refused too_small", "penguin/acme", tiny_png),
      ("refused other_language", "folio/acme", french_png),
    ] {
      entry = json.parse(explanation.json_at("covers.{i}"))
      expect "{entry.at("outcome").text()} {entry.at("reason").text()}" == verdict
      expect entry.at("image").text() == "/library/covers/{folder}/{hash_of(file)}"
      expect york.get(entry.at("image").text()).bytes() == file
    }

    expect not explanation.json_at("chosen").contains(`"image"`)
    expect anonymous().get("/libraries/york/editions/penguin/label").text_at("image")
      == "/libraries/york/editions/penguin/cover?from=penguin&file={hash_of(large_png)}"
  })
}

test "a librarian can look at a blocked file or source, which their readers still don't get" {
  with_server(() => {
    (york, _, _) = set_up()
    expect rule_on(york, large_png, `{"verdict":"blocked"}`).status() == 200
    expect york.patch("/library/policy", `{"blocked_sources":["hull"]}`).status() == 200
    expect shown("york", "penguin") is none and shown("hull", "penguin") == large_png
    for (source, file) in [("acme", large_png), ("hull", small_jpeg)] {
      expect york.get(cover_path("penguin", source, file)).bytes() == file
      expect shown("york", "penguin") is none and shown("hull", "penguin") == large_png
    }
  })
}

test "a path has to name a cover's own edition, source and file" {
  with_server(() => {
    (york, _, _) = set_up()
    new_edition("oxford", "emma")
    expect shown("york", "oxford") == large_png
    for wrong in [
      cover_path("penguin", "acme", small_jpeg),
      cover_path("penguin", "acme", french_png),
      cover_path("nowhere", "acme", large_png),
      cover_path("oxford", "acme", large_png),
      cover_path("Penguin", "acme", large_png),
      "/library/covers/penguin/acme/xyz",
      "/library/covers/penguin/acme",
      cover_path("penguin", "acme", large_png) + "/",
      cover_path("penguin", "acme", large_png) + "/more",
    ] {
      expect failure_of(york.get(wrong)) == (404, "not_found")
    }

    // The library redirects a path that has a doubled slash.
    expect york.get(cover_path("penguin/", "acme", large_png)).status() == 308
  })
}

test "only a library's key may look, whether or not there's such a cover" {
  with_server(() => {
    (_, _, acme) = set_up()
    for asked in [cover_path("penguin", "acme", large_png), "/library/covers/penguin/acme/xyz"] {
      expect anonymous().get(asked).status() == 401
      expect acme.get(asked).status() == 403 and operator().get(asked).status() == 403
    }
  })
}

test "a cache may keep the picture, and is told when its cover has been withdrawn" {
  is_on_another_edition = each(true, false)
  with_server(() => {
    (york, hull, _) = set_up()
    if is_on_another_edition { new_cover(hull, "folio", small_jpeg) }
    link = cover_path("penguin", "hull", small_jpeg)
    first = york.get(link)
    expect first.header("cache-control") == "private, no-cache"
    cache = york.with_header("if-none-match", first.header("etag"))
    expect cache.get(link).status() == 304
    expect anonymous().with_header("if-none-match", first.header("etag")).get(link).status() == 401

    remove_cover(hull, "penguin", small_jpeg)
    expect failure_of(cache.get(link)) == (404, "not_found")
  })
}

test "a lost file gets 503 until it's sent again" {
  with_server(() => {
    (york, _, acme) = set_up()
    lose(tiny_png)
    expect york.get(cover_path("penguin", "acme", tiny_png)).status() == 503
    expect send_cover(acme, "penguin", tiny_png).status() == 200
    expect york.get(cover_path("penguin", "acme", tiny_png)).bytes() == tiny_png
  })
}

// ## Placeholders

const withheld = (404, "placeholder")

test "a placeholder is withheld from a librarian, and their cache, unless their library clears it" {
  with_server(() => {
    (york, hull, acme) = set_up()
    link = cover_path("penguin", "acme", large_png)
    cache = york.with_header("if-none-match", york.get(link).header("etag"))
    expect rule_on(york, large_png, `{"verdict":"blocked"}`).status() == 200
    new_book("mort")
    new_cover(acme, "mort", large_png)
    for librarian in [york, cache, hull] { expect failure_of(librarian.get(link)) == withheld }

    expect rule_on(hull, large_png, `{"verdict":"cleared"}`).status() == 200
    expect hull.get(link).bytes() == large_png and failure_of(york.get(link)) == withheld

    cache_of_cleared = hull.with_header("if-none-match", hull.get(link).header("etag"))
    expect hull.delete("/library/rulings/{hash_of(large_png)}").status() == 204
    expect failure_of(cache_of_cleared.get(link)) == withheld

    remove_cover(acme, "mort", large_png)
    lose(large_png)
    expect failure_of(york.get(link)) == withheld
  })
}

test "a placeholder that's cleared for one work can be looked at only on that work's editions" {
  with_server(() => {
    (york, _, acme) = set_up()
    new_book("mort")
    for id in ["folio", "mort"] { new_cover(acme, id, art("blank")) }
    (on_emma, on_mort) =
      (cover_path("folio", "acme", art("blank")), cover_path("mort", "acme", art("blank")))
    expect rule_on(york, art("blank"), `{"verdict":"cleared","works":["emma"]}`).status() == 200
    expect york.get(on_emma).bytes() == art("blank") and failure_of(york.get(on_mort)) == withheld

    expect merge("works", "emma", "mort").status() == 200
    expect failure_of(york.get(on_emma)) == withheld
  })
}

// ## Looking during a change

type Change = resending | withdrawal | judgment

test "whatever befalls a cover, librarians are answered as just before it or just after" {
  set_time_limit(120s)
  change = each(Change.all)
  with_server(() => {
    (york, hull, acme) = set_up()
    new_book("mort")
    link = cover_path("penguin", "hull", small_jpeg)
    replies = replies_during(york, link, () => match change {
      :resending => expect send_cover(hull, "penguin", small_jpeg).status() == 200
      :withdrawal => remove_cover(hull, "penguin", small_jpeg)
      :judgment => new_cover(acme, "mort", small_jpeg)
    })

    after = york.get(link)
    expect after.status() == if change is :resending { 200 } else { 404 }
    for reply in replies {
      expect [(200, small_jpeg), (after.status(), after.bytes())].has(
        (reply.status(), reply.bytes())
      )
    }
  })
}
