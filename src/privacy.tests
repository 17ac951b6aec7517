// Nobody else can tell what a library has set, except by the covers that it shows. Each test plays
// a scene with York's override and without it. The others then call every route, and have to get
// the same replies either way.
import server/scenarios { Reply, TestClient, anonymous }
import server/two_worlds
import ./picture_builders { art }
import ./scenes {
  cover_path, merge, new_book, new_cover, new_library, new_series, new_supplier, operator, pin,
  remove_cover, rule_on, send_by_isbn, set_isbns, with_server,
}

with scenarios

// Trying every mix of this route's three inputs is more than a test can hold, so the scene
// withdraws covers itself.
const withdrawal = "DELETE /editions/:edition/covers/:source/:file"

fn expect_hidden(make_override: concurrent fn(TestClient) -> Reply) {
  two_worlds.run(with_server, except: [withdrawal], worlds => {
    (york, hull, acme) = (new_library("york"), new_library("hull"), new_supplier("acme"))
    for id in ["emma", "mort"] { new_book(id) }
    books = [("emma", "9780141439587"), ("mort", "9780441172719")]
    for (id, isbn) in books { expect set_isbns(id, [isbn]).status() == 200 }
    for id in ["emma", "mort"] { new_cover(acme, id, art("blank")) }
    new_cover(acme, "emma", art("large"))
    new_cover(hull, "emma", art("small", 200, 300))
    made = worlds.secretly(york, [hull, acme, operator(), anonymous()], () => make_override(york))
    expect made.status() == 200

    for (source, file) in [(acme, art("blank")), (hull, art("small", 200, 300))] {
      remove_cover(source, "emma", file)
      new_cover(source, "emma", file)
    }

    expect send_by_isbn(acme, books[0].1, art("large")).status() == 200
    for id in ["austen", "twin"] { new_series(id) }
    new_book("twin", series: "twin")
    expect merge("series", "twin", "austen").status() == 200
    expect merge("works", "twin", "emma").status() == 200

    // Without a path that's known to work, these routes' queries are tried with every pair of
    // words, which is more than a test can hold.
    expect anonymous().get("/libraries/hull/isbns/{books[0].1}/cover").status() == 200
    expect anonymous().get("/libraries/hull/labels?isbns={books[0].1},{books[1].1}").status() == 200

    // A patch that names nothing shows which policy it started from.
    expect hull.patch("/library/policy", `{}`).status() == 200

    // York's own covers are public, so it ends by showing none in either world.
    expect york.patch("/library/policy", `{"min_width":65535}`).status() == 200
    for (edition, isbn) in books {
      worlds.also_get(["/isbns/{isbn}"])
      worlds.also_get(["/libraries/hull/isbns/{isbn}/cover", "/libraries/hull/isbns/{isbn}/label"])
      worlds.also_get(["/libraries/hull/editions/{edition}/cover"])
      worlds.also_get(["/libraries/hull/editions/{edition}/label"])
      worlds.also_get(["/library/explanations/{edition}"])
      for file in [art("blank"), art("large")] {
        worlds.also_get([cover_path(edition, "acme", file)])
      }
    }
  })
}

// Each of these overrides would change what Hull shows, if it were applied to Hull.
test "a library's policy is hidden from everyone else" {
  set_time_limit(5m)
  expect_hidden(york => york.patch("/library/policy", `{"blocked_sources":["acme"]}`))
}

test "a library's ruling and its note are hidden from everyone else" {
  set_time_limit(5m)
  expect_hidden(york => rule_on(york, art("blank"), `{"verdict":"cleared","note":"Ask Ann"}`))
}

test "a library's pin is hidden from everyone else" {
  set_time_limit(5m)
  expect_hidden(york => pin(york, "emma", art("small", 200, 300)))
}
