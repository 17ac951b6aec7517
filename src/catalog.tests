import server/scenarios { anonymous }
import ./picture_builders { art }
import ./scenes {
  admit, failure_of, new_edition, new_library, new_series, new_supplier, new_work, operator,
  rule_on, with_server,
}

with scenarios

test "a library adds records, which any member can read" {
  with_server(() => {
    (york, acme) = (new_library("york"), new_supplier("acme"))
    work = `{"id":"mort","title":"Mort","series":"discworld"}`
    edition =
      `{"id":"mort-1","work":"mort","language":"eng","format":"print","version":null,"isbns":[]}`
    expect york.post("/works", work).text_at("field") == "series"
    expect york.post("/editions", edition).text_at("field") == "work"

    expect york.post("/series", `{"id":"discworld","title":"Discworld"}`).status() == 201
    expect acme.post("/works", work).status() == 403
    expect york.post("/works", work).status() == 201
    expect york.post("/editions", edition.replace("eng", "en")).status() == 400
    expect york.post("/editions", edition.replace("version", "verison")).status() == 400
    expect york.post("/editions", edition).status() == 201

    expect acme.get("/series/discworld").text_at("title") == "Discworld"
    expect acme.get("/works/mort").body == work.replace("}", `,"merged_into":null}`)
    expect acme.get("/editions/mort-1").body == edition
    expect acme.get("/works/mort/editions").json_at("items") == "[{edition}]"
    expect acme.get("/works/eric/editions").status() == 404
    expect anonymous().get("/works/mort").status() == 401
  })
}

test "only the operator changes a record, and a correction keeps the fields that it leaves out" {
  with_server(() => {
    york = new_library("york")
    new_series("discworld")
    new_work("mort", series: "discworld")
    new_edition("mort-1", "mort")

    expect york.post("/series", `{"id":"discworld","title":"x"}`).status() == 409
    expect york.post("/works", `{"id":"mort","title":"x"}`).status() == 409
    expect york.post("/editions", york.get("/editions/mort-1").body).status() == 409
    for path in ["/series/discworld", "/works/mort", "/editions/mort-1"] {
      expect york.patch(path, `{}`).status() == 403
    }

    expect operator().patch("/series/discworld", `{"title":"Disc"}`).text_at("title") == "Disc"
    expect operator().patch("/works/mort", `{"title":"Mort"}`).text_at("series") == "discworld"
    expect operator().patch("/works/mort", `{"series":null}`).json_at("series") == "null"
    expect operator().patch("/editions/mort-1", `{"work":"eric"}`).status() == 400
    expect operator().patch("/editions/mort-1", `{"language":"fre"}`).status() == 200
    expect york.get("/editions/mort-1").text_at("language") == "fre"
  })
}

test "a work's editions are listed by id, 1 to 500 at a time" {
  with_server(() => {
    york = new_library("york")
    new_work("emma")
    for id in ["e3", "e1", "e5", "e2", "e4"] { new_edition(id, "emma") }

    var query = "limit=2"
    pages: List<List<Text>> = [["e1", "e2"], ["e3", "e4"], ["e5"]]
    for i, ids in pages {
      page = york.get("/works/emma/editions?{query}")
      expect List.filled_by(page.int_at("items.size"), at => page.text_at("items.{at}.id")) == ids
      expect (page.json_at("next") == "null") == (i == 2)
      if i < 2 {
        query = "limit=2&from={page.text_at("next").percent_encode()}"
      }
    }

    for (limit, status) in [(0, 400), (500, 200), (501, 400)] {
      expect york.get("/works/emma/editions?limit={limit}").status() == status
    }
  })
}

test "an id that's in use, or one that's unknown, is refused in the same words everywhere" {
  with_server(() => {
    york = new_library("york")
    new_series("novels")
    new_work("emma")
    new_edition("e1", "emma")
    for reply in [
      admit("york", "library"),
      york.post("/series", `{"id":"novels","title":"Novels"}`),
      york.post("/works", `{"id":"emma","title":"Emma"}`),
      york.post("/editions", york.get("/editions/e1").body),
    ] {
      expect failure_of(reply) == (409, "taken") and reply.text_at("message") == "that id is in use"
    }

    for (reply, message) in [
      (
        york.post("/works", `{"id":"dune","title":"Dune","series":"nothing"}`),
        "series: isn't in the catalog",
      ),
      (
        rule_on(york, art("a"), `{"verdict":"blocked","works":["nothing"]}`),
        "works: must list only works",
      ),
      (
        york.patch("/library/policy", `{"blocked_sources":["nothing"]}`),
        "blocked_sources: must list only members",
      ),
    ] {
      expect failure_of(reply) == (400, "unknown") and reply.text_at("message") == message
      expect reply.text_at("field") == message.cut(':').0
    }
  })
}
