import server/scenarios { anonymous }
import ./scenes {
  new_edition, new_library, new_series, new_supplier, new_work, operator, with_server,
}

with scenarios

test "a library adds records, which any member can read" {
  with_server(() => {
    (york, acme) = (new_library("york"), new_supplier("acme"))
    work = `{"id":"mort","title":"Mort","series":"discworld"}`
    edition =
      `{"id":"mort-1","work":"mort","language":"eng","format":"print","version":null,"isbns":[]}`
    expect york.post("/works", work).text_at("field") == "series"
    expect york.post("/editions", edition).text_at("field") == "work"

    expect york.post("/series", `{"id":"discworld","title":"Discworld"}`).status() == 201
    expect acme.post("/works", work).status() == 403
    expect york.post("/works", work).status() == 201
    expect york.post("/editions", edition.replace("eng", "en")).status() == 400
    expect york.post("/editions", edition.replace("version", "verison")).status() == 400
    expect york.post("/editions", edition).status() == 201

    expect acme.get("/series/discworld").text_at("title") == "Discworld"
    expect acme.get("/works/mort").body == work.replace("}", `,"merged_into":null}`)
    expect acme.get("/editions/mort-1").body == edition
    expect acme.get("/works/mort/editions").json_at("items") == "[{edition}]"
    expect acme.get("/works/eric/editions").status() == 404
    expect anonymous().get("/works/mort").status() == 401
  })
}

test "only the operator changes a record, and a correction keeps the fields that it leaves out" {
  with_server(() => {
    york = new_library("york")
    new_series("discworld")
    new_work("mort", series: "discworld")
    new_edition("mort-1", "mort")

    expect york.post("/series", `{"id":"discworld","title":"x"}`).status() == 409
    expect york.post("/works", `{"id":"mort","title":"x"}`).status() == 409
    expect york.post("/editions", york.get("/editions/mort-1").body).status() == 409
    for path in ["/series/discworld", "/works/mort", "/editions/mort-1"] {
      expect york.patch(path, `{}`).status() == 403
    }

    expect operator().patch("/series/discworld", `{"title":"Disc"}`).text_at("title") == "Disc"
    expect operator().patch("/works/mort", `{"title":"Mort"}`).text_at("series") == "discworld"
    expect operator().patch("/works/mort", `{"series":null}`).json_at("series") == "null"
    expect operator().patch("/editions/mort-1", `{"work":"eric"}`).status() == 400
    expect operator().patch("/editions/mort-1", `{"language":"fre"}`).status() == 200
    expect york.get("/editions/mort-1").text_at("language") == "fre"
  })
}
