// Steps that the scenes share. A scene runs the real server on a simulated network, disk and clock.
import codec
import json
import sha256
import tasks
import server/scenarios { Reply, TestClient, anonymous, as_user, main_host, wait }
import ./main

pub const operator_token = "the-operator's-long-token"

pub fn server_settings() -> List<Text> { ["OPERATOR_TOKEN={operator_token}"] }

pub fn with_server(scene: fn()) { scenarios.run(main.main, settings: server_settings(), scene) }

pub fn operator() -> TestClient {
  as_user("operator").with_header("authorization", "Bearer {operator_token}")
}

pub fn admit(id: Str, kind: Str) -> Reply {
  member = json.object().put("id", id).put("name", id).put("kind", kind)
  operator().post("/members", member.finish())
}

pub fn issue_key(member: Str) -> Reply {
  operator().post("/members/{member}/keys", json.object().put("holder", "{member}'s desk").finish())
}

pub fn client_with_key(issued: Reply, name: Str) -> TestClient {
  as_user(name).with_header("authorization", "Bearer {issued.text_at("key")}")
}

fn new_member(id: Str, kind: Str) -> TestClient {
  expect admit(id, kind).status() == 201
  client_with_key(issue_key(id), id)
}

pub fn new_library(id: Str) -> TestClient { new_member(id, "library") }
pub fn new_supplier(id: Str) -> TestClient { new_member(id, "supplier") }

pub fn new_series(id: Str) {
  expect operator().post("/series", json.object().put("id", id).put("title", id).finish()).status()
    == 201
}

pub fn new_work(id: Str, series: Text? = none) {
  work = json.object().put("id", id).put("title", id).put("series", series)
  expect operator().post("/works", work.finish()).status() == 201
}

pub fn new_edition(
  id: Str,
  work: Str,
  language: Str = "eng",
  format: Str = "print",
  version: Text? = none,
) {
  edition = json.object()
    .put("id", id)
    .put("work", work)
    .put("language", language)
    .put("format", format)
    .put("version", version)
  expect operator().post("/editions", edition.finish()).status() == 201
}

pub fn send_edition(cataloger: TestClient, id: Str, work: Str, isbns: List<Text>) -> Reply {
  edition = json.object().put("id", id).put("work", work).put("language", "eng")
  cataloger.post("/editions", edition.put("format", "print").put("isbns", isbns).finish())
}

pub fn set_isbns(edition: Str, isbns: List<Text>) -> Reply {
  operator().patch("/editions/{edition}", json.object().put("isbns", isbns).finish())
}

// Returns a different ISBN for each number, in its 13-digit form and then its 10-character one.
pub fn numbered_isbn(number: Int) -> (Text, Text) {
  body = number.zero_pad(9)
  digits = body.bytes.map(byte => Int(byte - '0'))
  long_sum = 38 + List.filled_by(9, i => digits[i] * if i % 2 == 0 { 3 } else { 1 }).sum()
  short_check = List.filled_by(9, i => digits[i] * (i + 1)).sum() % 11
  (
    "978{body}{(10 - long_sum % 10) % 10}",
    if short_check == 10 { "{body}X" } else { "{body}{short_check}" },
  )
}

// Adds the catalog that the tests of ISBNs start from, and returns York, Hull and Acme.
pub fn isbn_catalog() -> (TestClient, TestClient, TestClient) {
  york = new_library("york")
  for id in ["emma", "dune"] { new_work(id) }
  penguins: List<Text> = ["978-0-8044-2957-3", "0-14-143958-0", "080442957x"]
  expect send_edition(york, "penguin", "emma", penguins).status() == 201
  expect send_edition(york, "oxford", "emma", ["0 19 953552 3"]).status() == 201
  expect send_edition(york, "ace", "dune", ["9780441172719"]).status() == 201
  (york, new_library("hull"), new_supplier("acme"))
}

pub fn failure_of(reply: Reply) -> (Int, Text) { (reply.status(), reply.text_at("error")) }

// `kind` is "series" or "works".
pub fn merge(kind: Str, id: Str, into: Str) -> Reply {
  operator().post("/{kind}/{id}/merge", json.object().put("into", into).finish())
}

pub fn hash_of(file: [u8]) -> Text { codec.hex(sha256.sha256(file)) }

pub fn send_cover(source: TestClient, edition: Str, file: [u8]) -> Reply {
  source.call_with_bytes("POST", "/editions/{edition}/covers", file)
}

pub fn send_by_isbn(source: TestClient, isbn: Str, file: [u8]) -> Reply {
  source.call_with_bytes("POST", "/isbns/{isbn}/covers", file)
}

pub fn new_cover(source: TestClient, edition: Str, file: [u8]) {
  expect send_cover(source, edition, file).status() == 201
}

pub fn remove_cover(source: TestClient, edition: Str, file: [u8]) {
  expect source.delete("/editions/{edition}/covers/{source.name}/{hash_of(file)}").status() == 204
}

// Deletes the server's copy of a file, behind its back.
pub fn lose(file: [u8]) {
  main_host().edit_disk(disk => disk.files.retain((_, bytes) => not bytes.contains(file)))
}

// Returns the paths of the server's whole copies of a file, once it has deleted those it's done
// with.
pub fn copies_of(file: [u8]) -> List<Text> {
  wait(1m)
  main_host().edit_disk(disk => {
    disk.files.filter_map((path, bytes) => if bytes.contains(file) {
      some(copy path)
    } else {
      none
    })
  })
}

// Adds a work with one edition, which has the same id.
pub fn new_book(id: Str, series: Text? = none) {
  new_work(id, series)
  new_edition(id, id)
}

pub fn get_cover(library: Str, edition: Str) -> Reply {
  anonymous().get("/libraries/{library}/editions/{edition}/cover")
}

// Returns the file that a library's readers are sent for an edition, or none if it has no cover.
pub fn shown(library: Str, edition: Str) -> List<u8>? {
  reply = get_cover(library, edition)
  if reply.status() == 200 { return reply.bytes() }
  expect reply.status() == 404 and reply.text_at("error") == "no_cover"
  none
}

// Returns one field of each item in a list.
pub fn listed_at(path: Str, field: Str) -> List<Text> {
  json.parse(operator().get(path).body).at("items").items().map(it => it.at(field).text())
}

pub fn judged_files() -> List<Text> { listed_at("/placeholders", "file") }

// Returns how many covers the source has, and how many of them are placeholders.
pub fn track_record_of(source: TestClient) -> (Int, Int) {
  members = json.parse(source.get("/members").body)
  for member in members.at("items").items() {
    if member.at("id").text() == source.name {
      return (member.at("covers").int(), member.at("placeholders").int())
    }
  }

  panic("it's a member")
}

pub fn cover_path(edition: Str, source: Str, file: [u8]) -> Text {
  "/library/covers/{edition}/{source}/{hash_of(file)}"
}

pub fn rule_on(librarian: TestClient, file: [u8], ruling: Str) -> Reply {
  librarian.put("/library/rulings/{hash_of(file)}", ruling)
}

pub fn pin(librarian: TestClient, edition: Str, file: [u8]) -> Reply {
  librarian.put("/library/pins/{edition}", json.object().put("file", hash_of(file)).finish())
}

// Makes the change while several readers keep asking for `path`, and returns all that they get.
pub fn replies_during(reader: TestClient, path: Str, change: concurrent fn()) -> List<Reply> {
  by_task = simulate(only: [], () => {
    tasks.map_index(9, i => {
      if i > 0 { return List.filled_by(4, _ => reader.get(path)) }
      change()
      []
    })
  })

  by_task.flat_map(replies => replies)
}
