// Steps that the scenes share. A scene runs the real server on a simulated network, disk and clock.
import json
import server/scenarios { Reply, TestClient, as_user }
import ./main

const operator_token = "the-operator's-long-token"

pub fn with_server(scene: fn()) {
  scenarios.run(main.main, settings: ["OPERATOR_TOKEN={operator_token}"], scene)
}

pub fn operator() -> TestClient {
  as_user("operator").with_header("authorization", "Bearer {operator_token}")
}

pub fn admit(id: Str, kind: Str) -> Reply {
  member = json.object().put("id", id).put("name", id).put("kind", kind)
  operator().post("/members", member.finish())
}

pub fn issue_key(member: Str) -> Reply {
  operator().post("/members/{member}/keys", json.object().put("holder", "{member}'s desk").finish())
}

pub fn holder_of(issued: Reply, name: Str) -> TestClient {
  as_user(name).with_header("authorization", "Bearer {issued.text_at("key")}")
}

fn new_member(id: Str, kind: Str) -> TestClient {
  expect admit(id, kind).status() == 201
  holder_of(issue_key(id), id)
}

pub fn new_library(id: Str) -> TestClient { new_member(id, "library") }
pub fn new_supplier(id: Str) -> TestClient { new_member(id, "supplier") }

pub fn new_series(id: Str) {
  expect operator().post("/series", json.object().put("id", id).put("title", id).finish()).status()
    == 201
}

pub fn new_work(id: Str, series: Text? = none) {
  work = json.object().put("id", id).put("title", id).put("series", series)
  expect operator().post("/works", work.finish()).status() == 201
}

pub fn new_edition(
  id: Str,
  work: Str,
  language: Str = "eng",
  format: Str = "print",
  version: Text? = none,
) {
  edition = json.object()
    .put("id", id)
    .put("work", work)
    .put("language", language)
    .put("format", format)
    .put("version", version)
  expect operator().post("/editions", edition.finish()).status() == 201
}
