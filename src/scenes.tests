// Steps that the scenes share. A scene runs the real server on a simulated network, disk and clock.
import json
import server/scenarios { Reply, TestClient, as_user }

pub const operator_token = "the-operator's-long-token"

pub fn operator() -> TestClient {
  as_user("operator").with_header("authorization", "Bearer {operator_token}")
}

pub fn admit(id: Str, kind: Str) -> Reply {
  operator()
    .post("/members", json.object().put("id", id).put("name", id).put("kind", kind).finish())
}
