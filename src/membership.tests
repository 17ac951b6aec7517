import json
import server/scenarios { anonymous, checkpoint, fill_in_path, kill, served_routes, start }
import ./scenes {
  admit, client_with_key, issue_key, new_library, operator, operator_token, with_server,
}

with scenarios

test "only the operator admits a member, and each id is used once" {
  with_server(() => {
    new = `{"id":"york","name":"York Library","kind":"library"}`
    expect anonymous().post("/members", new).status() == 401
    expect new_library("hull").post("/members", new).status() == 403
    expect admit("york", "library").status() == 201
    expect admit("York", "library").status() == 400

    kill()
    start([])
    expect admit("york", "supplier").status() == 409
    expect operator().get("/members").text_at("items.1.kind") == "library"
  })
}

test "a key works until it's revoked, and the member's other keys go on working" {
  with_server(() => {
    york = new_library("york")
    issued = issue_key("york")
    spare = client_with_key(issued, "spare")
    expect spare.get("/members").status() == 200
    expect operator().get("/members/york/keys").int_at("items.size") == 2
    expect not operator().get("/members/york/keys").contains(issued.text_at("key"))

    path = "/members/york/keys/{issued.text_at("id")}"
    expect york.delete(path).status() == 403
    expect operator().delete(path).status() == 204
    expect operator().delete(path).status() == 404
    expect spare.get("/members").status() == 401
    expect york.get("/members").status() == 200
    expect issue_key("nobody").status() == 404
  })
}

test "the log says which key was issued and revoked" {
  with_server(() => {
    _ = new_library("york")
    since = checkpoint()
    id = issue_key("york").text_at("id")
    expect operator().delete("/members/york/keys/{id}").status() == 204
    expect since.was_logged("issued key {id} to york")
    expect since.was_logged("revoked key {id} of york")
  })
}

test "a key that's given in place of its id isn't logged" {
  with_server(() => {
    _ = new_library("york")
    (since, key) = (checkpoint(), issue_key("york").text_at("key"))
    expect operator().delete("/members/york/keys/{key}").status() == 404
    expect not since.was_logged(key)
  })
}

test "no secret is logged, wherever it's put in a request about members or keys" {
  with_server(() => {
    since = checkpoint()
    york = new_library("york")
    secret: Text = each(issue_key("york").text_at("key"), operator_token)
    routes = served_routes().filter(((_, pattern)) => pattern.starts_with("/members"))
    expect routes.size >= 5
    for (method, pattern) in routes {
      body = if method == "POST" { json.object().put("holder", secret).finish() } else { "" }
      for path in fill_in_path(pattern, ["york", secret]) {
        for caller in [operator(), york, anonymous()] { _ = caller.call(method, path, body) }
      }
    }

    expect not since.was_logged(secret)
  })
}
