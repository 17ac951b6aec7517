import server/scenarios { anonymous, kill, start }
import ./scenes { admit, operator_token }

fn with_server(scene: fn()) {
  scenarios.run(main, settings: ["OPERATOR_TOKEN={operator_token}"], scene)
}

test "only the operator admits a member, and each id is used once" with scenarios {
  with_server(() => {
    new = `{"id":"york","name":"York Library","kind":"library"}`
    expect anonymous().post("/members", new).status() == 401
    expect admit("york", "library").status() == 201
    expect admit("York", "library").status() == 400

    kill()
    start([])
    expect admit("york", "supplier").status() == 409
  })
}
