// Tests of the whole server: what survives a failure, and who may use each route.
import tasks
import server/access_test { Customer }
import server/request_search
import server/scenarios { TestClient, power_loss, set_disk_fault, start, wait }
import ./picture_builders { art }
import ./scenes {
  cover_path, failure_of, client_with_key, issue_key, lose, merge, new_book, new_cover, new_edition,
  new_library, new_series, new_supplier, numbered_isbn, operator, pin, remove_cover, rule_on,
  send_by_isbn, send_cover, send_edition, server_settings, set_isbns, shown, track_record_of,
  with_server,
}

with scenarios

test "covers, judgments and overrides outlast a power failure" {
  with_server(() => {
    (york, hull) = (new_library("york"), new_library("hull"))
    for id in ["emma", "mort"] { new_book(id) }
    new_cover(york, "emma", art("blank"))
    new_cover(hull, "mort", art("blank"))
    expect rule_on(york, art("blank"), `{"verdict":"cleared"}`).status() == 200

    // The copy on disk was York's, and Hull's cover still needs it.
    remove_cover(york, "emma", art("blank"))
    power_loss()
    start([])
    expect shown("york", "mort") == art("blank") and shown("hull", "mort") is none
  })
}

// This runs many times, with a crash, a power loss, a full disk or a failed sync at each write and
// sync in turn.
test "whatever fails, an acknowledged upload is kept, and a placeholder is saved with its judgment" {
  set_time_limit(120s)
  with_server(() => {
    (york, acme) = (new_library("york"), new_supplier("acme"))
    for id in ["emma", "mort", "dune"] { new_book(id) }
    new_cover(acme, "dune", art("blank"))
    uploads = [("emma", art("emma")), ("mort", art("blank"))]
    replies = simulate(() => tasks.map_index(2, i => send_cover(acme, uploads[i].0, uploads[i].1)))

    if replies[0].end is :status(201) { expect shown("york", "emma") == art("emma") }
    is_saved = york.get("/editions/mort/covers").int_at("items.size") == 1
    if replies[1].end is :status(201) { expect is_saved }
    expect shown("york", "mort") is none and (shown("york", "dune") is none) == is_saved

    // A client that got no reply can't tell if its cover was saved, so it sends it again.
    for (edition, file) in uploads { expect send_cover(acme, edition, file).status() is 200 | 201 }
    expect shown("york", "emma") == art("emma")
    expect track_record_of(acme) == (3, 2)
  })
}

test "an upload keeps its file when the only other cover with it is withdrawn at the same time" {
  with_server(() => {
    (york, acme) = (new_library("york"), new_supplier("acme"))
    new_book("emma")
    new_cover(acme, "emma", art("emma"))
    simulate(only: [], () => {
      _ = tasks.map_index(2, i => {
        if i == 0 {
          remove_cover(acme, "emma", art("emma"))
        } else {
          new_cover(york, "emma", art("emma"))
        }
      })
    })

    expect shown("york", "emma") == art("emma")
  })
}

test "a key that's revoked while its upload is arriving saves nothing" {
  with_server(() => {
    york = new_library("york")
    new_book("emma")
    issued = issue_key("york")
    statuses = tasks.map_index(2, i => {
      if i == 0 {
        return send_cover(client_with_key(issued, "spare").with_slow_body(4s), "emma", art("a"))
          .status()
      }

      wait(1s)
      operator().delete("/members/york/keys/{issued.text_at("id")}").status()
    })

    expect statuses == [401, 204] and york.get("/editions/emma/covers").int_at("items.size") == 0
  })
}

// This upload has already been let in, so only `check_caller` can stop it.
test "a key that's revoked while its upload is being written to disk saves nothing" {
  with_server(() => {
    york = new_library("york")
    new_book("emma")
    issued = issue_key("york")
    set_disk_fault(:slow(1s))
    replies = tasks.map_index(2, i => {
      if i == 0 {
        return send_cover(client_with_key(issued, "spare"), "emma", art("a"))
      }

      wait(500ms)
      operator().delete("/members/york/keys/{issued.text_at("id")}")
    })

    set_disk_fault(:ok)
    expect failure_of(replies[0]) == (401, "key_revoked") and replies[1].status() == 204
    expect york.get("/editions/emma/covers").int_at("items.size") == 0
  })
}

test "the server won't start without an operator's token of at least 16 bytes" {
  settings = each<List<Text>>([], ["OPERATOR_TOKEN=only-fifteen-ab"])
  scenarios.run(main, autostart: false, settings: settings, () => {
    ended = scenarios.run_command("")
    expect ended.exit_code == 2 and ended.stderr.contains("OPERATOR_TOKEN")
  })
}

// ## Each member's share of the disk

expect file_quota.max_bytes_per_owner == 200 * 1024 * 1024 * 1024
expect file_quota.max_files_per_owner == 2_000_000

// Runs `scene` on a server where a member has room for two files, by their size or their number.
// The scene is given the status and the code with which a third is refused.
fn with_room_for_two(scene: fn((Int, Text))) {
  (quota, refusal) = each(
    (attachments.Options { max_bytes_per_owner: 2 * art("a").size }, (403, "over_quota")),
    (attachments.Options { max_files_per_owner: 2 }, (507, "too_many_files")),
  )

  scenarios.run(() => main_with(quota), settings: server_settings(), () => scene(refusal))
}

fn main_with(quota: attachments.Options) -> u8 {
  run(quota)
  0
}

test "a member's files are limited, even across a restart, until it withdraws one" {
  with_room_for_two(refusal => {
    (york, acme) = (new_library("york"), new_supplier("acme"))
    new_book("emma")
    for name in ["a", "b"] { new_cover(acme, "emma", art(name)) }
    expect failure_of(send_cover(acme, "emma", art("c"))) == refusal
    expect send_cover(acme, "emma", art("a")).status() == 200
    expect acme.get("/editions/emma/covers").int_at("items.size") == 2
    new_cover(york, "emma", art("d"))

    power_loss()
    start([])
    expect failure_of(send_cover(acme, "emma", art("c"))) == refusal
    remove_cover(acme, "emma", art("a"))
    new_cover(acme, "emma", art("c"))
  })
}

test "a file that several send counts against the first, for as long as any cover has it" {
  with_room_for_two(refusal => {
    (york, acme) = (new_library("york"), new_supplier("acme"))
    new_book("emma")
    for name in ["a", "b"] { new_cover(acme, "emma", art(name)) }
    for name in ["a", "c", "d", "b"] { new_cover(york, "emma", art(name)) }

    remove_cover(acme, "emma", art("a"))
    expect failure_of(send_cover(acme, "emma", art("e"))) == refusal
    remove_cover(york, "emma", art("a"))
    new_cover(acme, "emma", art("e"))
  })
}

test "a restored file still counts once, against its first sender, even if nobody has room left" {
  is_first_sender = each(true, false)
  with_room_for_two(refusal => {
    (york, acme) = (new_library("york"), new_supplier("acme"))
    for id in ["emma", "mort"] { new_book(id) }
    for name in ["a", "b"] { new_cover(acme, "emma", art(name)) }
    for name in ["c", "d"] { new_cover(york, "mort", art(name)) }
    lose(art("a"))
    new_edition("emma-2", "emma")
    new_cover(if is_first_sender { acme } else { york }, "emma-2", art("a"))
    expect shown("york", "emma") == art("a")

    for member in [york, acme] {
      expect failure_of(send_cover(member, "emma", art("e"))) == refusal
    }

    remove_cover(york, "mort", art("c"))
    new_cover(york, "mort", art("e"))
    remove_cover(acme, "emma", art("b"))
    new_cover(acme, "emma", art("f"))
  })
}

test "uploads that arrive at once don't get a member past its quota" {
  with_room_for_two(refusal => {
    acme = new_supplier("acme")
    new_book("emma")
    new_cover(acme, "emma", art("a"))
    replies =
      simulate(only: [], () => tasks.map_index(2, i => send_cover(acme, "emma", art("{i}"))))
    expect replies.filter(it => it.status() != 201).map(it => failure_of(it)) == [refusal]
    expect acme.get("/editions/emma/covers").int_at("items.size") == 2
  })
}

// ## Who may use each route

// A customer is a library, with some of everything that a library can have.
fn set_up_customer(name: Str) -> Customer {
  librarian = new_library(name)
  (book, other, blank) = ("{name}-book", "{name}-other", art("{name}'s blank"))
  for id in ["{name}-series", "{name}-twin"] { new_series(id) }
  new_book(book, series: "{name}-twin")
  expect merge("series", "{name}-twin", "{name}-series").status() == 200
  new_book(other)
  (isbn, _) = numbered_isbn(name.bytes.sum(byte => Int(byte)))
  expect send_edition(librarian, "{name}-reprint", book, [isbn]).status() == 201
  expect set_isbns("{name}-reprint", [isbn]).status() == 200
  new_cover(librarian, book, art(name))
  expect send_by_isbn(librarian, isbn, art(name)).status() == 201
  for id in [book, other] { new_cover(librarian, id, blank) }
  expect rule_on(librarian, blank, "\{\"verdict\":\"cleared\",\"note\":\"{name}'s note\"}").status()
    == 200
  expect librarian.get(cover_path(book, name, art(name))).status() == 200
  expect pin(librarian, book, art(name)).status() == 200
  expect librarian.patch("/library/policy", "\{\"preferred_sources\":[\"{name}\"]}").status() == 200

  issued = issue_key(name)
  revoke = operator().new_request("DELETE", "/members/{name}/keys/{issued.text_at("id")}", "")
  Customer {
    people: [librarian],
    staff: [operator()],
    staff_only: [
      "POST /members",
      "/members/:member/*",
      "PATCH /series/:id",
      "PATCH /works/:id",
      "PATCH /editions/:id",
      "POST /series/:id/merge",
      "POST /works/:id/merge",
    ],
    leavers: [(client_with_key(issued, "{name}'s spare"), revoke)],
  }
}

// The catalog and its covers are shared, so any member can read them and add to them. What's kept
// apart is each library's policy and overrides, and the right to withdraw a cover.
test "each route keeps libraries apart" {
  set_time_limit(5m)
  access_test.run(with_server, set_up_customer, [
    :shared("GET /members"),
    :shared("GET /series/:id"),
    :shared("GET /works/*"),
    :shared("GET /editions/*"),
    :shared("GET /isbns/:isbn"),
    :shared("GET /files/:file/covers"),
    :shared("GET /placeholders"),
    :shared("GET /libraries/*"),
    :shared("GET /library/covers/*"),
    :shared_input("GET /library/explanations/:edition", "edition"),
    :shared_input("POST /works", "series"),
    :shared_input("POST /editions", "work"),
    :shared_input("POST /editions/:edition/covers", "edition"),
    :shared_input("POST /isbns/:isbn/covers", "isbn"),
    :shared_input("PUT /library/pins/:edition", "edition"),
    :shared_input("PUT /library/pins/:edition", "file"),
    :shared_input("PUT /library/rulings/:file", "file"),

    // An item of a list has no name. These lists hold works and sources, which are shared.
    :shared_input("PUT /library/rulings/:file", ""),
    :shared_input("PATCH /library/policy", ""),
  ])
}

// This sends thousands of generated requests, and fails if one breaks a rule in `State.rules`,
// causes a panic or gets a 500.
test "no sequence of requests breaks a rule" (seed: request_search.Seed) {
  set_time_limit(120s)
  request_search.run(with_server, seed, set_up_customer)
}
