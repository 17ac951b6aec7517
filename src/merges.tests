// Tests of merging duplicate series and works.
import json
import tasks
import server/scenarios { Reply, TestClient, anonymous, kill, start }
import ./picture_builders { art, file_a, file_b }
import ./scenes {
  cover_path, get_cover, hash_of, judged_files, listed_at, merge, new_book, new_cover, new_edition,
  new_library, new_series, new_supplier, new_work, operator, pin, rule_on, send_cover, send_edition,
  shown, track_record_of, with_server,
}

with scenarios

fn moved_by(reply: Reply) -> Int {
  expect reply.status() == 200
  reply.int_at("moved")
}

fn editions_in(work: Str) -> List<Text> { listed_at("/works/{work}/editions", "id") }

fn is_served(edition: Str, file: [u8], label: Str) -> Bool {
  shown("york", edition) == file and get_cover("york", edition).header("cover-match") == label
}

test "works that share artwork keep it when their series is merged into another" {
  with_server(() => {
    (york, acme) = (new_library("york"), new_supplier("acme"))
    for id in ["disc", "discworld"] { new_series(id) }
    for id in ["mort", "sourcery"] { new_book(id, series: "disc") }
    new_book("eric", series: "discworld")
    for id in ["mort", "sourcery"] { new_cover(acme, id, file_a) }

    expect merge("series", "disc", "discworld").body == `{"moved":2}`
    for id in ["mort", "sourcery"] {
      expect york.get("/works/{id}").text_at("series") == "discworld"
      expect is_served(id, file_a, "exact")
    }

    expect judged_files().is_empty() and shown("york", "eric") is none
    expect york.get("/series/disc").status() == 200
    expect moved_by(merge("series", "disc", "discworld")) == 0
  })
}

test "editions that share artwork keep it when their work is merged into another, and lend it" {
  with_server(() => {
    york = new_library("york")
    for id in ["emma-dup", "emma"] { new_work(id) }
    for id in ["e1", "e2"] {
      new_edition(id, "emma-dup")
      new_cover(york, id, file_a)
    }

    new_edition("e3", "emma")
    expect moved_by(merge("works", "emma-dup", "emma")) == 2
    expect judged_files().is_empty()
    expect is_served("e1", file_a, "exact") and is_served("e2", file_a, "exact")
    expect is_served("e3", file_a, "borrowed")
    expect editions_in("emma-dup").is_empty() and editions_in("emma") == ["e1", "e2", "e3"]
  })
}

test "a merge judges a file that it leaves on unrelated books, and no other" {
  with_server(() => {
    (york, acme) = (new_library("york"), new_supplier("acme"))
    new_series("disc")
    for id in ["mort", "sourcery"] { new_book(id, series: "disc") }
    new_edition("mort-2", "mort")
    new_work("emma")
    for id in ["mort", "sourcery"] { new_cover(acme, id, file_a) }
    for id in ["mort", "mort-2"] { new_cover(acme, id, file_b) }

    expect moved_by(merge("works", "mort", "emma")) == 2
    expect judged_files() == [hash_of(file_a)]
    expect track_record_of(acme) == (4, 2)
    expect shown("york", "mort") == file_b and shown("york", "mort-2") == file_b
    expect shown("york", "sourcery") is none
    expect york.get("/works/emma").json_at("series") == "null"
  })
}

test "only the operator merges, and only one known record into another" {
  kind = each("series", "works")
  with_server(() => {
    (york, acme) = (new_library("york"), new_supplier("acme"))
    for id in ["emma", "mort"] {
      new_series(id)
      new_book(id, series: id)
    }

    (path, body) = ("/{kind}/emma/merge", `{"into":"mort"}`)
    expect york.post(path, body).status() == 403 and acme.post(path, body).status() == 403
    expect anonymous().post(path, body).status() == 401
    for into in ["emma", "nothing"] {
      expect merge(kind, "nothing", into).status() == 404
      refusal = merge(kind, "emma", into)
      expect refusal.status() == 400 and refusal.text_at("field") == "into"
    }

    expect operator().post(path, `{}`).status() == 400
    expect york.get("/works/emma").text_at("series") == "emma" and editions_in("emma") == ["emma"]
  })
}

test "pins follow their editions, but a clearance that's limited to the emptied work doesn't" {
  with_server(() => {
    york = new_library("york")
    for id in ["emma-dup", "emma", "mort"] { new_book(id) }
    new_edition("pinned", "emma-dup")
    for id in ["emma-dup", "mort"] { new_cover(york, id, art("blank")) }
    for file in [file_a, file_b] { new_cover(york, "pinned", file) }
    expect pin(york, "pinned", file_b).status() == 200
    expect rule_on(york, art("blank"), `{"verdict":"cleared","works":["emma-dup"]}`).status() == 200
    expect shown("york", "emma-dup") == art("blank")
    overrides = (york.get("/library/rulings").body, york.get("/library/pins").body)

    expect moved_by(merge("works", "emma-dup", "emma")) == 2
    expect (york.get("/library/rulings").body, york.get("/library/pins").body) == overrides
    expect shown("york", "pinned") == file_b and is_served("emma-dup", file_a, "borrowed")
  })
}

test "whatever fails, a merge is saved with its judgments, or not at all" {
  set_time_limit(120s)
  with_server(() => {
    york = new_library("york")
    for id in ["disc", "discworld"] { new_series(id) }
    for id in ["mort", "eric"] { new_book(id, series: "disc") }
    new_edition("mort-2", "mort")
    new_work("emma")
    for id in ["mort", "eric"] { new_cover(york, id, file_a) }
    for id in ["mort", "mort-2"] { new_cover(york, id, file_b) }
    merges = [("series", "disc", "discworld"), ("works", "mort", "emma")]
    replies = simulate(() => tasks.map_index(2, i => merge(merges[i].0, merges[i].1, merges[i].2)))

    series = york.get("/works/mort").text_at("series")
    expect york.get("/works/eric").text_at("series") == series
    if replies[0].end is :status(200) { expect series == "discworld" }
    expect (holder_of("series", "disc") == "discworld") == (series == "discworld")
    expect (holder_of("works", "mort") == "emma") == not editions_in("emma").is_empty()
    if editions_in("emma").is_empty() {
      expect replies[1].end is not :status(200) and judged_files().is_empty()
    } else {
      expect editions_in("emma") == ["mort", "mort-2"] and judged_files() == [hash_of(file_a)]
    }
  })
}

test "two works that are merged into each other at once, during an upload, end up as one" {
  with_server(() => {
    york = new_library("york")
    for id in ["emma", "twin"] { new_book(id) }
    new_edition("emma-2", "emma")
    new_cover(york, "emma", file_a)
    replies = simulate(only: [], () => tasks.map_index(3, i => match i {
      0 => merge("works", "emma", "twin")
      1 => merge("works", "twin", "emma")
      else => send_cover(york, "emma-2", file_a)
    }))

    (holder, refused) = if replies[0].status() == 200 { ("twin", 1) } else { ("emma", 0) }
    expect replies[1 - refused].status() == 200 and is_sent_to(holder, replies[refused])
    expect replies[2].status() == 201
    expect [editions_in("emma").size, editions_in("twin").size].sorted() == [0, 3]
    expect judged_files().is_empty() and is_served("twin", file_a, "borrowed")
  })
}

// ## Records that have been merged

fn holder_of(kind: Str, id: Str) -> Text? {
  json.parse(operator().get("/{kind}/{id}").body).at("merged_into").opt_text()
}

fn new_records(ids: [Str]) {
  for id in ids {
    new_series(id)
    new_book(id, series: id)
  }
}

test "a merged record names its holder, through later merges and a crash" {
  (kind, other_kind) = each(("series", "works"), ("works", "series"))
  with_server(() => {
    ids = ["emma-dup", "emma", "austen", "dune"]
    new_records(ids)
    expect moved_by(merge(kind, "emma-dup", "emma")) == 1
    expect ids.map(id => holder_of(kind, id)) == ["emma", none, none, none]

    expect moved_by(merge(kind, "emma", "austen")) == 2
    kill()
    start([])
    expect ids.map(id => holder_of(kind, id)) == ["austen", "austen", none, none]
    expect ids.all(id => holder_of(other_kind, id) is none)
  })
}

test "only a merge sets a record's holder, and a correction keeps it" {
  kind = each("series", "works")
  with_server(() => {
    new_records(["disc", "discworld", "dune"])
    expect moved_by(merge(kind, "disc", "discworld")) == 1
    corrected = operator().patch("/{kind}/disc", `{"title":"Disc"}`)
    expect corrected.status() == 200 and corrected.text_at("merged_into") == "discworld"

    for id in ["disc", "dune"] {
      for holder in [`"discworld"`, "null"] {
        expect operator().patch("/{kind}/{id}", `{"merged_into":` + holder + "}").status() == 400
      }
    }

    expect holder_of(kind, "disc") == "discworld" and holder_of(kind, "dune") is none
    record = operator().get("/{kind}/dune").body.replace(`"id":"dune"`, `"id":"new"`)
    refused = operator().post("/{kind}", record.replace("null", `"discworld"`))
    expect refused.status() == 400 and refused.text_at("field") == "merged_into"
    added = operator().post("/{kind}", record)
    expect added.status() == 201 and added.body == record and added.json_at("merged_into") == "null"
  })
}

fn is_sent_to(holder: Str, reply: Reply) -> Bool {
  reply.status() == 409
    and reply.text_at("error") == "merged"
    and reply.text_at("message").ends_with(" {holder}")
}

test "a merged work takes no edition, so the book's usual cover isn't judged" {
  with_server(() => {
    (_, hull, acme) = (new_library("york"), new_library("hull"), new_supplier("acme"))
    for id in ["emma-dup", "emma"] { new_work(id) }
    new_edition("e1", "emma-dup")
    new_edition("e2", "emma")
    new_cover(acme, "e2", file_a)
    expect moved_by(merge("works", "emma-dup", "emma")) == 1

    expect is_sent_to("emma", send_edition(hull, "e3", "emma-dup", []))
    expect is_sent_to("emma", operator().patch("/editions/e2", `{"work":"emma-dup"}`))
    expect is_sent_to("emma", merge("works", "emma", "emma-dup"))
    expect editions_in("emma-dup").is_empty() and editions_in("emma") == ["e1", "e2"]

    expect send_edition(hull, "e3", "emma", []).status() == 201
    new_cover(acme, "e3", file_a)
    expect judged_files().is_empty() and is_served("e3", file_a, "exact")
  })
}

test "a merged series takes no work" {
  with_server(() => {
    hull = new_library("hull")
    for id in ["disc", "discworld", "empty"] { new_series(id) }
    new_work("mort", series: "disc")
    new_work("eric")
    expect moved_by(merge("series", "disc", "discworld")) == 1

    added = hull.post("/works", `{"id":"sourcery","title":"Sourcery","series":"disc"}`)
    expect is_sent_to("discworld", added) and hull.get("/works/sourcery").status() == 404
    expect is_sent_to("discworld", operator().patch("/works/eric", `{"series":"disc"}`))
    for id in ["discworld", "empty"] { expect is_sent_to("discworld", merge("series", id, "disc")) }
    expect hull.get("/works/eric").json_at("series") == "null"
    expect hull.get("/works/mort").text_at("series") == "discworld"
  })
}

test "a merged record can be merged again only into its holder, and a 404 or a 400 comes first" {
  kind = each("series", "works")
  with_server(() => {
    ids = ["emma-dup", "emma", "austen", "dune"]
    new_records(ids)
    expect moved_by(merge(kind, "emma-dup", "emma")) == 1
    expect moved_by(merge(kind, "emma", "austen")) == 2

    expect merge(kind, "emma-dup", "austen").body == `{"moved":0}`
    for into in ["emma", "dune"] { expect is_sent_to("austen", merge(kind, "emma-dup", into)) }
    expect is_sent_to("austen", merge(kind, "dune", "emma"))
    for into in ["emma-dup", "nothing"] { expect merge(kind, "emma-dup", into).status() == 400 }
    expect merge(kind, "nothing", "emma-dup").status() == 404
    expect ids.map(id => holder_of(kind, id)) == ["austen", "austen", none, none]
  })
}

test "a merged work stays in its series, and a merge of two merged works names the holder of into" {
  with_server(() => {
    for id in ["novels", "classics"] { new_series(id) }
    for id in ["emma-dup", "emma"] { new_work(id, series: "novels") }
    for id in ["arrakis", "dune"] { new_work(id) }
    for (id, into) in [("emma-dup", "emma"), ("arrakis", "dune")] {
      expect moved_by(merge("works", id, into)) == 0
    }

    expect is_sent_to("dune", merge("works", "emma-dup", "arrakis"))
    expect merge("series", "novels", "classics").body == `{"moved":2}`
    expect operator().get("/works/emma-dup").text_at("series") == "classics"
    expect holder_of("works", "emma-dup") == "emma"
  })
}

test "a book that's put into a record as it's merged is either moved or refused" {
  set_time_limit(120s)
  (kind, books, field) = each(("series", "works", "series"), ("works", "editions", "work"))
  with_server(() => {
    hull = new_library("hull")
    new_records(["emma-dup", "emma", "dune"])
    book = hull.get("/{books}/emma-dup").body.replace(`"id":"emma-dup"`, `"id":"new"`)
    replies = simulate(only: [], () => tasks.map_index(3, i => match i {
      0 => merge(kind, "emma-dup", "emma")
      1 => hull.post("/{books}", book)
      else => operator().patch("/{books}/dune", json.object().put(field, "emma-dup").finish())
    }))

    (is_added, is_corrected) = (replies[1].status() == 201, replies[2].status() == 200)
    expect moved_by(replies[0]) == [true, is_added, is_corrected].count(it => it)
    if is_added {
      expect hull.get("/{books}/new").text_at(field) == "emma"
    } else {
      expect is_sent_to("emma", replies[1]) and hull.get("/{books}/new").status() == 404
    }

    expect is_corrected or is_sent_to("emma", replies[2])
    expect hull.get("/{books}/dune").text_at(field) == if is_corrected { "emma" } else { "dune" }
  })
}

// ## Rulings that name a merged work

test "a block that names a merged work applies to all of its holder's editions, and no others" {
  with_server(() => {
    (york, _, acme) = (new_library("york"), new_library("hull"), new_supplier("acme"))
    new_series("novels")
    for id in ["emma-dup", "emma", "persuasion", "austen"] { new_work(id, series: "novels") }
    for (id, work) in [("e1", "emma-dup"), ("e2", "emma"), ("p1", "persuasion")] {
      new_edition(id, work)
    }

    for id in ["e1", "p1"] { new_cover(acme, id, file_a) }
    expect rule_on(york, file_a, `{"verdict":"blocked","works":["emma-dup"]}`).status() == 200

    for (id, into) in [("emma-dup", "emma"), ("emma", "austen")] {
      expect merge("works", id, into).status() == 200
      expect shown("york", "e1") is none and shown("york", "e2") is none
      expect york.get("/library/explanations/e1").text_at("covers.0.reason") == "blocked_file"
      expect is_served("p1", file_a, "exact")
      expect york.get("/library/rulings").json_at("items.0.works") == `["emma-dup"]`
      for (edition, label) in [("e1", "exact"), ("e2", "borrowed")] {
        expect shown("hull", edition) == file_a
        expect get_cover("hull", edition).header("cover-match") == label
      }
    }
  })
}

test "a block can name a work that's already merged, however many covers and merges its holder has" {
  (cover_count, merge_count) = (each(1..=3), each(1..=3))
  with_server(() => {
    york = new_library("york")
    for id in ["emma", "dune", "dune-dup"] { new_book(id) }
    expect moved_by(merge("works", "dune-dup", "dune")) == 1
    for i in 0..cover_count { new_cover(york, "emma", art("{i}", 600 - u16(i))) }
    for i in 0..merge_count {
      new_work("dup-{i}")
      expect moved_by(merge("works", "dup-{i}", "emma")) == 0
    }

    for (work, is_blocked) in [("dune-dup", false), ("dup-{merge_count - 1}", true)] {
      ruling = `{"verdict":"blocked","works":["dune",` + json.quote(work) + "]}"
      expect rule_on(york, art("0", 600), ruling).status() == 200
      expect (shown("york", "emma") != art("0", 600)) == is_blocked
    }
  })
}

test "a block that names a merged work applies to an edition only while it's in the holder" {
  with_server(() => {
    (york, acme) = (new_library("york"), new_supplier("acme"))
    for id in ["emma-dup", "emma", "dune"] { new_work(id) }
    new_edition("e1", "emma-dup")
    new_cover(acme, "e1", file_a)
    expect moved_by(merge("works", "emma-dup", "emma")) == 1
    expect rule_on(york, file_a, `{"verdict":"blocked","works":["emma-dup"]}`).status() == 200
    expect shown("york", "e1") is none
    expect york.get(cover_path("e1", "acme", file_a)).bytes() == file_a

    expect operator().patch("/editions/e1", `{"work":"dune"}`).status() == 200
    expect shown("york", "e1") == file_a
    expect operator().patch("/editions/e1", `{"work":"emma"}`).status() == 200
    expect shown("york", "e1") is none
  })
}

test "a block that a merge brings to a work beats a pin, which applies again once it's removed" {
  with_server(() => {
    (york, acme) = (new_library("york"), new_supplier("acme"))
    for id in ["emma-dup", "emma"] { new_work(id) }
    new_edition("e1", "emma")
    for file in [file_a, file_b] { new_cover(acme, "e1", file) }
    expect pin(york, "e1", file_b).status() == 200
    expect rule_on(york, file_b, `{"verdict":"blocked","works":["emma-dup"]}`).status() == 200
    expect shown("york", "e1") == file_b

    expect moved_by(merge("works", "emma-dup", "emma")) == 0
    expect shown("york", "e1") == file_a
    expect york.get("/library/pins").text_at("items.0.file") == hash_of(file_b)
    expect york.delete("/library/rulings/{hash_of(file_b)}").status() == 204
    expect shown("york", "e1") == file_b
  })
}

test "a clearance that names a merged work does nothing until it names the holder" {
  with_server(() => {
    (hull, acme) = (new_library("hull"), new_supplier("acme"))
    for id in ["emma-dup", "emma"] { new_work(id) }
    new_edition("e1", "emma-dup")
    new_book("dune")
    for id in ["e1", "dune"] { new_cover(acme, id, file_a) }
    expect rule_on(hull, file_a, `{"verdict":"cleared","works":["emma-dup"]}`).status() == 200
    expect shown("hull", "e1") == file_a

    expect moved_by(merge("works", "emma-dup", "emma")) == 1
    expect shown("hull", "e1") is none
    expect rule_on(hull, file_a, `{"verdict":"cleared","works":["emma"]}`).status() == 200
    expect shown("hull", "e1") == file_a
  })
}
