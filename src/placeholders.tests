import tasks
import server/scenarios
import ./picture_builders { art }
import ./scenes {
  hash_of, judged_files, new_book, new_cover, new_edition, new_series, new_supplier, operator,
  remove_cover, send_cover, track_record_of, with_server,
}

with scenarios

test "a file on two unrelated books is a placeholder, and counts against each of its sources" {
  with_server(() => {
    (acme, bolt) = (new_supplier("acme"), new_supplier("bolt"))
    for id in ["emma", "mort", "dune"] { new_book(id) }
    new_cover(acme, "emma", art("emma"))
    new_cover(acme, "emma", art("blank"))
    expect judged_files().is_empty()

    expect send_cover(bolt, "mort", art("blank")).json_at("is_placeholder") == "true"
    expect acme.get("/placeholders").json_at("items.0.first_seen_on") == `["emma","mort"]`
    new_cover(acme, "dune", art("blank"))
    expect acme.get("/files/{hash_of(art("blank"))}/covers").int_at("items.size") == 3
    expect acme.get("/placeholders").int_at("items.0.covers") == 3
    expect judged_files() == [hash_of(art("blank"))]
    expect track_record_of(acme) == (3, 2) and track_record_of(bolt) == (1, 1)

    remove_cover(acme, "dune", art("blank"))
    remove_cover(acme, "emma", art("emma"))
    expect track_record_of(acme) == (1, 1)
  })
}

test "a work's editions and a series' works may share a file, but two series may not" {
  with_server(() => {
    acme = new_supplier("acme")
    for series in ["discworld", "earthsea"] { new_series(series) }
    for id in ["mort", "eric"] { new_book(id, series: "discworld") }
    new_edition("mort-2", "mort")
    new_book("tehanu", series: "earthsea")
    for id in ["mort", "mort-2", "eric"] { new_cover(acme, id, art("turtle")) }
    expect judged_files().is_empty()

    new_cover(acme, "tehanu", art("turtle"))
    expect judged_files() == [hash_of(art("turtle"))]
  })
}

test "a work and a series that have the same id aren't related by it" {
  with_server(() => {
    acme = new_supplier("acme")
    new_series("dune")
    new_book("dune")
    new_book("messiah", series: "dune")
    for id in ["dune", "messiah"] { new_cover(acme, id, art("sand")) }
    expect judged_files() == [hash_of(art("sand"))]
  })
}

test "a correction that leaves a file on unrelated books makes it a placeholder" {
  with_server(() => {
    acme = new_supplier("acme")
    new_series("discworld")
    for id in ["mort", "eric"] { new_book(id, series: "discworld") }
    for id in ["mort", "eric"] { new_cover(acme, id, art("turtle")) }
    new_book("emma")
    new_edition("emma-2", "emma")
    for id in ["emma", "emma-2"] { new_cover(acme, id, art("bonnet")) }

    expect operator().patch("/works/eric", `{"title":"Eric"}`).status() == 200
    expect judged_files().is_empty()
    expect operator().patch("/works/eric", `{"series":null}`).status() == 200
    expect judged_files() == [hash_of(art("turtle"))]
    expect operator().patch("/editions/emma-2", `{"work":"mort"}`).status() == 200
    expect judged_files().has(hash_of(art("bonnet"))) and track_record_of(acme) == (4, 4)
  })
}

test "a judgment outlasts the file's covers, but a file that's moved to the right book isn't judged" {
  with_server(() => {
    acme = new_supplier("acme")
    for id in ["emma", "mort"] { new_book(id) }
    for id in ["emma", "mort"] { new_cover(acme, id, art("blank")) }
    for id in ["emma", "mort"] { remove_cover(acme, id, art("blank")) }
    expect send_cover(acme, "emma", art("blank")).json_at("is_placeholder") == "true"

    new_cover(acme, "emma", art("mort"))
    remove_cover(acme, "emma", art("mort"))
    new_cover(acme, "mort", art("mort"))
    expect judged_files() == [hash_of(art("blank"))]
  })
}

test "a file that two sources send at once for unrelated books is still spotted" {
  with_server(() => {
    sources = [new_supplier("acme"), new_supplier("bolt")]
    for i in 0..2 { new_book("book-{i}") }
    simulate(only: [], () => {
      _ = tasks.map_index(2, i => new_cover(sources[i], "book-{i}", art("blank")))
    })

    expect judged_files() == [hash_of(art("blank"))]
      and sources.all(source => track_record_of(source) == (1, 1))
  })
}
