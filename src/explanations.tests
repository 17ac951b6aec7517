import server/scenarios { TestClient, wait }
import ./picture_builders { art }
import ./scenes {
  hash_of, new_book, new_cover, new_edition, new_library, new_supplier, pin, rule_on, with_server,
}

with scenarios

// Returns the outcome of each cover of "emma", with its reason.
fn outcomes(librarian: TestClient, query: Str = "") -> List<Text> {
  reply = librarian.get("/library/explanations/emma{query}")
  List.filled_by(reply.int_at("covers.size"), i => {
    "{reply.text_at("covers.{i}.outcome")} {reply.text_at("covers.{i}.reason")}"
  })
}

test "an explanation says why each eligible cover lost, and why each other one was refused" {
  with_server(() => {
    (york, hull, acme) = (new_library("york"), new_library("hull"), new_supplier("acme"))
    for id in ["emma", "mort"] { new_book(id) }
    new_edition("emma-2", "emma")
    new_edition("emma-fr", "emma", language: "fre")
    expect york.get("/library/explanations/emma").body == `{"chosen":null,"total":0,"covers":[]}`

    new_cover(hull, "emma", art("first"))
    wait(1s)
    new_cover(hull, "emma", art("later"))
    new_cover(acme, "emma", art("acme's"))
    new_cover(hull, "emma", art("small", 100, 150))
    new_cover(hull, "emma-2", art("borrowed"))
    for id in ["emma", "mort"] { new_cover(acme, id, art("blank")) }
    new_cover(hull, "emma", art("pixel", 1, 1))
    new_cover(hull, "emma-fr", art("french"))
    expect york.get("/library/explanations/emma").text_at("chosen.file") == hash_of(art("first"))
    expect outcomes(york) == [
      "chosen best_exact",
      "outranked age",
      "outranked source_record",
      "outranked size",
      "outranked edition",
      "refused placeholder",
      "refused too_small",
      "refused other_language",
    ]

    expect outcomes(york, "?skip=3&limit=1") == ["outranked size"]
      and outcomes(york, "?skip=9") == []
    expect york.patch("/library/policy", `{"preferred_sources":["acme"]}`).status() == 200
    expect outcomes(york)[1] == "outranked preferred_source"
    expect rule_on(york, art("blank"), `{"verdict":"cleared"}`).status() == 200
    expect pin(york, "emma", art("blank")).status() == 200
    expect outcomes(york)[1] == "outranked pin"
    expect york.get("/library/explanations/emma").text_at("covers.0.because").contains("cleared")
    expect acme.get("/library/explanations/emma").status() == 403
  })
}

test "an explanation says when a cover is borrowed, and that language came before size" {
  with_server(() => {
    york = new_library("york")
    new_book("emma")
    new_edition("emma-2", "emma")
    new_edition("emma-fr", "emma", language: "fre")
    new_cover(york, "emma-2", art("english"))
    new_cover(york, "emma-fr", art("french", 800, 1200))
    expect york.patch("/library/policy", `{"borrows_other_languages":true}`).status() == 200
    expect outcomes(york) == ["chosen best_borrowed", "outranked language"]
    expect york.get("/library/explanations/emma").text_at("chosen.match") == "borrowed"
  })
}

test "a cover with several faults is refused as a placeholder, then by file, source and size" {
  with_server(() => {
    (york, acme, tiny) = (new_library("york"), new_supplier("acme"), art("tiny", 6, 9))
    for id in ["emma", "dune"] { new_book(id) }
    new_cover(acme, "emma", tiny)
    expect outcomes(york) == ["refused too_small"]
    expect york.patch("/library/policy", `{"blocked_sources":["acme"]}`).status() == 200
    expect outcomes(york) == ["refused blocked_source"]
    expect rule_on(york, tiny, `{"verdict":"blocked"}`).status() == 200
    expect outcomes(york) == ["refused blocked_file"]
    new_cover(acme, "dune", tiny)
    expect outcomes(york) == ["refused placeholder"]
    expect rule_on(york, tiny, `{"verdict":"cleared"}`).status() == 200
    expect outcomes(york) == ["refused blocked_source"]
  })
}

test "a cover that differs from the chosen one only by its ids is said to tie" {
  chosen = Rank {
    is_borrowed: false,
    is_unpinned: true,
    is_other_language: false,
    negated_pixels: -100,
    source_preference: 0,
    placeholders_per_million: 0,
    uploaded_at: Moment.epoch(),
    key: ("emma", "acme", "file"),
  }

  expect deciding_criterion(chosen, Rank { ..chosen, key: ("emma", "york", "file") }) == :tie
}
