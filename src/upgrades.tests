import server/attachments
import server/scenarios { power_loss, start }
import ./main
import ./picture_builders { art, file_a }
import ./pictures { Picture }
import ./scenes { get_cover, hash_of, merge, operator, server_settings, set_isbns, shown }

// Runs `scene` with this data folder, and the server not yet started.
fn with_data(folder: [(Str, [u8])], scene: fn()) {
  paths = folder.map(((name, _)) => "data/{name}")
  files = List.filled_by(paths.size, i => (paths[i][..], folder[i].1))
  scenarios.run(main.main, autostart: false, settings: server_settings(), files: files, scene)
}

// The release before `State.files` wrote this folder. York and then Acme sent one GIF for mort and
// eric, which are in the series disc, and York sent a turned photo for emma.
const data_before_files = embed "samples/data_before_files/"

test "an earlier release's covers are served as they were, whatever fails as it's upgraded"
    with scenarios {
  set_time_limit(120s)
  with_data(data_before_files, () => {
    simulate(() => start([]))
    power_loss()
    start([])

    expect merge("series", "disc", "discworld").int_at("moved") == 2
    for id in ["mort", "eric"] { expect shown("york", id) == art("a") }
    photo = operator().get("/editions/emma/covers")
    expect hash_of(get_cover("york", "emma").bytes()) == photo.text_at("items.0.file")
    expect (photo.int_at("items.0.width"), photo.int_at("items.0.height")) == (900, 600)
    expect photo.text_at("items.0.uploaded_at") == "2027-01-09T13:59:14.399Z"

    expect operator().delete("/editions/mort/covers/york/{hash_of(art("a"))}").status() == 204
    expect shown("york", "eric") == art("a")
  })
}

// The release before ISBNs wrote this folder. It has penguin and oxford of emma, and ace of dune.
// Acme sent a cover for penguin, and one placeholder for the other two.
const data_before_isbns = embed "samples/data_before_isbns/"

test "editions that were stored before ISBNs have none, keep their covers, and can be given some"
    with scenarios {
  with_data(data_before_isbns, () => {
    start([])
    for id in ["penguin", "oxford", "ace"] {
      expect operator().get("/editions/{id}").json_at("isbns") == "[]"
      expect shown("york", id) == if id == "ace" { none } else { some(art("a")) }
    }

    // This is the tag that the earlier release sent.
    expect get_cover("york", "penguin").header("etag") == `"0ec23d1ea1cc0172ce3ede0b"`

    expect set_isbns("penguin", ["0141439580"]).status() == 200
    power_loss()
    start([])
    expect operator().get("/isbns/9780141439587").text_at("id") == "penguin"
  })
}

// The release before `merged_into` wrote this folder. Acme sent a cover by the ISBN of e1, which
// was in emma-dup, and York blocked it for that work alone. Then emma-dup was merged into emma, and
// the series disc into discworld.
const data_before_holders = embed "samples/data_before_holders/"

test "an earlier release's merges aren't known until they're repeated, and nor are its covers' ISBNs"
    with scenarios {
  with_data(data_before_holders, () => {
    start([])
    for library in ["york", "hull"] { expect shown(library, "e1") == file_a }
    for path in ["/works/emma-dup", "/works/emma", "/series/disc", "/series/discworld"] {
      expect operator().get(path).json_at("merged_into") == "null"
    }

    expect operator().get("/editions/e1/covers").json_at("items.0.isbn") == "null"
    for (kind, id, into) in [("works", "emma-dup", "emma"), ("series", "disc", "discworld")] {
      expect merge(kind, id, into).body == `{"moved":0}`
      expect operator().get("/{kind}/{id}").text_at("merged_into") == into
    }

    expect shown("york", "e1") is none and shown("hull", "e1") == file_a
  })
}

test "a moved file belongs to its earliest sender, however many starts the move takes" {
  file = attachments.fake_file("a")
  picture = Picture { kind: :png, width: 1, height: 1 }
  var state = State {}
  for (source, at) in [("acme", 2s), ("york", 1s), ("zeta", 3s)] {
    cover = Cover { picture, uploaded_at: Moment.epoch() + at, unmoved_file: file }
    state.covers.put(("emma", source, file.sha256), cover)
  }

  for key in unmoved_covers(state).first_items(each(0..=3)) { move_file(edit state, key) }
  for key in unmoved_covers(state) { move_file(edit state, key) }
  expect unmoved_covers(state).is_empty() and state.covers.size() == 3
  expect state.files.all().values() == [StoredFile { file, owner: "york" }]
}
