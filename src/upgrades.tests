import server/attachments
import server/scenarios { power_loss, start }
import ./main
import ./pictures { Picture }
import ./scenes { art, get_cover, hash_of, merge, operator, operator_token, shown }

// The release before `State.files` wrote this folder. York and then Acme sent one GIF for mort and
// eric, which are in the series disc, and York sent a turned photo for emma.
const old_data = embed "samples/old_data/"

test "an earlier release's covers are served as they were, whatever fails as it's upgraded"
    with scenarios {
  set_time_limit(120s)
  paths = old_data.map(((name, _)) => "data/{name}")
  files = List.filled_by(paths.size, i => (paths[i][..], old_data[i].1))
  settings = ["OPERATOR_TOKEN={operator_token}"]
  scenarios.run(main.main, autostart: false, settings: settings, files: files, () => {
    simulate(() => start([]))
    power_loss()
    start([])

    expect merge("series", "disc", "discworld").int_at("moved") == 2
    for id in ["mort", "eric"] { expect shown("york", id) == art("a") }
    photo = operator().get("/editions/emma/covers")
    expect hash_of(get_cover("york", "emma").bytes()) == photo.text_at("items.0.file")
    expect (photo.int_at("items.0.width"), photo.int_at("items.0.height")) == (900, 600)
    expect photo.text_at("items.0.uploaded_at") == "2027-01-09T13:59:14.399Z"

    expect operator().delete("/editions/mort/covers/york/{hash_of(art("a"))}").status() == 204
    expect shown("york", "eric") == art("a")
  })
}

test "a moved file belongs to its earliest sender, however many starts the move takes" {
  file = attachments.fake_file("a")
  picture = Picture { kind: :png, width: 1, height: 1 }
  var state = State {}
  for (source, at) in [("acme", 2s), ("york", 1s), ("zeta", 3s)] {
    cover = Cover { picture, uploaded_at: Moment.epoch() + at, unmoved_file: file }
    state.covers.put(("emma", source, file.sha256), cover)
  }

  for key in unmoved_covers(state).first_items(each(0..=3)) { move_file(edit state, key) }
  for key in unmoved_covers(state) { move_file(edit state, key) }
  expect unmoved_covers(state).is_empty() and state.covers.size() == 3
  expect state.files.all().values() == [StoredFile { file, owner: "york" }]
}
