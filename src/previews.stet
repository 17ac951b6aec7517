// Lets a librarian look at a cover that their library doesn't show, before they pin it.
import error
import server/attachments { File }
import server/http { Request }
import server/verbs { Verbs }
import ./access { Librarian }
import ./guarantees { has_cleared }
import ./rulings
import ./sending
import ./state { CoverKey, database, State }

pub fn add_routes(edit router: http.Router<Text>) {
  // The rest is `:edition/:source/:file`. As three inputs, privacy.tests would try every mix of
  // their values, which is more than a test can hold, and it can't leave out a GET.
  router.stream("GET /library/covers/*", send_preview)
}

pub fn path_of(key: CoverKey) -> Text { "/library/covers/{key.0}/{key.1}/{key.2}" }

spec fn spells(rest: Str, key: CoverKey) -> Bool {
  rest.bytes == key.0.bytes + ['/'] + key.1.bytes + ['/'] + key.2.bytes
}

fn key_in(rest: Str) -> CoverKey? {
  claim if result is some(key) { spells(rest, key) }

  [edition, source, file] = rest.split('/').list() else return none
  (edition, source, file)
}

// Returns the cover's file and its media type. The library's policy and blocks don't count here,
// but a placeholder is withheld from its librarians as it is from its readers.
pub fn picture_for(state: State, library: Str, key: CoverKey) -> (File, Text) {
  claim succeeds
    == (state.covers.row(key) is not none
      and (state.placeholders.row(key.2) is none or has_cleared(state, library, key)))
  claim if succeeds {
    result.0.sha256 == key.2 and state.covers.row(key)?.picture.kind.media_type == result.1
  }

  (edition, _, file) = key
  cover = error.found(state.covers.get(key))
  work = state.edition(edition).work
  if state.placeholders.has(file)
      and rulings.for_work(state, library, work).verdict_on(file) != :cleared {
    fail error.new(404, "that file is a placeholder that isn't cleared", code: "placeholder")
  }

  (state.file(file), cover.picture.kind.media_type)
}

pub fn send_preview(
  librarian: Librarian,
  edit out: http.Stream,
  request: Request,
  path: http.Rest,
) {
  // No bytes are sent but those of the cover that the path names, and only if they were just found
  // for the caller's own library.
  claim before attachments.show(_, _, sent, media_type, _) {
    any picture_for(_, library, cover) returned found {
      library == librarian.by.id and spells(path.text, cover) and found == (sent, media_type)
    }
  }

  key = error.found(key_in(path.text))
  sending.send_picture(edit out, request, () => {
    database.read(request, state => picture_for(state, librarian.by.id, key))
  })
}
