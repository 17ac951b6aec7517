// The public routes, which a library's catalog pages use to show covers.
import error
import format { Flat }
import json { Json }
import server/attachments
import server/http { Anyone, Request, Response }
import server/verbs { Verbs }
import ./choice
import ./isbns { Isbn }
import ./labels { Label }
import ./lookup { edition_named, EditionName, is_name_of }
import ./names { FileHash, Id }
import ./sending
import ./state { database, State }

pub fn add_routes(edit router: http.Router<Text>) {
  // Each library's catalog is on a site of its own, and these show nothing that's private.
  router.any_origin(group => {
    group.stream("GET /libraries/:library/editions/:edition/cover", cover_by_id)
    group.read("GET /libraries/:library/editions/:edition/label", label_by_id)
    group.stream("GET /libraries/:library/isbns/:isbn/cover", cover_by_isbn)
    group.read("GET /libraries/:library/isbns/:isbn/label", label_by_isbn)

    // A page may weigh 50 of the largest works, so it goes on past the CPU limit, behind other
    // work.
    group.with(http.Options { slow: :cut }, slow => {
      slow.read("GET /libraries/:library/labels", show_page)
    })
  })
}

// Returns the id of the edition that has this name, and the label of its cover.
fn served_for(state: State, library: Str, name: EditionName) -> (Text, Label) {
  if not choice.is_library(state, library) { fail error.not_found() }
  edition = edition_named(state, name)
  label = choice.serve(state, library, edition)
    else fail error.new(404, "no cover is eligible", code: "no_cover")
  (edition, label)
}

// ## Pictures

// A page that has a label names its cover by these, so that it never shows another under that
// label.
data Expected is http.Query { from: Id? = none, file: FileHash? = none }

fn Expected.allows(self, label: Label) -> Bool {
  (@from is none or @from == label.edition) and (@file is none or @file == label.file)
}

// Whether the response now has this header, since a later value takes the place of an earlier one.
spec fn has_header(name: Str, value: Str) -> Bool {
  last http.add_response_header(name, text) returned _ and text == value
}

fn cover_by_id(
  _: Anyone,
  edit out: http.Stream,
  request: Request,
  library: Id,
  edition: Id,
  expected: Expected,
) {
  claim before send_cover(_, _, for_library, name, link) {
    for_library == library and name == :id(edition) and link == expected
  }

  send_cover(edit out, request, library, :id(edition), expected)
}

fn cover_by_isbn(
  _: Anyone,
  edit out: http.Stream,
  request: Request,
  library: Id,
  isbn: Str,
  expected: Expected,
) {
  claim before send_cover(_, _, for_library, name, link) {
    for_library == library and name == :isbn(isbn) and link == expected
  }

  send_cover(edit out, request, library, :isbn(isbn), expected)
}

fn send_cover(
  edit out: http.Stream,
  request: Request,
  library: Id,
  name: EditionName,
  expected: Expected,
) {
  // No bytes are sent but those of the cover that was just chosen for this library and the edition
  // that then had this name, and only if it's the one that the link names, and the headers have its
  // label.
  claim before attachments.show(_, _, sent, media_type, _) {
    any choice.serve(seen, for_library, for_edition) returned some(served) {
      for_library == library
        and is_name_of(seen, name, for_edition)
        and sent.sha256 == served.file
        and (expected.from is none or expected.from == served.edition)
        and (expected.file is none or expected.file == served.file)
        and media_type == served.media_type
        and has_header("cover-match", served.match.name)
        and has_header("cover-edition", served.edition)
        and has_header("cover-source", served.source)
    }
  }

  sending.send_picture(edit out, request, () => {
    (file, label) = database.read(request, state => {
      (_, served) = served_for(state, library, name)
      (state.file(served.file), served)
    })

    if not expected.allows(label) {
      fail error.new(404, "another cover is chosen now", code: "changed")
    }

    add_label_headers(label)
    (file, label.media_type)
  })
}

// `show` has a cache ask before each use, so a file that has since been judged a placeholder isn't
// shown again. These go on its 304 too, which renews the label of a cache's copy.
fn add_label_headers(label: Label) {
  http.add_response_header("cover-match", label.match.name)
  http.add_response_header("cover-edition", label.edition)
  http.add_response_header("cover-source", label.source)
  http.add_response_header(
    "access-control-expose-headers",
    "cover-match, cover-edition, cover-source",
  )
}

// ## Labels

data LabelView is Json { label: Flat<Label>, image: Text }

fn view_of(library: Str, edition: Str, label: Label) -> LabelView {
  image = "/libraries/{library}/editions/{edition}/cover?from={label.edition}&file={label.file}"
  LabelView { label: Flat(label), image }
}

fn label_by_id(_: Anyone, request: Request, library: Id, edition: Id) -> Response {
  claim if succeeds {
    any show_label(_, for_library, name) returned reply {
      for_library == library and name == :id(edition) and result.bytes() == reply.bytes()
    }
  }

  show_label(request, library, :id(edition))
}

fn label_by_isbn(_: Anyone, request: Request, library: Id, isbn: Str) -> Response {
  claim if succeeds {
    any show_label(_, for_library, name) returned reply {
      for_library == library and name == :isbn(isbn) and result.bytes() == reply.bytes()
    }
  }

  show_label(request, library, :isbn(isbn))
}

fn show_label(request: Request, library: Id, name: EditionName) -> Response {
  // The reply is the JSON of the label that was just chosen for this library and the edition that
  // then had this name.
  claim before http.json_of<LabelView>(_, view) {
    any choice.serve(seen, for_library, for_edition) returned some(served) {
      for_library == library and is_name_of(seen, name, for_edition) and view.label.value == served
    }
  }

  claim if succeeds {
    any http.json_of<LabelView>(_, _) returned reply { result.bytes() == reply.bytes() }
  }

  (edition, label) = database.read(request, state => served_for(state, library, name))
  http.json_of(200, view_of(library, edition, label)).header("cache-control", "no-cache")
}

// ## A page of results

type Entries = Text where not it.is_empty() and it.count(",") < 50, "must have 1 to 50 entries"
data PageQuery is http.Query { isbns: Entries }

type NoLabel = bad_isbn | unknown_isbn | no_cover

// `isbn` is the entry as it was sent.
data Item { isbn: Text, edition: Text? = none, label: LabelView? = none, error: NoLabel? = none }
Item is Json { writes_null = true }

data PageView is Json { items: List<Item> }

// Whether an item has the edition that its entry names, and the label that's chosen for that one.
spec fn answers(state: State, library: Str, entry: Str, item: Item) -> Bool {
  item.isbn == entry
    and (every id: Text {
      is_name_of(state, :isbn(item.isbn), id) == (item.edition == id)
    })
    and match item.edition {
      some(edition) => item.label?.label.value == choice.serve(state, library, edition)
        and item.error == if item.label is none { some(NoLabel.no_cover) } else { none }
      none => item.label is none
        and item.error
          == if Isbn.read(entry) is none { NoLabel.bad_isbn } else { NoLabel.unknown_isbn }
    }
}

fn item_for(state: State, library: Str, entry: Str) -> Item {
  claim answers(state, library, entry, result)

  isbn = Isbn.read(entry) else return Item { isbn: entry, error: :bad_isbn }
  edition = state.edition_with(isbn) else return Item { isbn: entry, error: :unknown_isbn }
  label = choice.serve(state, library, edition)
    else return Item { isbn: entry, edition, error: :no_cover }
  Item { isbn: entry, edition, label: view_of(library, edition, label) }
}

fn page_for(state: State, library: Str, entries: [Str]) -> PageView {
  claim if succeeds {
    result.items.size == entries.size
      and every i in 0..entries.size { answers(state, library, entries[i], result.items[i]) }
  }

  if not choice.is_library(state, library) { fail error.not_found() }
  PageView { items: entries.map(entry => item_for(state, library, entry)) }
}

fn show_page(_: Anyone, request: Request, library: Id, query: PageQuery) -> Response {
  // The whole reply comes from one call of `page_for`, and so from one State.
  claim before http.json_of<PageView>(_, view) {
    any page_for(_, for_library, _) returned made { for_library == library and view == made }
  }

  claim if succeeds {
    any http.json_of<PageView>(_, _) returned reply { result.bytes() == reply.bytes() }
  }

  page = database.read(request, state => page_for(state, library, query.isbns.split(',').list()))
  http.json_of(200, page).header("cache-control", "no-cache")
}
