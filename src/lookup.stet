// Finds the edition that a request names.
import error
import ./integrity { has_isbn }
import ./isbns { Isbn }
import ./names { Id }
import ./state { State }

// An ISBN is as it was sent, so it may not be one.
pub type EditionName = id(Id) | isbn(Text)

pub fn EditionName.as_isbn(self) -> Isbn? {
  if self is :isbn(spelling) { Isbn.read(spelling) } else { none }
}

// Whether this is a name of that edition. It reads the edition's row, and not the index.
pub spec fn is_name_of(state: State, name: EditionName, edition: Str) -> Bool {
  match name {
    :id(id) => id == edition and state.editions.row(id) is not none
    :isbn(spelling) => Isbn.read(spelling) is some(isbn) and has_isbn(state, edition, isbn)
  }
}

// Returns the edition's id. An ISBN can be moved, so call this on the same State that the answer is
// used with.
pub fn edition_named(state: State, name: EditionName) -> Text {
  claim every id: Text { is_name_of(state, name, id) == (succeeds and result == id) }

  match name {
    :id(id) => if state.editions.has(id) { id } else { fail error.not_found() }
    :isbn(spelling) => state.edition_with(isbns.parse(spelling))
      else fail error.new(404, "no edition has that ISBN", code: "unknown_isbn")
  }
}
