// Finds the edition that a request names.
import error
import ./isbns { Isbn }
import ./names { Id }
import ./state { State }

pub type EditionName = id(Id) | isbn(Isbn)

// Returns the edition's id. An ISBN can be moved, so call this on the same State that the answer is
// used with.
pub fn edition_named(state: State, name: EditionName) -> Text {
  match name {
    :id(id) => if state.editions.has(id) { id } else { fail error.not_found() }
    :isbn(isbn) => state.edition_with(isbn)
      else fail error.new(404, "no edition has that ISBN", code: "unknown_isbn")
  }
}
