// What has to be true of the ISBNs that an edition is given.
import error
import ./integrity { has_isbn }
import ./names { Id }
import ./records { Edition }
import ./state { CoverKey, State }

// The index would refuse a taken ISBN too, but couldn't say whose it is.
pub fn check_isbns_are_free(state: State, id: Id, edition: Edition) {
  claim succeeds == every isbn in edition.isbns {
    every other: Text {
      if has_isbn(state, other, isbn) { other == id }
    }
  }

  for isbn in edition.isbns {
    if state.edition_with(isbn) is some(other) and other != id {
      // These are safe to log, since one is all digits and the other is a stored id.
      fail error.conflict(error.any_text("edition {other} has ISBN {isbn}"), code: "isbn_taken")
    }
  }
}

// A cover that stayed behind would become a placeholder when it was sent by its ISBN again.
pub fn check_no_cover_is_stranded(state: State, id: Id, edition: Edition) {
  claim succeeds == every key: CoverKey {
    if key.0 == id and state.covers.row(key)?.isbn is some(isbn) { edition.isbns.has(isbn) }
  }

  in_use = state.covers_of(id).filter_map(key => state.covers.get(key)?.isbn)
  lowest = in_use.filter(isbn => not edition.isbns.has(isbn)).min() else return
  fail error.conflict(
    error.any_text("edition {id} has covers that came by ISBN {lowest}"),  // both are safe to log
    code: "isbn_has_covers",
  )
}
