// Tests of asking for a page of labels by their ISBNs.
import json
import tasks
import server/scenarios { Reply, anonymous }
import ./picture_builders { art }
import ./scenes {
  failure_of, hash_of, isbn_catalog, judged_files, new_cover, rule_on, send_by_isbn, set_isbns,
  with_server,
}

with scenarios

fn get_page(library: Str, isbns: Str) -> Reply {
  anonymous().get("/libraries/{library}/labels?isbns={isbns}")
}

fn column(page: Reply, field: Str) -> List<Text?> {
  json.parse(page.body).at("items").items().map(item => item.at(field).opt_text())
}

test "a page has an item for each entry, in order, and a bad entry doesn't fail it" {
  with_server(() => {
    (_, _, acme) = isbn_catalog()
    new_cover(acme, "penguin", art("a"))
    entries = "0199535523,junk,9780441172719,,9791090636071,0-14-143958-0,0199535523"
    page = get_page("york", entries)
    expect page.status() == 200
    expect column(page, "isbn").map(isbn => isbn else "?").join(",") == entries
    expect column(page, "edition") == ["oxford", none, "ace", none, none, "penguin", "oxford"]
    expect column(page, "error")
      == [none, "bad_isbn", "no_cover", "bad_isbn", "unknown_isbn", none, none]

    for i in 1..=4 { expect page.json_at("items.{i}.label") == "null" }
    for (i, edition, kind) in [
      (0, "oxford", "borrowed"),
      (5, "penguin", "exact"),
      (6, "oxford", "borrowed"),
    ] {
      label = anonymous().get("/libraries/york/editions/{edition}/label")
      expect page.json_at("items.{i}.label") == label.body
      expect label.text_at("match") == kind and label.text_at("edition") == "penguin"
      expect (label.json_at("caption") == "null") == (kind == "exact")
      expect anonymous().get(page.text_at("items.{i}.label.image")).bytes() == art("a")
    }

    expect page.json_at("items.1")
      == `{"isbn":"junk","edition":null,"label":null,"error":"bad_isbn"}`
    expect page.json_at("items.0.error") == "null"

    spaced = get_page("york", "%200+19%20953552-3%20,%22%C3%A9,")
    expect column(spaced, "isbn") == [" 0 19 953552-3 ", `"é`, ""]
    expect column(spaced, "edition") == ["oxford", none, none]
  })
}

test "a page withholds a placeholder, except where that library has cleared it" {
  with_server(() => {
    (_, hull, acme) = isbn_catalog()
    for isbn in ["9780141439587", "9780441172719"] {
      expect send_by_isbn(acme, isbn, art("p")).status() == 201
    }

    expect judged_files() == [hash_of(art("p"))]
    for isbn in ["9780141439587", "9780441172719"] {
      expect failure_of(anonymous().get("/libraries/york/isbns/{isbn}/cover")) == (404, "no_cover")
    }

    expect rule_on(hull, art("p"), `{"verdict":"cleared","works":["dune"]}`).status() == 200
    hulls = get_page("hull", "9780141439587,9780441172719")
    expect column(hulls, "error") == ["no_cover", none]
    expect hulls.text_at("items.1.label.file") == hash_of(art("p"))
    expect hulls.text_at("items.1.label.match") == "exact"
    expect column(get_page("york", "9780141439587,9780441172719"), "error")
      == ["no_cover", "no_cover"]
  })
}

test "a page needs a library and 1 to 50 entries, and any site may ask for it" {
  with_server(() => {
    _ = isbn_catalog()
    fifty = "0141439580" + ",0141439580".repeat(49)
    expect get_page("york", fifty).int_at("items.size") == 50
    for isbns in ["{fifty},0141439580", "{fifty},", ""] {
      expect get_page("york", isbns).status() == 400
    }

    expect anonymous().get("/libraries/york/labels").status() == 400
    for library in ["acme", "bath"] {
      for isbns in ["0141439580", "junk"] {
        expect failure_of(get_page(library, isbns)) == (404, "not_found")
      }
    }

    catalog = anonymous().with_header("origin", "https://catalog.example")
    reply = catalog.get("/libraries/york/labels?isbns=0141439580")
    expect reply.header("access-control-allow-origin") == "*"
    expect reply.header("cache-control") == "no-cache"
  })
}

test "a page that's asked for during changes is the one from before or after one of them" {
  set_time_limit(120s)
  with_server(() => {
    (_, _, acme) = isbn_catalog()
    new_cover(acme, "penguin", art("a"))
    entries = List.filled(16, "0141439580,0199535523,0441172717").join(",")
    first = get_page("york", entries).body

    // The first task makes the changes, and returns the page that each one leaves.
    by_task = simulate(only: [], () => tasks.map_index(5, i => List.filled_by(3, step => {
      if i == 0 {
        match step {
          0 => expect set_isbns("penguin", []).status() == 200
          1 => expect set_isbns("ace", ["0141439580"]).status() == 200
          else => new_cover(acme, "ace", art("a"))
        }
      }

      get_page("york", entries).body
    })))

    for pages in by_task {
      for page in pages { expect page == first or by_task[0].has(page) }
    }
  })
}
