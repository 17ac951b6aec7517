# Book covers without placeholders

An HTTP store of book covers for a group of libraries. Libraries and suppliers upload covers for editions. A file that turns up on unrelated books is judged a placeholder and withheld, though a series may share artwork. Each library is served the best remaining cover under its own policy, borrowed from another edition if that's safe, and can ask why.

## Running it

    stet build
    OPERATOR_TOKEN=[REDACTED] tmp/main

It listens on 127.0.0.1:8080 and keeps its data in data/. `HOST`, `PORT` and `DATA` change those, and `HOSTS` lists the names that it answers to. `OPERATOR_TOKEN` needs at least 16 bytes.

In another shell, admit a library, add a book with two editions, and give one of them a cover:

    url=http://127.0.0.1:8080
    operator='Authorization: Bearer [REDACTED]'
    curl $url/members -H "$operator" --json '{"id": "york", "name": "York Library", "kind": "library"}'
    key=$(curl -s $url/members/york/keys -H "$operator" --json '{"holder": "Ann"}' | sed 's/.*"key":"\([^"]*\)".*/\1/')
    york="Authorization: Bearer $key"

    curl $url/works -H "$york" --json '{"id": "emma", "title": "Emma"}'
    curl $url/editions -H "$york" --json '{"id": "emma-1996", "work": "emma", "language": "eng", "format": "print"}'
    curl $url/editions -H "$york" --json '{"id": "emma-2003", "work": "emma", "language": "eng", "format": "print"}'
    curl $url/editions/emma-1996/covers -H "$york" --data-binary @src/samples/6x9.png

The sample is too small for the default policy, so lower that. The other edition then borrows it:

    curl $url/library/policy -H "$york" -X PATCH --json '{"min_width": 1, "min_height": 1}'
    curl $url/libraries/york/editions/emma-2003/cover -D - -o /dev/null
    curl $url/libraries/york/editions/emma-2003/label
    curl $url/library/explanations/emma-2003 -H "$york"

## How a cover is chosen
A cover is **eligible** unless it's a placeholder that the library hasn't cleared, the library has blocked its file or its source, or it's too small. Another edition's cover also has to be a **safe match**: the same work, version, language and format. A policy can waive the last two.

Eligible covers are ranked by these, in order:
1. The exact edition, before a borrowed cover
2. The library's pin
3. The edition's language
4. The most pixels
5. The library's preferred sources
6. The source whose covers have the smallest share of placeholders
7. The earliest upload

## Routes
Bodies are JSON, and `?` marks a field that may be left out. A PATCH keeps the fields that it doesn't name. A list takes `?limit=` and `?from=`, and returns `items` and `next`, which is the following page's `from`. An error has an `error` code and a `message`.

| Who | Route | What it does |
|-|-|-|
| Anyone | `GET /libraries/:library/editions/:edition/cover` | The picture, with the headers `cover-match` (`exact` or `borrowed`), `cover-edition` and `cover-source`. 404 `no_cover` if none is eligible |
| | `GET /libraries/:library/editions/:edition/label` | The same facts as JSON, with a `caption` to show beside a borrowed cover. Its `image` link gets 404 once another cover is chosen, so the two always agree |
| | `GET /healthz` | Whether the server is up |
| Any key | `GET /members` | The members, with their counts of covers and placeholders |
| | `GET /series/:id`, `/works/:id`, `/works/:id/editions`, `/editions/:id` | The catalog |
| | `GET /editions/:edition/covers`, `/files/:file/covers` | The covers of an edition, or those that are one file. A `file` is a SHA-256 in hex |
| | `GET /placeholders` | The files judged placeholders, and the two editions that gave each away |
| A member | `POST /editions/:edition/covers` | Uploads the body, which is a PNG, JPEG, GIF or WebP. 201, or 200 if they'd already sent it |
| Its source, or the operator | `DELETE /editions/:edition/covers/:source/:file` | Withdraws a cover |
| A library, or the operator | `POST /series` | `id`, `title` |
| | `POST /works` | `id`, `title`, `series?` |
| | `POST /editions` | `id`, `work`, `language` (such as `eng`), `format` (`print`, `ebook` or `audio`), `version?` (such as `abridged`) |
| A library | `GET`, `PATCH /library/policy` | `borrows` (true), `borrows_other_languages` and `borrows_other_formats` (false), `min_width` and `min_height` (50), `preferred_sources` and `blocked_sources` (empty) |
| | `PUT`, `DELETE /library/rulings/:file` | `verdict` (`cleared` or `blocked`), `works?` to limit it to those, `note?` |
| | `PUT`, `DELETE /library/pins/:edition` | `file` |
| | `GET /library/rulings`, `/library/pins` | The library's overrides |
| | `GET /library/explanations/:edition` | Each of the work's covers, and why it was chosen, outranked or refused. It takes `?limit=` and `?skip=` |
| The operator | `POST /members` | `id`, `name`, `kind` (`library` or `supplier`) |
| | `POST`, `GET /members/:member/keys` | `holder`. A new key is shown only once |
| | `DELETE /members/:member/keys/:id` | Revokes a key |
| | `PATCH /series/:id`, `/works/:id`, `/editions/:id` | Corrects a record |

## What's proved
These hold for any stored data, and take the store's own code on trust. src/guarantees.stet has the first four.
- The chosen cover is never a file that was judged a placeholder, unless that library has cleared it for that work.
- The chosen cover is eligible, so a borrowed one is a safe match. Its label names its edition, and says "borrowed", with a caption, exactly when that's another one.
- If any cover is eligible, one is chosen. If one for the exact edition is eligible, the choice isn't borrowed.
- A library's choice doesn't depend on any other library's policy, rulings or pins. No route lets a member change another's, or changes anything shared along with one.
- The route for a cover sends no file but the one that it has just chosen. package.stet keeps other modules from the server library's calls for sending an upload.
- If a file has so far been only on related books, an upload makes it a placeholder exactly when the new book is unrelated to those. No route removes a judgment.
- No route lets anyone but the operator change members, keys or an existing record, or lets anyone but its uploader or the operator remove a cover. These rules are also checked at every change.

## What's only tested
- Judging files again after the operator regroups a work or an edition, the counts of each source's placeholders, and the ranking after its first step. src/model.tests compares these with a plain model over about a thousand random steps.
- Signing in, putting the label in headers and JSON, caching, and the explanations.
- Reading a picture's size. The PNG, JPEG and GIF samples are from another program's encoders, and the WebP ones are made by hand.
- Uploads that race, and surviving crashes, power failures and a full disk.
- The limits in NOTES.md. Those on counts of records, covers and rulings are checked at every change. test/largest.py runs a 10 MiB picture and a work with 20,000 covers through the built server, where a choice took about 25 ms. Each member's disk quota is left to the server library, and isn't tested here.
