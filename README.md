# Book covers without placeholders

Library catalogs fill up with pictures that only say "no cover available". This HTTP service stores book covers for a group of libraries, and keeps those pictures out. When the same file is uploaded for unrelated books, it's judged a **placeholder** and withheld. Each library is served the best cover that remains, borrowed from another edition if that's safe, and can ask why.

## The words that it uses
- A **work** is a book, such as *Emma*. An **edition** is one publication of it, with a language, a format and any ISBNs. A **series** is a group of works that may share artwork, and a work is in at most one. Two works are **unrelated** unless they're in the same series.
- The **operator** runs the service, and gives keys to its **members**, which are libraries and suppliers. Anyone with a library's key is one of its **librarians**. Its **readers** need no key.
- A **cover** is a picture that a member has uploaded for an edition, and that member is its **source**. The picture's **file** is known by its SHA-256, in hex.
- A library's **policy** says which covers it accepts and prefers.
- A **ruling** is a library's decision on one file, for all works or for those that it lists. It either **blocks** the file, or **clears** one that was wrongly judged a placeholder.
- A **pin** is a library's choice of a file for one edition.

## Running it
Build the server and start it, from the project's top folder:

    stet build
    OPERATOR_TOKEN=[REDACTED] tmp/main

It listens on 127.0.0.1:8080 and keeps its data in data/. `HOST`, `PORT` and `DATA` change those, and `HOSTS` lists the names that it answers to. `OPERATOR_TOKEN` needs at least 16 bytes. **Back up an earlier release's data first,** because the server upgrades it as it starts, and that release then refuses it.

In another shell in the same folder, admit a library. The sample pictures are tiny, so lower its minimum size too:

    url=http://127.0.0.1:8080
    operator='Authorization: Bearer [REDACTED]'
    curl $url/members -H "$operator" --json '{"id": "york", "name": "York Library", "kind": "library"}'
    key=$(curl -s $url/members/york/keys -H "$operator" --json '{"holder": "Ann"}' | sed 's/.*"key":"\([^"]*\)".*/\1/')
    york="Authorization: Bearer $key"
    curl $url/library/policy -H "$york" -X PATCH --json '{"min_width": 1, "min_height": 1}'

Add two editions of *Emma* and one of *Dune*:

    curl $url/works -H "$york" --json '{"id": "emma", "title": "Emma"}'
    curl $url/works -H "$york" --json '{"id": "dune", "title": "Dune"}'
    curl $url/editions -H "$york" --json '{"id": "emma-1996", "work": "emma", "language": "eng", "format": "print"}'
    curl $url/editions -H "$york" --json '{"id": "emma-2003", "work": "emma", "language": "eng", "format": "print"}'
    curl $url/editions -H "$york" --json '{"id": "dune-1965", "work": "dune", "language": "eng", "format": "print"}'

Let the JPEG stand for a real cover, and the PNG for "no cover available". While the PNG is on only one book, readers get it:

    curl $url/editions/emma-1996/covers -H "$york" --data-binary @src/samples/6x9.jpg
    curl $url/editions/emma-2003/covers -H "$york" --data-binary @src/samples/6x9.png
    curl -I $url/libraries/york/editions/emma-2003/cover

That reply has `content-type: image/png` and `cover-match: exact`. Now upload the same PNG for *Dune*, which makes it a placeholder:

    curl $url/editions/dune-1965/covers -H "$york" --data-binary @src/samples/6x9.png
    curl $url/libraries/york/editions/dune-1965/cover
    curl -I $url/libraries/york/editions/emma-2003/cover
    curl $url/library/explanations/emma-2003 -H "$york"

*Dune* gets 404 `no_cover`. *Emma*'s 2003 edition now gets the JPEG, with `cover-match: borrowed`, and its explanation says that the PNG was refused as a `placeholder`.

## How a cover is chosen
A cover is **eligible** unless it's a placeholder that the library hasn't cleared, the library has blocked its file or its source, or it's too small. Another edition's cover also has to be a **safe match**, which has the same work, version, language and format. A policy can waive the last two.

Eligible covers are ranked by these, in order:
1. The exact edition, before a borrowed cover
2. The library's pin
3. The edition's language
4. The most pixels
5. The library's preferred sources
6. The source whose covers have the smallest share of placeholders
7. The earliest upload

## Routes
Bodies are JSON, and `?` marks a field that may be left out. A PATCH keeps the fields that it doesn't name. A list takes `?limit=` and `?from=`, and returns `items` and `next`, which is the following page's `from`. An error has an `error` code and a `message`. NOTES.md gives the limits and the finer rules.

| Who | Route | What it does |
|-|-|-|
| Anyone | `GET /libraries/:library/editions/:edition/cover` | Sends the chosen picture, with the headers `cover-match` (`exact` or `borrowed`), `cover-edition` and `cover-source`, or else 404 `no_cover`. |
| | `GET /libraries/:library/editions/:edition/label` | Gives the cover's **label**, which has those facts as JSON, an `image` link, and a `caption` to show if it's borrowed. |
| | `GET /libraries/:library/isbns/:isbn/cover`, `/label` | Does the same by ISBN, in its 10- or 13-character form. |
| | `GET /libraries/:library/labels?isbns=A,B,C` | Gives an item for each of 1 to 50 ISBNs, with its `isbn`, `edition`, `label` and `error`. |
| | `GET /healthz` | Says whether the server is up. |
| Any key | `GET /members` | Lists the members, with their counts of covers and placeholders. |
| | `GET /series/:id`, `/works/:id`, `/works/:id/editions`, `/editions/:id`, `/isbns/:isbn` | Reads the catalog. |
| | `GET /editions/:edition/covers`, `/files/:file/covers` | Lists an edition's or a file's covers. |
| | `GET /placeholders` | Lists the placeholders, and the two editions that gave each away. |
| A member | `POST /editions/:edition/covers`, `/isbns/:isbn/covers` | Uploads a PNG, JPEG, GIF or WebP. It gives 201, or 200 for a repeat. |
| Its source, or the operator | `DELETE /editions/:edition/covers/:source/:file` | Withdraws a cover. |
| A library, or the operator | `POST /series` | Adds a series, from `id` and `title`. |
| | `POST /works` | Adds a work, from `id`, `title` and `series?`. |
| | `POST /editions` | Adds an edition, from `id`, `work`, `language` (such as `eng`), `format` (`print`, `ebook` or `audio`), `version?` (such as `abridged`) and `isbns?`. |
| A library | `GET`, `PATCH /library/policy` | Reads or sets `borrows` (true at first), `borrows_other_languages` and `borrows_other_formats` (false), `min_width` and `min_height` (50), `preferred_sources` and `blocked_sources` (empty). |
| | `PUT`, `DELETE /library/rulings/:file` | Sets a ruling, from `verdict` (`cleared` or `blocked`), `works?` and `note?`, or removes it. |
| | `PUT`, `DELETE /library/pins/:edition` | Pins a `file`, or removes the pin. |
| | `GET /library/rulings`, `/library/pins` | Lists the library's rulings or pins. |
| | `GET /library/explanations/:edition` | Says why each of the work's covers was chosen, outranked or refused, and gives its `image` path. It takes `?limit=` and `?skip=`. |
| | `GET /library/covers/:edition/:source/:file` | Lets a librarian look at a cover, even one that isn't eligible. An uncleared placeholder is withheld here too, with 404 `placeholder`. |
| The operator | `POST /members` | Admits a member, from `id`, `name` and `kind` (`library` or `supplier`). |
| | `POST`, `GET /members/:member/keys` | Issues a key to a named `holder`, or lists the keys. A key is shown only once. |
| | `DELETE /members/:member/keys/:key_id` | Revokes a key. |
| | `PATCH /series/:id`, `/works/:id`, `/editions/:id` | Corrects a record. |
| | `POST /series/:id/merge`, `/works/:id/merge` | Moves all of a duplicate's works or editions `into` another record, and says how many it `moved`. |

## What to watch for
**A judgment is for good.** One upload to the wrong book hides a real cover until each library clears it, even if that upload is withdrawn. So put works in their series before you upload artwork that they share.

**Pixels aren't decoded,** and nor are the tables that compress them. A file with a sound structure is accepted at the size that its header gives, even if its pixels are damaged or too few, and it can outrank a real cover. A librarian can block it, or the operator can withdraw it.

**Every upload of a file changes its `etag`.** A cache asks before each use, and gets 304 until the file is sent again, when it has to fetch it once more. To spare the caches, a supplier can skip each file that `GET /editions/:edition/covers` already lists for it. But do send a file that's been lost or damaged on the server, since that restores it.

**Look through an edition's covers before you move one of its ISBNs.** The move is refused while the edition has a cover that first came by that ISBN. Other covers aren't protected: those that came by edition, by another ISBN, or before covers showed an `isbn`. One of those stays behind, and becomes a placeholder if it's then sent by an ISBN that has moved to an unrelated book.

**Merge duplicates, and don't move their books one at a time.** Each correction is judged by itself, so artwork that the books share would become a placeholder. A merge is judged only once all of it is done. The emptied record stays, and its `merged_into` names its **holder**, which is the record that has its books now.
- A merge can't be undone.
- The work that's merged into keeps its own series. If that takes editions out of a series, artwork that they share with it becomes a placeholder.
- A block that lists a merged work applies to all of its holder's editions, but a clearance doesn't. The file is withheld until the library adds the holder to the ruling's `works`.
- Merges by a release that had no `merged_into` aren't known, so repeat each one to record it.

## What's proved
`stet prove --thorough` checks the proofs. These gaps apply to all of them:
- They trust signing in, the store and the HTTP library, and say nothing of a request that panics.
- They take a picture's hash, type and size from what was recorded at its upload. That those are right, and that the bytes on disk still match, is only tested.
- They limit what a route may send or change. That it does answer a valid request, from the latest data, and saves what was asked, is only tested. So are the default policy's values.

**The choice of a cover** is proved for any stored data (src/guarantees.stet).
- The chosen cover is eligible, so it's never an uncleared placeholder, a blocked file or an unsafe match. If any cover is eligible, one is chosen.
- Its label has its true facts, and says "borrowed", with a caption, exactly when it's another edition's.
- No eligible cover beats it on the first four steps of the ranking, so an exact cover always beats a borrowed one. After those, a preferred source beats one that isn't. If neither is preferred, a share of placeholders that's smaller by a millionth or more wins. The rest of the ranking is only tested.
- The choice doesn't depend on another library's policy, rulings or pins, or on which copy of a file is on disk. That sending a file again only replaces its copy is only tested.
- An explanation names that cover as chosen, and no other, and marks a listed cover "refused" exactly if it isn't eligible. Its reasons, its order, its `image` paths and that it lists every cover are only tested.

**What's sent** is proved of the routes that send it. No other route can send a stored picture, or read a file except through the store.
- A reader's picture, `cover-` headers and label are those of the cover that was just chosen for the library and the edition in the path. A label's link sends only a cover that matches it. How the JSON and that link are spelled is only tested.
- An ISBN finds the edition that has it, in the same data that the cover is chosen from. Which texts are ISBNs, and that all spellings of one are read alike, are only tested.
- A page of labels has the right item for each entry, in order, all from one moment. Splitting the query into entries is only tested.
- A librarian gets their own library's explanation, for the edition in the path. A look saves nothing, and sends only the cover that its path names. That cover is found exactly if it exists and isn't an uncleared placeholder. A refusal's status is only tested.

**Who may change what** is proved of every route, and is also checked at every change (src/permissions.stet).
- Only the operator changes members, keys or an existing record, or records a merge.
- Only a cover's source adds or changes it, and only its source or the operator removes it. The one exception is the upgrade at a start, which no request can cause.
- No judgment is changed or removed.
- A file is recorded only under its own hash, and that record stays while a cover has it. That every new cover has its file is only tested.
- Nobody changes another library's policy, rulings or pins, and a change to their own touches nothing that's shared.

**The stored data** is proved to start out as follows, and every route to keep it so (src/integrity.stet). This isn't proved of data that other code wrote, including an earlier release. Only the first line is also checked as the server runs.
- No two editions have the same ISBN.
- A cover that has an `isbn` is on the edition with that ISBN. That an upload records its ISBN, and that a repeat keeps it, are only tested.
- Every file that's on two unrelated books has been judged, and a change judges a file only if it leaves it so. Which two editions a judgment names is only tested.
- A work's count of covers, and a source's counts of covers and placeholders, equal what's stored.
- A merged work has no editions, a merged series has no works, and a holder hasn't itself been merged. That a merge's route records the merge is only tested.
- A file that's blocked for an edition stays blocked, unless the library changes its ruling or the edition is moved out of a work that isn't merged.

**Two writes** have proofs of their own.
- An upload is for the edition that has its id or ISBN when the cover is stored. That no other edition gets it, and that the id or ISBN is the one in the path, are only tested.
- A merge's move takes every work or edition of one record to the other, otherwise unchanged, and changes no other record. That it moves the records that the request names, its count, and which merges are refused, are only tested.

## What's only checked as it runs
Every call checks that a file which is sent has its cover's recorded hash, that an upload's edition then has the cover, and that an edition's ISBNs are valid, ascending and at most 20. Every change is checked against the limits in src/limits.stet, and the server library checks each member's disk quota.

## What's only tested
`stet test --thorough --scripts` runs the tests. Besides the gaps above, they cover these:
- Valid requests do what they ask, and ISBNs play no part in placeholders, borrowing or ranking. src/model.tests compares the server with a plain model after each of 1,360 random steps.
- Keys sign in until they're revoked, each route admits the right callers, and no request about members or keys puts a secret in the log.
- Nobody else can tell what a library's policy, rulings, notes or pins are, except by the covers that it shows. The test compares replies, but not how long they take.
- Pictures are measured rightly, and damaged ones are refused. Each format has a sample from another program's encoder, but the tests make the EXIF blocks themselves.
- Each file is stored once, no damaged byte is served, and an upload restores a lost file. Caching and refusals are alike by ISBN and by edition.
- A request during a change is answered as just before or just after it, and racing writes keep the rules.
- The data survives crashes, power failures and a full disk, and three earlier releases' data still opens.
- The disk quota holds, though the test has room for only two files.
- The built server handles the largest inputs (test/). It takes a 10 MiB picture, chooses among 20,000 covers in 128 MB of memory, merges their work in 140 MB, and merges a series of 150,000 works. Such a choice takes about 0.1 s, and a page of 50 up to 7 s. slow/largest_merges.py, which is run by hand, merges up to 2,000,000 works.
