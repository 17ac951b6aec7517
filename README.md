# Book covers without placeholders

An HTTP store of book covers for a group of libraries. Libraries and suppliers upload covers for editions. A file that turns up on unrelated books is judged a placeholder and withheld, though a series may share artwork. Each library is served the best remaining cover under its own policy, borrowed from another edition if that's safe, and can ask why. Its librarians can look at the other covers before they pin one.

## Running it

    stet build
    OPERATOR_TOKEN=[REDACTED] tmp/main

It listens on 127.0.0.1:8080 and keeps its data in data/. `HOST`, `PORT` and `DATA` change those, and `HOSTS` lists the names that it answers to. `OPERATOR_TOKEN` needs at least 16 bytes. It upgrades an earlier release's data as it starts, and that release then refuses it, so take a backup first. For 100,000 covers that took under 2 s and 200 MB of memory.

In another shell, admit a library, add a book with two editions, and give one of them a cover:

    url=http://127.0.0.1:8080
    operator='Authorization: Bearer [REDACTED]'
    curl $url/members -H "$operator" --json '{"id": "york", "name": "York Library", "kind": "library"}'
    key=$(curl -s $url/members/york/keys -H "$operator" --json '{"holder": "Ann"}' | sed 's/.*"key":"\([^"]*\)".*/\1/')
    york="Authorization: Bearer $key"

    curl $url/works -H "$york" --json '{"id": "emma", "title": "Emma"}'
    curl $url/editions -H "$york" --json '{"id": "emma-1996", "work": "emma", "language": "eng", "format": "print"}'
    curl $url/editions -H "$york" --json '{"id": "emma-2003", "work": "emma", "language": "eng", "format": "print", "isbns": ["0-14-143958-0"]}'
    curl $url/editions/emma-1996/covers -H "$york" --data-binary @src/samples/6x9.png

The sample is too small for the default policy, so lower that. The other edition then borrows it:

    curl $url/library/policy -H "$york" -X PATCH --json '{"min_width": 1, "min_height": 1}'
    curl $url/libraries/york/editions/emma-2003/cover -D - -o /dev/null
    curl $url/libraries/york/editions/emma-2003/label
    curl $url/library/explanations/emma-2003 -H "$york"

A catalog that knows only the book's ISBN can ask by that, in either form:

    curl $url/isbns/9780141439587 -H "$york"
    curl $url/libraries/york/isbns/0-14-143958-0/label
    curl "$url/libraries/york/labels?isbns=0141439580,9780441172719"

## How a cover is chosen
A cover is **eligible** unless it's a placeholder that the library hasn't cleared, the library has blocked its file or its source, or it's too small. A JPEG that's marked as turned is measured as it stands. Another edition's cover also has to be a **safe match**: the same work, version, language and format. A policy can waive the last two.

Eligible covers are ranked by these, in order:
1. The exact edition, before a borrowed cover
2. The library's pin
3. The edition's language
4. The most pixels
5. The library's preferred sources
6. The source whose covers have the smallest share of placeholders
7. The earliest upload

## Routes
Bodies are JSON, and `?` marks a field that may be left out. A PATCH keeps the fields that it doesn't name. A list takes `?limit=` and `?from=`, and returns `items` and `next`, which is the following page's `from`. An error has an `error` code and a `message`.

| Who | Route | What it does |
|-|-|-|
| Anyone | `GET /libraries/:library/editions/:edition/cover` | The picture, with the headers `cover-match` (`exact` or `borrowed`), `cover-edition` and `cover-source`. 404 `no_cover` if none is eligible |
| | `GET /libraries/:library/editions/:edition/label` | The same facts as JSON, with a `caption` to show beside a borrowed cover. Its `image` link gets 404 once another file, or another edition's, is chosen, so a page never shows the wrong picture under a label |
| | `GET /libraries/:library/isbns/:isbn/cover`, `/label` | The same two, for the edition that has that ISBN |
| | `GET /libraries/:library/labels?isbns=A,B,C` | The labels for a page of 1 to 50 search results, all from one moment. `items` has one item for each entry, in order: its `isbn` as sent, its `edition`, its `label`, and an `error` of `bad_isbn`, `unknown_isbn` or `no_cover`. What an item doesn't have is null |
| | `GET /healthz` | Whether the server is up |
| Any key | `GET /members` | The members, with their counts of covers and placeholders |
| | `GET /series/:id`, `/works/:id`, `/works/:id/editions`, `/editions/:id` | The catalog |
| | `GET /isbns/:isbn` | The record of the edition that has that ISBN |
| | `GET /editions/:edition/covers`, `/files/:file/covers` | The covers of an edition, or those that are one file. A `file` is a SHA-256 in hex |
| | `GET /placeholders` | The files judged placeholders, and the two editions that gave each away |
| A member | `POST /editions/:edition/covers` | Uploads the body, which is a PNG, JPEG, GIF or WebP. 201, or 200 if they'd already sent it. Either restores the file if it was lost from the disk |
| | `POST /isbns/:isbn/covers` | The same, for the edition that has that ISBN when the cover is stored |
| Its source, or the operator | `DELETE /editions/:edition/covers/:source/:file` | Withdraws a cover |
| A library, or the operator | `POST /series` | `id`, `title` |
| | `POST /works` | `id`, `title`, `series?` |
| | `POST /editions` | `id`, `work`, `language` (such as `eng`), `format` (`print`, `ebook` or `audio`), `version?` (such as `abridged`), `isbns?` |
| A library | `GET`, `PATCH /library/policy` | `borrows` (true), `borrows_other_languages` and `borrows_other_formats` (false), `min_width` and `min_height` (50), `preferred_sources` and `blocked_sources` (empty) |
| | `PUT`, `DELETE /library/rulings/:file` | `verdict` (`cleared` or `blocked`), `works?` to limit it to those, `note?` |
| | `PUT`, `DELETE /library/pins/:edition` | `file` |
| | `GET /library/rulings`, `/library/pins` | The library's overrides |
| | `GET /library/explanations/:edition` | Each of the work's covers, and why it was chosen, outranked or refused. Each has an `image`, which is its path in the next row. It takes `?limit=` and `?skip=` |
| | `GET /library/covers/:edition/:source/:file` | The picture that the source uploaded for that edition, whether or not it's chosen or eligible. 404 `not_found` if there's no such cover, and 404 `placeholder` if it's a placeholder that the library hasn't cleared for that work |
| The operator | `POST /members` | `id`, `name`, `kind` (`library` or `supplier`) |
| | `POST`, `GET /members/:member/keys` | `holder`. A new key is shown only once |
| | `DELETE /members/:member/keys/:key_id` | Revokes a key, given its `id` |
| | `PATCH /series/:id`, `/works/:id`, `/editions/:id` | Corrects a record |
| | `POST /series/:id/merge` | `into`. Moves all of its works to that series, and returns how many as `moved` |
| | `POST /works/:id/merge` | `into`. Moves all of its editions, with their covers, to that work, and returns how many as `moved` |

## Which pictures are accepted
An upload gets 415 `not_a_picture` if it's cut short, has no pixels, has a damaged structure, or is one of these:
- A PNG whose header has values that the format doesn't allow, or that needs a palette and has none before its pixels.
- A JPEG whose frame or scan header has no components, or a length that doesn't fit them.
- A GIF in which no frame has a pixel on the canvas.
- A WebP with a lossy frame that isn't a key frame, a lossless version other than 0, or a frame that passes its canvas's edge.

**Pixels aren't decoded,** and nor are the tables that they're compressed with. So a file that passes these checks is accepted at the size that its header gives, even if its pixels are damaged or too few, and it can outrank a real cover. A librarian can block it, or the operator withdraw it. Covers that are already stored aren't checked again.

## Looking at a cover before pinning it
Fetch an explanation entry's `image` with the library's key. The cover may be outranked, too small, in another language or blocked, and looking changes nothing. The path names the cover's own edition, so nothing is borrowed. A lost file gets 503. The librarian's own cache may keep the picture, and asks before each use.

**A placeholder is withheld here too,** with 404 `placeholder`, until the library clears it for that work.

## ISBNs
An ISBN may be sent in its 13-digit or its 10-character form, with hyphens and spaces anywhere. Anything else, or a wrong check digit, gets 400 `bad_isbn`. One that no edition has gets 404 `unknown_isbn`.

An edition has at most 20, which its record lists in their 13-digit forms, ascending. One that another edition has gets 409 `isbn_taken`, with a message that names that edition. The operator's PATCH replaces the list, and an ISBN that's taken off is free at once. Covers, pins and judgments stay with the edition, and a merge keeps its ISBNs.

A cover remembers the ISBN by which it was first uploaded, and sending it again doesn't change that. An upload's reply and the two lists of covers show it as `isbn`, in its 13-digit form. A correction that takes an ISBN off an edition which still has such a cover gets 409 `isbn_has_covers`, with a message that names the lowest such ISBN. Withdraw those covers first.

**Covers with a null `isbn` aren't protected.** Those came by edition, or from a release before `isbn`. One stays behind when an ISBN is moved to an unrelated book, and becomes a placeholder for good if it's then sent by that ISBN. The same goes for a cover that first came by another of the edition's ISBNs. So look through `GET /editions/:edition/covers` before you move one.

## Caching, and sending a file again
A cache may keep a cover, and asks before each use. It gets 304 if it has the stored copy of the chosen file, whether it asks by edition or by ISBN. **But each upload of a file still changes its `etag`,** so caches fetch it once more. With this copy of Stet, that's the price of restoring lost files, which matters more:
- The `etag` belongs to the copy on disk, and not to its bytes. `attachments.show` sets it, and the HTTP library doesn't let a route put its own in its place, such as the file's hash.
- So an `etag` only lasts if an upload keeps the older copy, which is safe only if that one is intact. An upload can't tell. The library for reading a stored file, server/blobs, is left out of this copy, and the other calls only send a file to a client.
- Keeping both copies would take twice the disk, and damage late in a large file would still reach a reader before the spare could be used.

With server/blobs, an upload could read the older copy, and replace it only if it's lost or damaged. Until then, a supplier can spare the caches by skipping each file whose hash `GET /editions/:edition/covers` already lists for it.

## Merging duplicate records
Use a merge, and don't move the records one at a time. Each correction is judged by itself, so artwork that they share would become a placeholder for good. A merge is judged only on the catalog as all of it leaves it, and earlier judgments stand.

The emptied record stays, and a work that's merged into keeps its own series. If that takes editions out of a series, any artwork that they share with it becomes a placeholder. An unknown `:id` gets 404, an `into` that's unknown or is the record itself gets 400, and passing a work's limit on editions or covers gets 409. A refusal changes nothing.

A work's or a series' `merged_into` is null until it's merged, and then names its **holder**, which is the record that has its books now, following later merges. Only a merge sets it, and that can't be undone. Putting anything into a merged record, by an addition, a correction or a merge, gets 409 `merged`, with a message that names the holder. Merging it into its holder gives `{"moved": 0}`, and into any other record gets 409 `merged`. A merge's 404 and 400 come first. **Merges by a release before `merged_into` aren't known,** so repeat each one to record it.

No library's rulings or pins are rewritten. A block that names a merged work applies to all of its holder's editions. **A clearance that's limited to the emptied work doesn't follow its editions,** so the file is withheld until the library adds the holder to the ruling's `works`. A ruling that names the holder covers the moved editions too.

## What's proved
These gaps apply to every rule below:
- The proofs trust signing in, the store and the HTTP library, and say nothing of a request that panics.
- They take a picture's hash, type and size from what was recorded at its upload. That those are right, and that the bytes on disk still match them, is only tested.
- They limit what a route may send or change. That it does answer a valid request, from the latest data, and saves what was asked, is only tested. So are the default policy's values.

**Of the cover that's chosen,** for any stored data (src/guarantees.stet):
- It's never a file that was judged a placeholder, unless that library has cleared it for that work.
- It's eligible. So a borrowed one is a safe match, and the library hasn't blocked its file for that work, or for one that was merged into it.
- Its label gives that cover's own edition, language, source, file, type and size. The label says "borrowed", and has a caption, exactly when the cover is another edition's.
- If any cover is eligible, one is chosen. If one for the exact edition is eligible, the choice isn't borrowed.
- No eligible cover beats it on the first four steps of the ranking.
- Among covers that tie on those, a preferred source beats one that isn't. If neither is preferred, the smaller share of placeholders wins, when the shares are at least a millionth apart. How two preferred sources rank, and the earliest upload's winning, are only tested.
- It doesn't depend on any other library's policy, rulings or pins.
- It doesn't change when a file's copy on disk is replaced. That sending a file again does nothing but replace the copy is only tested.
- An explanation of the same data names it as chosen, and marks no other cover so. A cover that it lists is marked "refused" exactly if it isn't eligible. Its reasons, its order, each `image` and that it lists every cover are only tested.

**Of finding an edition** (src/lookup.stet and src/uploads.stet):
- A lookup by ISBN gives the edition whose record has that ISBN, and fails only if there's none or the text isn't an ISBN. Which texts are ISBNs, and that all spellings of one are read alike, are only tested.
- An upload is for the edition that has the id or the ISBN when the cover is stored. That this edition then has the cover is checked on every call. That no other edition gets it, and that the id or ISBN is the one in the path, are only tested.

**Of what's sent to readers** (src/serving.stet):
- A cover or a label, whether by id or by ISBN, is chosen during the request, for the library and the edition that the path names. The edition is looked up in the same data that the cover is chosen from.
- The picture is the chosen cover's file, and is sent only if that cover matches any `from` and `file` in the link. That the file's recorded hash is the cover's is checked on every call.
- The headers `cover-match`, `cover-edition` and `cover-source`, and a label's body, come from the chosen cover's label. How the JSON is spelled, and its `image` link, are only tested.
- A page has one item for each entry, in order, all from one moment. Each has its entry as it came, the edition that has that ISBN, and that edition's label, or else the right error. Splitting the query into entries is only tested.

**Of what's sent to librarians** (src/previews.stet and src/explanations.stet):
- A look at a cover sends only the file of the cover that the path names, with that cover's media type. Its recorded hash is checked on every call here too.
- That file is found exactly if there's such a cover, and it either isn't a placeholder or is cleared by the caller's library for that edition's work. Which status a refusal gets is only tested.
- Looking saves nothing, which the compiler checks.
- An explanation is the one for the caller's own library, and for the edition that the path names.

**Of every other route** (src/main.stet): none can send a stored picture, or read a file except through the store.

**Of every change,** by any route (`State.rules` in src/state.stet). These are also checked as each change is made:
- Only the operator changes members, keys or an existing record, or records a merge.
- Only a cover's uploader adds or changes it, and only its uploader or the operator removes it. The one exception is the upgrade at a start, which clears the place where an earlier release kept a cover's file. No request can do that.
- No judgment is changed or removed.
- A file is recorded only under its own hash, and that record isn't removed while a cover has the hash. That every new cover has its file is only tested.
- Nobody changes another member's policy, rulings or pins, and a change to their own touches nothing that's shared.

**Of the stored data** (src/integrity.stet). These hold of an empty store, and every route is proved to keep them. They aren't proved of data that other code wrote, including an earlier release, and only the first is also checked as the server runs.
- No two editions have the same ISBN.
- A cover that has an `isbn` is on the edition that has that ISBN. That an upload records its ISBN, and that a repeat keeps it, are only tested.
- A merged work has no editions, a merged series has no works, and `merged_into` never names a record that has itself been merged. That a merge's route records it is only tested.
- A file that a library has blocked for an edition stays blocked when that edition's work is recorded as merged. Only a change to the ruling, or moving the edition out of a work that isn't merged, lifts the block.
- Every file that's now on two unrelated books has been judged, whether an upload, a correction or a merge put it there. So no such file is chosen, or shown to a librarian, unless the library has cleared it.
- A change judges a file only if it leaves that file on two unrelated books. Which two editions the judgment names is only tested.
- A work's count of covers, and a source's counts of covers and placeholders, equal the covers that are stored.

**Of the move that a merge makes** (src/catalog.stet): every work of the one series, or every edition of the one work, goes to the other with the rest of its record unchanged, and no other record changes. That the route moves the records that the request names, the count in its reply, and which merges are refused, are only tested.

## What's only checked as it runs
An edition's ISBNs are checked to be valid, ascending and at most 20 as its record is made. The limits on a member's records, a library's rulings, a work's editions and covers, and a source's covers for an edition are checked at every change. The server library checks each member's disk quota. Each of these has a test.

## What's only tested
- That valid requests are accepted and do what they ask, the rest of the ranking, and the reasons in an explanation. After each of 1,360 random steps, src/model.tests compares every record, cover, label, page of labels, explanation, cover's path, judgment and track record with a plain model.
- Signing in, revoking a key, who may use each route, and caching. That a request about members or keys never puts a secret in the log.
- That nobody else can tell what a library's policy, rulings, notes or pins are, except by the covers that it shows. src/privacy.tests compares the others' replies with and without each. It doesn't compare how long they take.
- Reading a picture's size and a JPEG's orientation, and refusing a damaged picture. Each format has a sample from another program's encoder, and is tried with every short sequence of its parts, and with good and bad values in its headers. The EXIF blocks are made by the tests.
- That an upload restores a file that's missing or damaged, that each file is stored once, and that a damaged one isn't served.
- That a reader, or a librarian who looks at a cover, is answered as just before a change or just after it.
- That an ISBN's routes have the same headers, caching and refusals as its edition's, and that ISBNs play no part in the ranking.
- Uploads, merges and claims to an ISBN that race, and surviving crashes, power failures and a full disk.
- Opening the data folders that three earlier releases wrote.
- The disk quota, with room for two files in place of the real limits.
- The largest inputs. test/largest.py runs a 10 MiB picture and a work with 20,000 covers through the built server, with the longest ids, versions, policy and ruling, 20 ISBNs for each edition, and 128 MB of memory. A choice there took about 100 ms. Merging that work, with 160 MB, took about 400 ms. A page of 50 of its editions makes 50 choices, and took about 6 s, or under 2 s with the default policy. It also merges a series of 29,000 works with the longest titles, and is refused a larger one.
- That a merge within the limits finishes. test/large_series.py merges 150,000 ordinary works. slow/largest_merges.py, which is run by hand, merges 300,000 in about 2 s, 2,000,000 of the shortest in about 15 s, and a work that 500,000 others were merged into.
