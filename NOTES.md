# Notes

## Open questions about the spec
None.

## Rules that must always hold
1. A file that was judged a placeholder is never served to a library's readers or librarians, unless that library has cleared it.
2. A file that's on two unrelated books is judged a placeholder, whether an upload, a correction or a merge left it there. One that has stayed within a work or a series isn't.
3. An eligible cover for the exact edition always beats a borrowed one.
4. A cover is borrowed only from a safe match, and is always labeled as borrowed.
5. A library's choice of cover never depends on another library's policy or overrides, on an edition's ISBNs, or on whether a cover was looked at or a file restored.
6. Nobody else can tell what a library's policy, overrides or notes are, except by the covers that it shows.
7. An explanation names the cover that's served.
8. A cover is only ever sent with the bytes that were uploaded for it, to a reader or to a librarian.
9. Every answer, even a whole page of labels, comes from one moment: just before a change or just after it.
10. An upload that was acknowledged survives a crash. Only its source or the operator takes a cover away, and only its source or the upgrade at a start changes it.
11. A source's track record, and a work's count of covers, equal the covers that are stored.
12. An ISBN names at most one edition, however it's spelled and even when requests race, and only the operator changes an edition's ISBNs.
13. A request by ISBN, alone or in a page, does exactly what one for its edition would do at that moment. For an upload, that's when the cover is stored.
14. A cover that came by an ISBN is always on the edition that has that ISBN.
15. A merge happens wholly or not at all. A merged work has no editions, and a merged series has no works, even when requests race.
16. A merge never lifts a library's block from an edition.
17. A request about members or keys never puts a key in the log.

## Other rules that a user would notice
**Members and records**
- Members are trusted, since the operator admits each one. They share a work's limits, and no quota counts judgments.
- Members and records are never deleted. To shut a member out, the operator revokes its keys. Its covers stay, and a library's are still served.
- An id has 1 to 64 lower-case letters, digits, hyphens or underscores. A title, a name, a version or a note has at most 500 characters.
- An id that's in use gets 409 `taken`. A field that names an unknown member or record gets 400 `unknown`.
- A language is three lower-case letters. "und", "mul" and "mis" match no language, not even themselves. Languages and versions match only if they're spelled alike.

**Placeholders and ranking**
- One source alone can cause a judgment, and it stands even if the books are later put in one series.
- Files are identical only if every byte is, so a placeholder that's re-encoded for each book isn't spotted. A librarian can block it, or its source.
- Only covers that exist at the same time count toward a judgment. A file that's withdrawn from the wrong book and then sent for the right one isn't a placeholder.
- A source's share of placeholders is among the covers that it has now, so withdrawing them mends it, and no ruling affects it. It's rounded up to a millionth before it's compared.
- Covers that tie in every way go by their edition's id, their source's and then their hash.

**Rulings, pins and looking**
- A library has one ruling on a file, so a new one replaces the last. A ruling without `works` also covers books on which the file turns up later.
- Only a file that has been judged can be cleared. Any file can be blocked, even before it's uploaded.
- A pin is refused with 409 unless it takes effect at once. If it's later beaten or its cover becomes ineligible, it's kept, and applies again when it can.
- A look names the cover's own edition, so nothing is borrowed, and any other path gets 404 `not_found`. Only the librarian's own cache may keep the picture.
- A placeholder can be looked at only if it's cleared for the work that its edition is now in, so a blocked one can't be. It gets 404 `placeholder` even if its file is lost, and an explanation gives its `image` all the same.

**ISBNs and labels**
- An ISBN may have ASCII hyphens and spaces anywhere. Any other extra character, or a wrong check digit, gets 400 `bad_isbn`. One that no edition has gets 404 `unknown_isbn`. Under `/libraries`, an unknown library is refused before either.
- An edition has at most 20 ISBNs, which its record lists in their 13-digit forms, ascending. A correction replaces the list, and one that's taken off is free at once. An `isbns` that isn't a list of strings, or is null, gets the usual 400 for a field of the wrong type.
- An ISBN that another edition has gets 409 `isbn_taken`, which names that edition. Taking off one by which a cover came gets 409 `isbn_has_covers`. Each names the lowest such ISBN.
- An edition is refused for a bad ISBN first, then a taken id, a merged work, a taken ISBN, and last an ISBN that has covers.
- A cover's `isbn` is the one by which it was first uploaded, in its 13-digit form, or null. Sending it again doesn't change that.
- A label's `image` link gets 404 once another file, or another edition's, is chosen. It names the edition, so it doesn't follow an ISBN that's moved.
- A page's item has its `isbn` as it was sent, and null for what it lacks. Its `error` is `bad_isbn`, `unknown_isbn` or `no_cover`. Every comma starts another entry, so one at the end adds an empty entry, which counts toward the 50.
- A URL that can't be decoded, or whose path has an encoded slash or a control character, gets the usual 400 for that, and not `bad_isbn`. So a bad percent escape fails a whole page.

**Merges**
- Only a merge sets `merged_into`, which follows later merges. A new work or series may have it null, so that a record which was read can be sent back. A correction that names it at all gets 400.
- An unknown `:id` gets 404, and then an `into` that's unknown or is the record itself gets 400. These come before any 409, and a refusal changes nothing.
- Putting anything into a merged record gets 409 `merged`, which names its holder. Merging it into its holder gives `{"moved": 0}`, and into any other record gets that 409. If both records have been merged, it names the holder of `into`.
- An edition keeps its covers, pins and ISBNs when it's moved. A merge rewrites no ruling, so one that lists the holder covers the moved editions too. A block follows a merge even if it's made afterwards, but doesn't follow an edition that a correction moves to another work.
- A merged work can be corrected, and stays in its series. So it's moved, and counted, when that series is merged.

**Pictures**
- An upload gets 415 `not_a_picture` if it's cut short, has no pixels, has a damaged structure, or is one of these:
  - A PNG whose header has values that the format doesn't allow, or that needs a palette and has none of 1 to 256 whole colors before its pixels.
  - A JPEG whose frame or scan header has no components, or a length that doesn't fit them.
  - A GIF in which no frame has a pixel on the canvas. A frame may pass the canvas's edge.
  - A WebP with a lossy frame that isn't a key frame, a lossless version other than 0, or a frame that passes its canvas's edge, by its own size or by its pixels'.
- A JPEG's width and height are swapped, wherever they're reported or compared, if its first EXIF block gives the main picture an orientation of 5 to 8. That has to be one 16-bit number whose entry is wholly inside the block. Any other picture is measured as stored, and none is refused for its EXIF data.
- A cover is checked and measured only at its first upload. To have a turned photo from an earlier release measured again, withdraw it and send it again.
- A picture is served with any metadata that it came with, such as where a photo was taken.
- A file that's been lost from the disk, or damaged in its first 64 KiB, gets 503. Later damage gets 200, and the body is cut off at the last multiple of 64 KiB before it, with no wrong byte. So a file of 200 KB that's damaged in its middle stops at 64 KiB.
- An accepted upload of a file, by any member for any edition, restores it for every cover that has it.

**Limits**
- A list's `limit` is 1 to 500, and is 100 if it's left out. A policy lists at most 200 preferred and 200 blocked sources, and a ruling at most 200 works.
- A picture has at most 10 MiB, and 65,535 pixels along a side. A member stores at most 200 GiB, in 2,000,000 files. Past those, an upload gets 403 `over_quota` or 507 `too_many_files`.
- A file that several send counts against the first, for as long as any cover has it. In an earlier release's data, that's the first sender that still had a cover with it at the upgrade.
- A source has at most 10 covers for an edition, and a work at most 5,000 editions and 20,000 covers. A member, or the operator, adds at most 2,000,000 records, and a library has at most 100,000 rulings. Past these, any write gets 409, including a merge.
- A merge writes at most 64 MiB, and a larger one gets 413. That's over 300,000 ordinary works, or about 30,000 with the longest titles. Each record that was earlier merged into the emptied one takes up to about 140 bytes of that. A merge also fails if the server hasn't the memory for it, which is about 600 bytes for each ordinary work of a series, or 45 MB for the largest work.
- Other writes wait for a merge or a correction, and reads don't. One that runs for 10 minutes is given up.
- An upload has only a request's usual memory. One that would judge a file which millions of covers already have gets 413, and changes nothing.
- A page costs as much as its entries' labels would. One that takes over 250 ms runs behind other requests, and gets 429 or 503 if too many do at once.
