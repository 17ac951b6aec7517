# Notes

## Open questions about the spec
None.

## Rules that must always hold
1. A file that was judged a placeholder is never served for a library, unless one of its librarians has cleared it. That goes for its librarians as well as its readers.
2. A file that's on two unrelated books is judged a placeholder. One that has stayed within a work or a series isn't.
3. An eligible cover for the exact edition always beats a borrowed one.
4. A cover is borrowed only from a safe match, and is always labeled as borrowed.
5. One library's policy and overrides never change another library's results.
6. Nobody but its uploader or the operator takes a cover away, and an upload that was acknowledged survives a crash. No request changes another member's cover: only the upgrade at a start may.
7. An explanation names the cover that's served.
8. A source's track record, and a work's count of covers, equal the covers that are stored.
9. Nobody else can tell what a library's policy, overrides or notes are, except by the covers that it shows.
10. A reader who asks during a change is answered as just before it or just after it.
11. A request about members or keys never puts a key in the log.
12. A merge happens wholly or not at all, and newly judges exactly the files that it leaves on unrelated books.
13. Restoring a file changes no library's choice of cover, so a placeholder stays withheld.
14. A cover is only ever served with the bytes that were uploaded for it.
15. An ISBN names at most one edition, however it's spelled, and even when requests race.
16. Asking by ISBN, alone or in a page, gives exactly what asking for its edition would give at that moment.
17. All of a page's answers come from one moment.
18. An upload by ISBN is for the edition that has the ISBN when the cover is stored.
19. Only the operator changes an edition's ISBNs. They play no part in placeholders, borrowing or ranking.
20. Looking at a cover changes nothing for any library or its readers.
21. A cover's path never gives any picture but the one that was uploaded for it.
22. A merged work has no editions, and a merged series has no works, even when requests race.
23. A cover that came by an ISBN is always on the edition that has that ISBN.
24. A merge never lifts a library's block from an edition.

## Other rules that a user would notice
- Members are trusted, since the operator admits each one. They share a work's limits, and no quota counts judgments.
- One source alone can cause a judgment, since a placeholder usually comes from one supplier.
- Two unrelated books make a placeholder. So one upload to the wrong book hides a real cover until librarians clear it.
- A judgment never lapses. It stands after the other copies are withdrawn, and after the books are put in one series. So group a series before uploading its artwork.
- Nobody is shown a placeholder that their library hasn't cleared. A librarian can see where it appears, clear it for one work, look, and take that back.
- A placeholder's path needs it to be cleared for the work that its edition is now in. So a file that's both judged and blocked can't be looked at. An explanation gives its `image` all the same, and it gets 404 `placeholder` even if the file is lost.
- A source's record is the share of placeholders among the covers that it has now, so withdrawing its placeholders mends it. A library can put sources that it prefers ahead of that.
- A match is safe when both editions are of one work and have the same version, such as "abridged". They also need the same language and format, unless the library's policy waives those. A series alone is never enough.
- Libraries add records to the shared catalog, and only the operator corrects or merges them, since that changes every library's results.
- An id has 1 to 64 lower-case letters, digits, hyphens or underscores. A title, a name, a version or a note has at most 500 characters.
- Members and records are never deleted. To shut a member out, the operator revokes its keys. Its covers stay, and a library's are still served.
- Everyone with a library's key is one of its librarians.
- A work is in at most one series.
- A language is three lower-case letters. "und", "mul" and "mis" match no language, not even themselves. Languages and versions match only if they're spelled alike.
- Only the ASCII hyphen and space are ignored in an ISBN, so one with a typeset dash or a tab gets `bad_isbn`. An `isbns` that isn't a list of strings, or is null, gets the usual 400 for a field of the wrong type. `[]` takes all of an edition's ISBNs off.
- If several of an edition's ISBNs are taken, the refusal names the lowest and its edition. A bad ISBN is refused before a taken id, that before a merged work, that before a taken ISBN, and that before an ISBN that has covers.
- Under `/libraries`, an unknown library is refused before a bad or unknown ISBN.
- A label's `image` link names the edition and not the ISBN, so it doesn't follow an ISBN that's moved.
- A page costs as much as its entries' labels would. One that takes over 250 ms runs behind other requests, and gets 429 or 503 if too many do at once.
- A URL that can't be decoded, or whose path has an encoded slash or a control character, gets the usual 400 for that, and not `bad_isbn`. So a bad percent escape fails a whole page.
- Every comma in a page's `isbns` starts another entry, so a comma at the end adds an empty one, which counts toward the 50.
- Files are identical only if every byte is, so a placeholder that's re-encoded for each book isn't spotted. A librarian can block it, or its source.
- Only covers that exist at the same time count toward a judgment. A file that's withdrawn from the wrong book and then sent for the right one isn't a placeholder.
- An upload is served as it was sent, with any metadata.
- A PNG's palette counts only if it has 1 to 256 whole colors. A WebP's frame has to fit its canvas both by its own size and by its pixels' size, though those may differ. A GIF's frame may pass its canvas's edge.
- A JPEG's width and height are swapped, wherever they're reported or compared, if its first EXIF block gives the main picture an orientation of 5 to 8. That has to be one 16-bit number whose entry is wholly inside the block. Otherwise the JPEG is measured as stored, and it's never refused for its EXIF data. Other formats are always measured as stored.
- A cover keeps the size that it was given when it was first uploaded. To have a turned photo from an earlier version measured again, withdraw it and send it again.
- A library has one ruling on a file, so a new one replaces the last. A ruling without `works` also covers books on which the file turns up later.
- Only a file that has been judged can be cleared. Any file can be blocked, even before it's uploaded. Neither affects a source's track record.
- A pin is refused with 409 unless it takes effect at once. If it's later beaten or its cover becomes ineligible, it's kept, and applies again when it can.
- A source's share of placeholders is rounded up to a millionth before it's compared.
- Covers that tie in every way go by their edition's id, their source's and then their hash.
- A file that's been lost from the disk, or damaged in its first 64 KiB, gets 503. Later damage gets 200, and the body is cut off at the last multiple of 64 KiB before it, with no wrong byte. An accepted upload of it, by any member for any edition, restores it for every cover that has it, and changes nothing else about them. It still counts against its first sender.
- A cache may keep a cover, but has to ask before each use. Each upload of a file replaces its copy on disk and so its `etag`, and a cache then fetches it again.
- A picture has at most 10 MiB, and 65,535 pixels along a side. A member stores at most 200 GiB, in 2,000,000 files. Past those, an upload gets 403 `over_quota` or 507 `too_many_files`. A file that several send counts against the first, for as long as any cover has it. In an earlier release's data, that's the first sender that still had a cover with it at the upgrade.
- A source has at most 10 covers for an edition, and a work at most 5,000 editions and 20,000 covers. A member, or the operator, adds at most 2,000,000 records, and a library has at most 100,000 rulings. Past these, a write gets 409.
- A new work or series may have a null `merged_into`, so that a record which was read can be sent back. A correction that names `merged_into` at all gets 400.
- If both records of a merge have been merged, the refusal names the holder of `into`.
- A block follows a merge, even if it's made afterwards. It doesn't follow an edition that a correction moves to another work.
- A merged work can still be corrected, and stays in its series. So it's moved, and counted, when that series is merged.
- A merge is one change to the store, which writes at most 64 MiB. That's over 300,000 ordinary works, or about 30,000 with the longest titles. Each record that was earlier merged into the emptied one takes up to about 140 bytes of that. A larger merge gets 413, and changes nothing. A merge also fails if the server hasn't the memory for it, which is about 600 bytes for each ordinary work of a series, or 45 MB for the largest work.
- Other writes wait for a merge or a correction, and reads don't. One that runs for 10 minutes is given up.
- An upload has only a request's usual memory. One that would judge a file which millions of covers already have gets 413, and changes nothing.
- A policy lists at most 200 preferred and 200 blocked sources, and a ruling at most 200 works.
