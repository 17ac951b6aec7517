# Reviews

## 2027-01-09, of adefce2
Two bugs, both small. Neither loses data, serves a judged placeholder or lets one library affect another.

### Bugs, worst first
**1. A file with no pixels, or a broken header, is accepted and takes a real cover's place.**
- Input: edition `emma` has a PNG of 600 by 900. A supplier sends either of these, given in hex, to `POST /editions/emma/covers`. Both were made by hand.
  - A GIF whose canvas is 2000 by 3000, and whose only frame is 0 by 0: `474946383961 d007b80b 800000 000000ffffff 2c 00000000 00000000 00 02 024401 00 3b`
  - An 18-byte JPEG whose frame and scan headers stop before their components: `ffd8 ffc0 0007 08 0bb8 07d0 ffda 0002 01 ffd9`
- Right answer: 415, and readers keep the PNG. NOTES.md says that an upload which "has no pixels, or whose structure is damaged, gets 415". Both faults are in the headers, so neither needs the pixels decoded. Go's decoders refuse both files.
- What it did: 201, as 2000 by 3000. `GET /libraries/york/editions/emma/cover` then sent that file, and the explanation had the PNG `outranked` for `size`. A PNG of color type 99, and a palette PNG with no `PLTE` chunk, got 201 too.

**2. A picture that's damaged past its first 64 KiB gets 200 and half a body, and not 503.**
- Input: upload a 200 KB PNG, flip one bit at byte 100,000 of its copy in data/blobs, and ask for the cover.
- Right answer: 503. NOTES.md says, "If a chosen file has been lost from the disk or damaged, readers get 503", and the same damage at byte 50 does get that. README.md's section on caching mentions late damage in passing, but the rule has no such exception.
- What it did: 200 with the full `content-length`, then 65,536 bytes, and then it closed the connection (curl's error 18). `HEAD` got 200, so a check by status finds nothing wrong. A librarian's `/library/covers/…` does the same. No wrong byte was sent, the damage was logged, and sending the file again mended it.

### For the owner to decide
README.md or NOTES.md names each of these. I tried each, and it could hurt a user.
- **A merge can undo a block, with no warning.** York blocked a file with `works: ["emma"]`, and the operator merged `emma` into another work. York's readers then got the blocked picture. The merge's reply was only `{"moved": 1}`.
- **One mistaken upload hides a real cover from every library, for good.** Hull sent Acme's cover for an unrelated book, and withdrew it. York's readers got `no_cover` until York cleared it, and the placeholder counted against Acme and not Hull. Putting two books in one series after their artwork is uploaded doesn't bring it back either.
- **A librarian can't look at such a cover to see whether it's real.** Its path gets 404 `placeholder`, and clearing it showed it to readers at once. This is the open question in NOTES.md.
- **A placeholder is missed if its copies never exist together.** One that was withdrawn from one book, and then sent for an unrelated one, was served. So were files that had the same pixels but differed in other bytes.
- **The size in a header is believed.** A 65-byte PNG that says 2000 by 3000 and has empty pixel data, and a GIF with one pixel on such a canvas, were both accepted at that size, which outranks real covers. A JPEG that was cut in half and given an end marker was accepted too.
- **One library can fill a work.** After Hull took one to 5,000 editions, York got 409 for a real edition. Records can't be deleted, so the operator would have to move them away.

### What I tried, and found right
All of it was through the built server.
- 4,000 random uploads, withdrawals, policies, rulings, pins, corrections and merges, with kills among them. Covers, explanations' order and librarians' looks agreed with a model of my own.
- Four suppliers sending and withdrawing one file under 82,000 reads and looks. Five kills during uploads, which lost none of 2,331 acknowledged covers. 16 uploads of 10 MB at once.
- Strangers and wrong keys, odd paths, queries and JSON, another library's `from`, repeats under an idempotency key, ranges and conditional requests. Keys pasted into requests about members stayed out of the log.
- Pictures on disk that were lost, cut short, lengthened or swapped, and then restored. A journal cut short, a data folder behind a link, a second server on one folder, and both earlier releases' data.
- Go's 85 sample PNG, JPEG and GIF files, against its decoders, and turned JPEGs. I had no WebP from another encoder, so I only read that code.
- A work of 20,000 covers with the longest policy and 19,999 rulings of 200 works each. A choice took up to 0.19 s, which is near the 250 ms limit on a request's CPU time. A series of 120,000 works merged in 0.7 s, and a file on 100,000 of them was judged at once. Twelve callers asking for the slowest pages didn't hold up other requests.
- I didn't reach the real disk quota.

## 2027-01-09, of 0964e38
A second review of the same code, which looked where the first didn't. Two small bugs, of which one widens the first review's bug 1. Neither loses data, serves a judged placeholder or lets one library affect another.

### Bugs, worst first
**1. A WebP with a broken header is also accepted, and takes a real cover's place.**
- Input: an edition has a PNG of 600 by 900. A supplier sends either of these, given in hex, to `POST /editions/:edition/covers`. Both were made by hand.
  - A lossy file of 32 bytes whose only frame isn't a key frame: `52494646 18000000 57454250 56503820 0b000000 010000 9d012a d007 b80b 00 00`
  - A lossless file of 26 bytes whose version is 7, where the format allows only 0: `52494646 12000000 57454250 5650384c 06000000 2f cfc7ede2 00`
- Right answer: 415, and readers keep the PNG. NOTES.md says that an upload "whose structure is damaged, gets 415". Both faults are in the header, and libwebp refuses both files.
- What it did: 201, as 2000 by 3000, and readers were then sent that file. So was an animation whose only frame lies outside its canvas.

**2. A series well under the stated limit can't be merged.**
- Input: add series `a` and `b`, and 300,000 works like `{"id": "w1", "title": "Title 1", "series": "a"}`. The operator sends `{"into": "b"}` to `POST /series/a/merge`.
- Right answer: 200 with `{"moved": 300000}`. NOTES.md says that a merge has room for "over 300,000 ordinary works", and that a larger one gets 413.
- What it did: 422 `over_cpu` after 1 s, on an idle server, and it moved nothing. So did 250,000 works on both tries, while 200,000 merged. The reply says to "ask for less at once", but a merge can't be split. Few series are this large.

### For the owner to decide
README.md or NOTES.md names each of these, or the rule behind it. I tried each, and it could hurt a user.
- **Correcting an ISBN turns a real cover into a placeholder, for good.** Emma's ISBN was on `dune` by mistake, so Acme's upload by ISBN went there. The operator moved the ISBN, with no warning that the cover stayed behind. Acme sent the same upload again, as a resent feed would. The file was judged and counted against Acme, and both libraries got `no_cover` for Emma, even after the stray cover was withdrawn.
- **A work that was merged away still takes editions, with the same result.** Its record doesn't say that it was merged. Hull added an edition to it, Acme sent the book's usual cover for that, and the file was judged. Merging again didn't bring it back.
- **A second block lifts the first.** York blocked a file for one work, and later for another. The second got a plain 200, and the first work's readers had the picture again.
- **A photo's location is public.** A JPEG with a GPS position in its EXIF data was sent unchanged to a caller with no key. A librarian who photographs a book at home may not expect that.
- **A WebP whose download was cut short and started again is accepted, and beats the good copy.** Half a file followed by the whole of it got 201, and half of its pixels decode wrongly. The intact file, sent next, was `outranked` for `age`. Most such non-interlaced GIFs were accepted too, and no such PNG or JPEG was.
- **Callers with no key can stall every library's pages of labels,** if a very large work exists. While 50 of them asked for pages of a work with 20,000 covers, a page for an ordinary book took up to 13 s, and 24 s with 200 of them. That book's single covers and labels stayed fast.

### What I tried, and found right
All of it was through the built server.
- 864 WebP files with pixels from libwebp's encoder: lossy, lossless, transparent, with metadata, animated and cut short. Each had the right size, type and bytes, or got 415.
- The real quota of 2,000,000 files, on 500,000 works. The next file got 507, also after a kill, while a repeat and another member's upload went through. A restart took 10 s and 1.7 GB. One placeholder on all 500,000 works left one copy on disk. I didn't reach the 200 GiB quota.
- 6,000 spellings of ISBNs and 400 pages of labels, against a reader of my own and the other label routes.
- Every list at four page sizes, with ids that begin alike. Another list's cursor, or a broken one, gave only the list's own rows. Misspelled, repeated and null JSON fields, and the headers that another site's page needs.
- Upgrading 80,000 covers that the release at 545b715 wrote, with kills and SIGTERMs as it started. Every choice and `etag` was as before. With 128 MB, the first start ran out of memory part way, and the second finished.
- data/blobs removed, emptied or swapped for a copy as the server ran, and behind a link. With memory full, reads, withdrawals and revoking a key worked, though a new block got 507.
- 400 readers at once on the largest work, among pins and uploads. Most got 503 or 504, and none got 500.
