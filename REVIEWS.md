# Reviews

## 2027-01-09, of adefce2
Two bugs, both small. Neither loses data, serves a judged placeholder or lets one library affect another.

### Bugs, worst first
**1. A file with no pixels, or a broken header, is accepted and takes a real cover's place.**
- Input: edition `emma` has a PNG of 600 by 900. A supplier sends either of these, given in hex, to `POST /editions/emma/covers`. Both were made by hand.
  - A GIF whose canvas is 2000 by 3000, and whose only frame is 0 by 0: `474946383961 d007b80b 800000 000000ffffff 2c 00000000 00000000 00 02 024401 00 3b`
  - An 18-byte JPEG whose frame and scan headers stop before their components: `ffd8 ffc0 0007 08 0bb8 07d0 ffda 0002 01 ffd9`
- Right answer: 415, and readers keep the PNG. NOTES.md says that an upload which "has no pixels, or whose structure is damaged, gets 415". Both faults are in the headers, so neither needs the pixels decoded. Go's decoders refuse both files.
- What it did: 201, as 2000 by 3000. `GET /libraries/york/editions/emma/cover` then sent that file, and the explanation had the PNG `outranked` for `size`. A PNG of color type 99, and a palette PNG with no `PLTE` chunk, got 201 too.

**2. A picture that's damaged past its first 64 KiB gets 200 and half a body, and not 503.**
- Input: upload a 200 KB PNG, flip one bit at byte 100,000 of its copy in data/blobs, and ask for the cover.
- Right answer: 503. NOTES.md says, "If a chosen file has been lost from the disk or damaged, readers get 503", and the same damage at byte 50 does get that. README.md's section on caching mentions late damage in passing, but the rule has no such exception.
- What it did: 200 with the full `content-length`, then 65,536 bytes, and then it closed the connection (curl's error 18). `HEAD` got 200, so a check by status finds nothing wrong. A librarian's `/library/covers/…` does the same. No wrong byte was sent, the damage was logged, and sending the file again mended it.

### For the owner to decide
README.md or NOTES.md names each of these. I tried each, and it could hurt a user.
- **A merge can undo a block, with no warning.** York blocked a file with `works: ["emma"]`, and the operator merged `emma` into another work. York's readers then got the blocked picture. The merge's reply was only `{"moved": 1}`.
- **One mistaken upload hides a real cover from every library, for good.** Hull sent Acme's cover for an unrelated book, and withdrew it. York's readers got `no_cover` until York cleared it, and the placeholder counted against Acme and not Hull. Putting two books in one series after their artwork is uploaded doesn't bring it back either.
- **A librarian can't look at such a cover to see whether it's real.** Its path gets 404 `placeholder`, and clearing it showed it to readers at once. This is the open question in NOTES.md.
- **A placeholder is missed if its copies never exist together.** One that was withdrawn from one book, and then sent for an unrelated one, was served. So were files that had the same pixels but differed in other bytes.
- **The size in a header is believed.** A 65-byte PNG that says 2000 by 3000 and has empty pixel data, and a GIF with one pixel on such a canvas, were both accepted at that size, which outranks real covers. A JPEG that was cut in half and given an end marker was accepted too.
- **One library can fill a work.** After Hull took one to 5,000 editions, York got 409 for a real edition. Records can't be deleted, so the operator would have to move them away.

### What I tried, and found right
All of it was through the built server.
- 4,000 random uploads, withdrawals, policies, rulings, pins, corrections and merges, with kills among them. Covers, explanations' order and librarians' looks agreed with a model of my own.
- Four suppliers sending and withdrawing one file under 82,000 reads and looks. Five kills during uploads, which lost none of 2,331 acknowledged covers. 16 uploads of 10 MB at once.
- Strangers and wrong keys, odd paths, queries and JSON, another library's `from`, repeats under an idempotency key, ranges and conditional requests. Keys pasted into requests about members stayed out of the log.
- Pictures on disk that were lost, cut short, lengthened or swapped, and then restored. A journal cut short, a data folder behind a link, a second server on one folder, and both earlier releases' data.
- Go's 85 sample PNG, JPEG and GIF files, against its decoders, and turned JPEGs. I had no WebP from another encoder, so I only read that code.
- A work of 20,000 covers with the longest policy and 19,999 rulings of 200 works each. A choice took up to 0.19 s, which is near the 250 ms limit on a request's CPU time. A series of 120,000 works merged in 0.7 s, and a file on 100,000 of them was judged at once. Twelve callers asking for the slowest pages didn't hold up other requests.
- I didn't reach the real disk quota.
