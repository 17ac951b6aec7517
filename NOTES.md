# Notes

## Open questions about the spec
- **How many unrelated books make a placeholder?** Two. So one upload to the wrong book hides a real cover until librarians clear it. A higher number would instead show some placeholders.
- **Does a judgment ever lapse?** No, since the spec lets only a librarian clear one. It stands after the other copies are withdrawn, and after the books are put in one series. So group a series before uploading its artwork.
- **May a librarian look at a placeholder before clearing it?** No, since "never served" has no exception. They can see where it appears, clear it for one work, look, and take that back.
- **What is "source record"?** It's read as the track record of whoever uploaded the cover: the share of their covers that are placeholders. A library can put sources that it prefers ahead of that.
- **When is a match safe?** When both editions are of one work and have the same version, such as "abridged". They also need the same language and format, unless the library's policy waives those. A series alone is never enough.
- **Who keeps the shared catalog?** Libraries add records, and only the operator changes one, since a correction changes every library's results.

## Rules that must always hold
1. A file that was judged a placeholder is never served for a library, unless one of its librarians has cleared it.
2. A file that's on two unrelated books is judged a placeholder. One that has stayed within a work or a series isn't.
3. An eligible cover for the exact edition always beats a borrowed one.
4. A cover is borrowed only from a safe match, and is always labeled as borrowed.
5. One library's policy and overrides never change another library's results.
6. Nobody but its uploader or the operator takes a cover away, and an upload that was acknowledged survives a crash.
