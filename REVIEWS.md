# Reviews

## 2027-01-09, at 2433701
I ran the built program against stand-in servers of my own, over real sockets.
- 4,000 random rooms matched a separately written model byte for byte, with and without `--since`, `--until` and `--bundle`. They had clocks a day out, erased text, a moving archive and deletions during the run.
- Odd input: control characters, half an emoji, nulls, unknown fields, the last nanosecond of a day, the years 0 and 9999, and hostile room and file names.
- Servers that reset, stall, cut an answer off, limit the rate, or send a file of the wrong length.
- `--out` and `--bundle` through links, onto existing files, past a file size limit, interrupted, two at once, and with the folder replaced during a run.
- Size: pages of exactly 16 MiB, two million events, 50,000 people, 600,000 reactions and 20,000 files. None took over 9 seconds.

### Bug 1: if DIR is replaced during a run, that run overwrites or removes another member's bundle
**Input.** The room has four events: 1 joins, 1 sends "secret" with `secret.jpg`, 2 joins, and 1 sends "hello" with `hello.jpg`. Start run A, `hike --member 1 --bundle copy`, and have the server hold back an answer. Meanwhile remove or rename `copy`, and run B, `hike --member 2 --bundle copy`, which exits with 0. Then let A go on. Staff could do this by mistake: a slow run's folder looks just like a killed run's, which README.md tells them to remove.

**Right answer.** A fails, since its folder is gone, and B's bundle is left as it was. NOTES.md's rules 1, 9 and 10 say that member 2's folder has nothing from their absence, and that a folder has each file that its transcript lists. README.md said that a run never removes a folder unless it made it.

**What happened.**

| What's done to A's folder | A's exit code | B's finished `copy` |
|-|-|-|
| Removed while A is paging | 0 | It now has member 1's transcript, with "secret", and `2-1-secret.jpg`. Both runs report success, so it could be handed to member 2. |
| Renamed while A is downloading | 0 | It now has member 1's transcript, which lists 2-1, and no such file. |
| Removed while A is downloading | 4 | A deletes it. |

With no second run, removing a file that A has already downloaded also gives exit code 0, and a transcript that lists a missing file.

### Bug 2: a download isn't retried after a 429 or 503 whose body breaks off
**Input.** `--bundle`, on a room with one attachment. The archive answers the first request for it with a 503, `Content-Length: 30` and just `busy`, and closes the connection. It would answer the next with the file.

**Right answer.** Exit code 0, after a retry. NOTES.md says that a request that fails or gets a 429 or 503 is tried up to five times, and that a download is retried in the same way. Its only exception for a cut-off answer is one with no stated length.

**What happened.** Exit code 3 after that one request, and the whole bundle was discarded: `the archive: file 3-1: responded with 503, but the connection was closed or broken before the body's end`. A 429 does the same, and so does a body that stalls, is reset or is cut off between chunks. Those same answers are retried for a page, and for a download if the status is 500, 502 or 504.

### Gaps for the owner to decide
I saw each of these. All but the first and the last are already in README.md or NOTES.md.
1. **With `--since`, an earlier event of an unknown type doesn't stop the run.** Member 1 is removed by a `kick` on January 1, and more messages follow. A full export gives exit code 3. `--since 2027-01-09` gives 0, the title, and a message from after the kick. The servers kept to API.md, whose `only=membership` matches just `join` and `leave`. Should it have to match any new type too?
2. **`--until` loses a message that was deleted after that day,** so an author can take evidence out of a dispute. This is NOTES.md's open question.
3. **`--until` can show text that's dated after the day,** when a reply quotes a later-dated original. The ticket allows that.
4. **With `--since`, one page of badly wrong times hides earlier messages.** Eight events dated 1970 lost a message from the day that was asked for, with exit code 0.
5. **A former member sees today's names,** which are text that may have been written during their absence, as a title may.
6. **Text that its author edited away during an absence is still shown,** even after the member rejoins. A door code that was removed by an edit stays in their copy.
7. **Ctrl-C leaves the downloaded files in DIR,** and removing such folders by hand is what leads to bug 1.
8. **One event dated 9999-12-31 in UTC makes the room impossible to export,** with exit code 3, even if `--until` would leave it out.

## 2027-01-09, second review, at 6569402
I ran the built program over real sockets, looking where the review above didn't. The code is the same, so its bugs and gaps still stand, and the numbers here go on from its own.
- https, with trusted, untrusted and wrongly named certificates. Gzip, chunks, answers with no stated length, redirects, odd statuses and `Retry-After`.
- Servers that fail or limit the rate all through a long export, send slowly, or both lack an event for 14 or 16 seconds.
- Odd URLs, tokens, options and paths, room names of up to 100,000 characters, 64-bit ids, times with offsets, odd unknown fields, and every code point in a message.
- Closed or full standard output, `--out` onto a pipe or a hard link, umasks, few file descriptors, signals during the last save, and one bundle inside another.
- Size: a long list of people, a 4.4 GB file, 3,000 files on one message, 100,000 reactions to one message, a 5 GB transcript, and a million messages among 50,000 people. None took over 17 seconds.

I found two bugs. Both refuse an export that should work. I saw no wrong transcript.

### Bug 3: a room whose list of people is over 16 MiB can't be exported
**Input.** `hike --member 1`. Person 1 joins, 299,999 others each join and leave, and 1 sends "hello". `GET /rooms/hike` lists them all, each like `{"id": 7, "name": "김민지", "last_read": 12}`, in 17.2 MB. 50,000 people are enough if each also has an unknown field of 300 bytes, such as a picture's address.

**Right answer.** The transcript, and exit code 0. API.md limits only pages to 16 MiB. It has the server list every former member in this one answer, which has no paging, so a long-lived open room only grows. README.md and NOTES.md give no such limit.

**What happened.** Exit code 3 at the first request, with or without `--since`: `the recent server: the response was too large, because its body is over the call's max_body`. So nobody in that room can get a copy. An answer of 16,777,216 bytes works and one more byte fails. With 290,000 people, the export takes 2 seconds.

### Bug 4: over https, a whole file is refused if its answer has no stated length and ends with a plain close
**Input.** `--bundle`, on a room with one attachment of size 3. The server is https. It answers the request for the file with a 200, `Connection: close`, no `Content-Length` and the bytes `abc`. It then closes without TLS's `close_notify`, as Python's `http.server` does.

**Right answer.** Exit code 0, with the file in the folder. API.md asks for no `Content-Length`, and all `size` bytes came. README.md says that only a file's length is checked, and NOTES.md counts a download as cut off when it's shorter than its `size`. This is the lesser bug, since few servers close in that way.

**What happened.** The file was downloaded whole five times, and then the bundle was discarded with exit code 3: `file 3-1: responded with 200, but its body only ended because the connection closed, … (to accept that, set Request.allow_close_delimited)`. Staff can't set that. The same answer is accepted over http, or with `close_notify`, and so is a page that ends in the same way over https.

### More gaps for the owner to decide
I saw each of these.

9. **Ctrl-C or a kill while `--out` is saving leaves part of the transcript in a hidden file** beside FILE, such as `.copy.txt.4e2e3afa9a6fea32.saving~`. Only its owner can read it, and the next save to the same FILE removes it. README.md mentions leftovers only for `--bundle`.
10. **A run that fails also removes a finished bundle that was made inside its folder meanwhile,** as with `--bundle copy` and `--bundle copy/two`. This is close to bug 1.
11. **A file that the recent server can't deliver isn't asked of the archive.** Five 500s or five short answers give exit code 3, though the archive has the file.
12. **One request can end a long export sooner than five tries.** A 503 for every third request gave exit code 3 after 27 seconds, though each retry had succeeded. NOTES.md allows that for a server that "keeps failing". Every fifth request was fine. A page that takes 36 seconds to arrive never succeeds either.
13. **One odd value makes a room impossible to export,** as in gap 8: `"reply_to": 0`, a null `name` or `last_read`, or an id of 2^63 or more. A bad `reply_to` or date stops the run even in a page's overlap, which API.md says is ignored.
14. **If `--member` or `--until` is given twice, the last one wins with no warning.** `--member 1 --member 2` gives member 2's copy, though its heading does say so.
15. **Lookalikes of round brackets get through in a name,** as in `x ⎛2⎞` and `x ᑕ2ᑐ`. The real id still follows.
