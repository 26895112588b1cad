# Reviews

## 2027-01-09, at 2433701
I ran the built program against stand-in servers of my own, over real sockets.
- 4,000 random rooms matched a separately written model byte for byte, with and without `--since`, `--until` and `--bundle`. They had clocks a day out, erased text, a moving archive and deletions during the run.
- Odd input: control characters, half an emoji, nulls, unknown fields, the last nanosecond of a day, the years 0 and 9999, and hostile room and file names.
- Servers that reset, stall, cut an answer off, limit the rate, or send a file of the wrong length.
- `--out` and `--bundle` through links, onto existing files, past a file size limit, interrupted, two at once, and with the folder replaced during a run.
- Size: pages of exactly 16 MiB, two million events, 50,000 people, 600,000 reactions and 20,000 files. None took over 9 seconds.

### Bug 1: if DIR is replaced during a run, that run overwrites or removes another member's bundle
**Input.** The room has four events: 1 joins, 1 sends "secret" with `secret.jpg`, 2 joins, and 1 sends "hello" with `hello.jpg`. Start run A, `hike --member 1 --bundle copy`, and have the server hold back an answer. Meanwhile remove or rename `copy`, and run B, `hike --member 2 --bundle copy`, which exits with 0. Then let A go on. Staff could do this by mistake: a slow run's folder looks just like a killed run's, which README.md tells them to remove.

**Right answer.** A fails, since its folder is gone, and B's bundle is left as it was. NOTES.md's rules 1, 9 and 10 say that member 2's folder has nothing from their absence, and that a folder has each file that its transcript lists. README.md said that a run never removes a folder unless it made it.

**What happened.**

| What's done to A's folder | A's exit code | B's finished `copy` |
|-|-|-|
| Removed while A is paging | 0 | It now has member 1's transcript, with "secret", and `2-1-secret.jpg`. Both runs report success, so it could be handed to member 2. |
| Renamed while A is downloading | 0 | It now has member 1's transcript, which lists 2-1, and no such file. |
| Removed while A is downloading | 4 | A deletes it. |

With no second run, removing a file that A has already downloaded also gives exit code 0, and a transcript that lists a missing file.

### Bug 2: a download isn't retried after a 429 or 503 whose body breaks off
**Input.** `--bundle`, on a room with one attachment. The archive answers the first request for it with a 503, `Content-Length: 30` and just `busy`, and closes the connection. It would answer the next with the file.

**Right answer.** Exit code 0, after a retry. NOTES.md says that a request that fails or gets a 429 or 503 is tried up to five times, and that a download is retried in the same way. Its only exception for a cut-off answer is one with no stated length.

**What happened.** Exit code 3 after that one request, and the whole bundle was discarded: `the archive: file 3-1: responded with 503, but the connection was closed or broken before the body's end`. A 429 does the same, and so does a body that stalls, is reset or is cut off between chunks. Those same answers are retried for a page, and for a download if the status is 500, 502 or 504.

### Gaps for the owner to decide
I saw each of these. All but the first and the last are already in README.md or NOTES.md.
1. **With `--since`, an earlier event of an unknown type doesn't stop the run.** Member 1 is removed by a `kick` on January 1, and more messages follow. A full export gives exit code 3. `--since 2027-01-09` gives 0, the title, and a message from after the kick. The servers kept to API.md, whose `only=membership` matches just `join` and `leave`. Should it have to match any new type too?
2. **`--until` loses a message that was deleted after that day,** so an author can take evidence out of a dispute. This is NOTES.md's open question.
3. **`--until` can show text that's dated after the day,** when a reply quotes a later-dated original. The ticket allows that.
4. **With `--since`, one page of badly wrong times hides earlier messages.** Eight events dated 1970 lost a message from the day that was asked for, with exit code 0.
5. **A former member sees today's names,** which are text that may have been written during their absence, as a title may.
6. **Text that its author edited away during an absence is still shown,** even after the member rejoins. A door code that was removed by an edit stays in their copy.
7. **Ctrl-C leaves the downloaded files in DIR,** and removing such folders by hand is what leads to bug 1.
8. **One event dated 9999-12-31 in UTC makes the room impossible to export,** with exit code 3, even if `--until` would leave it out.
