# One Member's Chat History
A command that writes a group chat as one member is entitled to see it. It pages backward through a recent-message server and its archive, works out when the member was in the room, applies edits, deletions and reactions, and says how many people had yet to read each message. It lists their photos and files, and can put them in a folder with the transcript. API.md says what the two servers must provide.

## Running it
`stet build` writes the program to tmp/main. To try it against two stand-in servers:

    python3 demo/servers.py tmp/main hike --member 1
    python3 demo/servers.py tmp/main hike --member 1 --since 2027-01-08 --out tmp/copy.txt
    python3 demo/servers.py tmp/main hike --member 1 --bundle tmp/copy
    python3 demo/servers.py tmp/main hike --member 1 --until 2027-01-04

The whole transcript's last day begins like this:

    --- Friday 2027-01-08 ---
    18:00 * 김민지 (1) joined
    18:02 박서준 (2) · #11 · 0 unread
      ↳ reply to a message that isn't available to you
      | 고마워요!
    18:05 김민지 (1) · #12 · 0 unread
      ↳ reply to 박서준 (2) · #3 · 2027-01-04 09:02 · edited
      > 토요일 8시 북한산 어때요?
      >@ 3-1 · photo · 266 B · 북한산.png
      | 저도 갈게요
      + 👍 박서준 (2)

A line with `@` is an attachment, and one with `>@` is an attachment of the quoted message. `3-1` is the first one of message 3.

Only a member who is in the room as the export begins gets its title, since it may have been written at any time. Anyone else's copy begins:

    Room: hike (the title is left out, because you are no longer in it)

For real servers, set `RECENT_URL`, `RECENT_TOKEN`, `ARCHIVE_URL` and `ARCHIVE_TOKEN`, and run `tmp/main ROOM --member ID`. The URLs have to be https, unless they're on the same machine.

- `--since DATE` begins on that day in Korea. Older messages that replies quote are fetched separately, unless there are over 500, when the whole history is read.
- `--until DATE` gives the conversation as it stood at the end of that day in Korea, which may be the day of `--since`. Messages, joins and leaves that are dated later get no entry, and later edits and reactions don't count. An original is quoted whatever its own date. The heading ends with `Anything after DATE is left out.`
- `--out FILE` saves the transcript, whole or not at all, in a file that only you can read.
- `--bundle DIR` makes a new folder that only you can read, with `transcript.txt` and each file that it lists. A file is called `SEQ-N-NAME`, such as `3-1-북한산.png`. NAME is the last 50 code points of its name, with `_` for each that isn't `.`, `-`, a letter or a number. One that has expired is listed as `expired`, and has no file. Without `--bundle`, no file is requested.

| Exit code | Meaning |
|-|-|
| 0 | The transcript is complete, and so is any folder. Nothing is written on standard error, even after a retry (but see Limits). |
| 1 | There's no such room, or that person has never been in it. |
| 2 | An option or a setting is wrong. That includes a room name that can't be sent, such as `..`, `..;` or `%2e%2e`, an `--until` that's before `--since`, `--bundle` with `--out`, and anything that already exists at DIR. |
| 3 | Part of the history or a file couldn't be fetched or understood, or a file had the wrong length, so nothing was kept. |
| 4 | The transcript or a file couldn't be saved or printed. That includes a DIR that was removed or renamed during the run, and a file in it that went or changed length. |

The history is held in memory. Against the stand-ins, a room with two million events and 3,000 people takes 6 to 15 seconds, depending on the machine, and 700 MB. Files go straight to the disk, one at a time, so ten of 300 MB each take under 20 MB of memory. A page may be up to 16 MiB, and the room's own answer any size: one that lists a million people in 330 MiB takes 500 MB of memory.

## Limits
- API.md is the contract, and the servers' clocks and filters are trusted to keep it. If they don't, a transcript can lack messages or show text from an absence, and the exit code is still 0. The command has never been tried against a real service.
- People's names are today's, for a former member too.
- With `--until`, the names, the read marks and the title are still today's, and a message that has been deleted since that day is shown as deleted. So the later history is still fetched, and the option saves little time. A reply can also quote a message that's dated after that day.
- Someone who left without reading a message still counts as unread.
- An edit that was made during the member's absence stays hidden, even after they rejoin. They get the last wording that they were there for.
- Once the history has been fetched, the command looks at the room a second time, to find what was deleted meanwhile. If it then downloads any files, it looks once more after them. A deletion that's made after the last look is missed.
- A run that's killed, even by Ctrl-C, leaves an unfinished DIR with no `transcript.txt`. That may hold files that have since been deleted, so remove it and don't hand it over. A run that fails removes its folder, or says that the disk wouldn't let it.
- A run that's killed while `--out` is saving can leave part of the transcript in a hidden file beside FILE. Only you can read it, and the next save to FILE removes it.
- If DIR is removed or renamed during a run, that run fails, empties its renamed folder and leaves alone whatever is now at DIR. The folder's place and each file's length are checked just before `transcript.txt` is saved, and for the last time just after. A later change isn't noticed, and nor is one that keeps a file's length.
- What others add inside a run's folder stays if the run succeeds, so it's handed over too. It goes with the folder if the run fails, even if it's another bundle.
- A folder is made and removed by its name. So an empty one can be taken for the run's own if it's swapped in at the instant after the run makes its folder, or the instant before a failed run removes it. One with anything in it never is.
- Stet's runtime writes two warnings of its own on standard error, even in a run that succeeds: when a TLS handshake is rejected or broken off, and when `--out` saves to a disk that ignores modes, so that others can read the file.
- A download that breaks off starts again from its beginning. The servers give no checksum, so only a file's length is checked. That's enough even for an answer with no stated length, whose https server closes without `close_notify`.
- A file that the recent server keeps failing to deliver isn't asked of the archive.
- A server that fails often, such as for every third request, can end a long export before a request has had its five tries. A page, or the room's own answer, that takes over 30 seconds to arrive never succeeds.
- One odd value makes a room impossible to export, with exit code 3: a time on 9999-12-31 in UTC, a `reply_to` of 0, a null `name` or `last_read`, or an id of 2^63 or more. That's so even in a page's overlap, or after `--until`.
- If an option such as `--member` or `--until` is given twice, the last one wins with no warning.
- A deletion that's numbered before its message still deletes it, if it's fetched. One from before the member's first join, or from days before `--since`, may not be.
- An event of an unknown type from before the export began gives exit code 3, whatever the options, and even if it came before the member joined. That rests on the servers' `only=membership` filter, which has to match such events. One that comes later stops the run if it's fetched, even in a page's overlap.
- Only the id in round brackets tells equal names apart. Brackets in a name are shown as square ones, but lookalikes such as `⎛2⎞` aren't.
- Lines aren't wrapped, so a viewer that wraps them may make padded text seem to begin a line.
- The transcript's own words are in English.

## What's proved
These rules are proved of what goes into a transcript, measured against all that really happened in the room. They suppose that the servers keep to API.md. src/promises.stet has the main ones.
- Nothing from an absence appears: no message, edit, quotation or reaction, and no join or leave apart from the member's own joins.
- Only a member who was in the room as the export began gets today's title. Anyone else gets the name on the command line, and a note that the title is left out.
- No deleted text appears, even in a quotation, and nothing is shown as deleted unless it was. That includes deletions dated after `--until`, and those made during the export, until the history and any files have been fetched.
- Every message, join and leave that the member was there for appears once, in order, with its own time and person. With `--since` or `--until`, that's exactly those dated on the days that were asked for.
- With `--until`, no entry, edit or reaction appears that's dated after that day. A message that's dated later can still appear in a quotation.
- A message has the latest wording that the member was there for, up to any `--until`. It's marked as edited only when that wording came from an edit.
- A reply quotes the message that it names, with that one's author, time and latest wording. The quotation is withheld only if the member never saw the original.
- A message has each person's latest reaction that the member was there for, up to any `--until`, unless that was withdrawn. A deleted message has none. This rule is proved of the fetched events, and those are proved to include everything from that message until the export began.
- A message or a quotation lists just the attachments that it was sent with, in order, and none if it was deleted.
- No file is picked for download that was sent during an absence, or whose message had been deleted by the time the history was fetched.
- A message's unread count is the number of people, other than its author, who were in the room when it was sent and haven't read that far.

These are proved whatever the servers send:
- A pass through the log never takes an event twice, and with no filter it skips none. That's checked on every page, and a bad page stops the run.
- Fetching the history takes at most eight passes through the log, however much is quoted. One of them asks for `only=membership` from the export's start back to event 1, whatever the options.
- The transcript is made for the room, member and dates on the command line, from the names and read marks that the recent server gave. It's only written once the export has succeeded.
- The transcript has no ASCII control characters but tabs and line feeds. Every line of an entry after its first is indented, so typed text can't begin another entry.
- Without `--bundle`, no file is requested. With it, the files picked to keep are just those that the transcript lists. That each was among the downloads is checked on every call.
- A file's name begins with its SEQ-N and has no slash, and two files never get the same name.
- `transcript.txt` is only saved after the downloads, and a run that fails tries to remove its folder.
- A run opens one folder, and writes and removes a bundle's files only through that, never by DIR's name. All that it can remove by that name is an empty folder.
- The step that saves `transcript.txt` only succeeds if it has checked the folder's place and its files, both before the save and after.

### Where the proofs stop
- **The servers are trusted** to send only real events and files, to erase only deleted text, to leave nothing out of a filtered page, and to give the newest event as `last_seq`. src/whole_log.stet states what's assumed of their pages.
- **With `--since`, so are their clocks.** If an event is dated over two days before an earlier one, entries may be missing and a quotation may be withheld, and the rules on wordings and reactions aren't proved. Absences, deletions, unread counts and who gets the title don't depend on the clocks. `--until` doesn't need the times to be in order.
- **Only API.md's six types of event are covered.** That any other stops the run is only tested. If the servers' `only=membership` leaves one out, a new way to leave could let text from an absence through.
- **For a bundle, the proofs cover which files are picked, and not what ends up on the disk.** That the folder a run opens is the one that it made, and that the checks notice a change, are only tested.
- The rules leave out an edit or a deletion that's numbered before its message.
- The requests, the reading of their answers and the transcript's layout are only tested. So is that an export succeeds at all.

## What's only tested
- That each request asks for the right page, or the right file of the right room, and reading the answers from JSON.
- The transcript's layout: that the heading and each entry are written out with the right words, names and Korean times.
- That the days of `--since` and `--until` begin and end at midnight in Korea. `--until` is proved to end just where the transcript's own dates change.
- That control characters and direction marks outside ASCII are replaced.
- That no file is requested which the member may see but the transcript leaves out, as with `--since` or `--until`, and that none is downloaded twice.
- That a run leaves alone a folder that was already there, or that took the place of its own, and fails if its folder or a file is taken away. Those changes are tried before each file operation of a small bundle.
- What ends up in a folder: that each file has the server's bytes and the right length, that only a 410 makes it `expired`, that a deleted message's files are removed, that only you can read it, and which characters a name keeps.
- That a failed run leaves nothing, and that a kill or a power cut never leaves a transcript without its files. Those are simulated at the file operations and requests of a small bundle.
- That no name or emoji can put a number in round brackets, as an id is.
- That a room name is refused, with no request, exactly if it can't be sent.
- That answers are read in each of HTTP's framings, over http and https, and that a request is retried after an error whose body breaks off.
- That a run that succeeds is silent, and one that fails says why.
- That an export succeeds when the servers work, retries, `--out`, which dates are refused, and the exit codes.

The whole command is compared with a plain model on random rooms, with and without `--since` and `--until`. In those, events happen and move to the archive during the export, clocks step back, people are missing from the room's list, and pages overlap. For a bundle, files are on either server or have expired, and messages are deleted during the downloads. It's also run against servers that fail, on rooms with an event of an unknown type, and on the same room under two titles, which have to give a former member the same copy.
