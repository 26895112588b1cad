# One Member's Chat History
When a member of a group chat asks for a copy of their conversation, the service's staff run this command to make it. The copy has only what that member is entitled to see, so it leaves out what was sent while they were away and what has been deleted. It applies edits and reactions, says how many people had yet to read each message, and can come in a folder with the photos and files.

The history comes from two servers, a recent one and its archive. API.md says what they must provide, and NOTES.md has the finer rules.

## Try it
From this folder, build the program and run it against two stand-in servers that hold a small room:

    stet build
    python3 demo/servers.py tmp/main hike --member 1 --since 2027-01-08

The second command prints this:

    Room: 주말 등산
    Copy for 김민지 (1). Times are in Korean time (UTC+9).
    Anything before 2027-01-08 is left out.

    --- Friday 2027-01-08 ---
    18:00 * 김민지 (1) joined
    18:02 박서준 (2) · #11 · 0 unread
      ↳ reply to a message that isn't available to you
      | 고마워요!
    18:05 김민지 (1) · #12 · 0 unread
      ↳ reply to 박서준 (2) · #3 · 2027-01-04 09:02 · edited
      > 토요일 8시 북한산 어때요?
      >@ 3-1 · photo · 266 B · 북한산.png
      | 저도 갈게요
      + 👍 박서준 (2)
    21:40 김민지 (1) · #14 · 2 unread
      | 내일 봐요

A line with `|` is a message's text, `>` is quoted text, `+` is a reaction and `@` is an attachment. `3-1` is the first attachment of message 3.

## Make a real copy
Set `RECENT_URL`, `RECENT_TOKEN`, `ARCHIVE_URL` and `ARCHIVE_TOKEN`, and run `tmp/main ROOM --member ID`. The URLs have to be https, unless they're on the same machine.

- `--since DATE` begins on that day in Korea. Older messages that replies quote are fetched separately, unless there are over 500, when the whole history is read.
- `--until DATE` gives the conversation as it stood at the end of that day in Korea, which may be the day of `--since`. Later edits and reactions don't count, and the heading ends with `Anything after DATE is left out.`
- `--out FILE` saves the transcript, whole or not at all, in a file that only you can read.
- `--bundle DIR` makes a new folder that only you can read, with `transcript.txt` and each file that it lists. A file is called `SEQ-N-NAME`, such as `3-1-북한산.png`. NAME is the last 50 code points of its name, with `_` for each that isn't `.`, `-`, a letter or a number. One that has expired is listed as `expired`, and has no file.

Only a member who is in the room as the export begins gets its title, whatever the dates, since it may have been written at any time. Anyone else's copy begins with `Room: hike (the title is left out, because you are no longer in it)`.

| Exit code | Meaning |
|-|-|
| 0 | The transcript is complete, and so is any folder. The command writes nothing on standard error, even after a retry. |
| 1 | There's no such room, or that person has never been in it. |
| 2 | An option or a setting is wrong. That includes a room name that can't be sent, such as `..`, an `--until` that's before `--since`, `--bundle` with `--out`, and anything that already exists at DIR. |
| 3 | Part of the history or a file couldn't be fetched or understood, or a file had the wrong length, so nothing was kept. |
| 4 | The transcript or a file couldn't be saved or printed. That includes a DIR that was removed or renamed during the run, and a file in it that went or changed length. |

The history is held in memory. Against the stand-ins, two million events and 3,000 people take 5 to 15 seconds and 700 MB, and a room that lists a million people in 330 MiB takes 500 MB. Files go straight to the disk, one at a time.

## Limits
### Know these before you hand over a copy
- Never hand over a folder that has no `transcript.txt`. A run that's killed, even by Ctrl-C, leaves one that may hold files that have since been deleted, so remove it. A run that fails removes its folder, or says that the disk wouldn't let it.
- What others add inside a run's folder stays if the run succeeds, so it's handed over too. It goes with the folder if the run fails, even if it's another bundle.
- If an option such as `--member` is given twice, the last one wins with no warning.
- The command looks for new deletions once it has fetched the history, and again after any downloads. It misses one that's made after that last look.
- An edit that was made during the member's absence stays hidden, even after they rejoin. They get the last wording that they were there for.
- People's names are today's, for a former member too. With `--until`, so are the read marks and the title, and a message that has been deleted since that day is shown as deleted. The later history is therefore still fetched, and the option saves little time.
- With `--until`, a reply can quote a message that's dated after that day, with its files.
- Someone who left without reading a message still counts as unread.
- Only the id in round brackets tells equal names apart. Brackets in a name are shown as square ones, but lookalikes such as `⎛2⎞` aren't.
- The transcript's own words are in English. Its lines aren't wrapped, so a viewer that wraps them may make padded text seem to begin a line.

### The servers are trusted
- The command has never been tried against a real service. It trusts the servers to keep to API.md: to send only real events and files, to erase only deleted text, to leave nothing out of a filtered page, and to give the newest event as `last_seq`. If they don't, a transcript can lack messages or show text from an absence, and the exit code is still 0.
- `--since` trusts their clocks to within a day, and stops paging at a page whose events are all dated over two days before that date. If an event is dated over two days before an earlier one, entries may be missing and a quotation may be withheld.
- An event of an unknown type gives exit code 3, since it may be a new way to leave. For one from before the export began, that holds whatever the options and even if the member hadn't yet joined, but it rests on the servers' `only=membership` filter. A later one stops the run if it's fetched, even in a page's overlap.
- A deletion that's numbered before its message still deletes it, if it's fetched. One from before the member's first join, or from days before `--since`, may not be.
- The servers give no checksum, so only a file's length is checked. That's enough even if an https server states no length and closes without `close_notify`.

### Some exports fail or start over
- One odd value makes a room impossible to export, with exit code 3: a time on 9999-12-31 in UTC, a `reply_to` of 0, a null `name` or `last_read`, or an id of 2^63 or more. That's so even in a page's overlap, or after `--until`.
- A page may be up to 16 MiB, and the room's own answer any size, but either fails if it takes over 30 seconds to arrive.
- A server that fails often, such as for every third request, can end a long export before a request has had its five tries.
- A download that breaks off starts again from its beginning. A file that the recent server keeps failing to deliver isn't asked of the archive.

### These are rare
- Stet's runtime writes two warnings of its own on standard error, even in a run that succeeds. One is for a TLS handshake that's rejected or broken off. The other is for an `--out` on a disk that ignores modes, where others can read the file.
- A run that's killed while `--out` is saving can leave part of the transcript in a hidden file beside FILE. Only you can read it, and the next save to FILE removes it.
- If DIR is removed or renamed during a run, that run fails, empties its renamed folder and leaves alone whatever is now at DIR. The folder's place and each file's length are checked just before `transcript.txt` is saved, and for the last time just after. A later change isn't noticed, and nor is one that keeps a file's length.
- A folder is made and removed by its name. So an empty one can be taken for the run's own if it's swapped in at the instant after the run makes its folder, or the instant before a failed run removes it. One with anything in it never is.

## What's proved
`stet prove` proves these rules about what goes into a transcript, measured against all that really happened in the room (src/promises.stet). They suppose that the servers deserve the trust described above (src/whole_log.stet). They cover API.md's six types of event, and leave out an edit or a deletion that's numbered before its message.

- Nothing from an absence appears: no message, edit, quotation or reaction, and no join or leave apart from the member's own joins.
- No deleted text appears, even in a quotation, and nothing is shown as deleted unless it was. That includes deletions after `--until`, and those up to the last look.
- Every message, join and leave that the member was there for appears once, in order, with its own time and person. With `--since` or `--until`, that's exactly those dated on the days that were asked for.
- A message has the latest wording that the member was there for, up to any `--until`. It's marked as edited only when that wording came from an edit.
- A reply quotes the message that it names, with that one's author, time and latest wording. The quotation is withheld only if the member never saw the original.
- A message that isn't deleted has each person's latest reaction that the member was there for, up to any `--until`, unless that was withdrawn. This is proved of the fetched events, which are proved to include everything from that message until the export began.
- A message's unread count is the number of people, other than its author, who were in the room when it was sent and haven't read that far.
- Only a member who was in the room as the export began gets its title.
- A message or a quotation lists just the attachments that it was sent with, in order, and none if it was deleted. No file is picked for download that was sent during an absence, or that had been deleted by the time the history was fetched.

With `--since`, the proofs that nothing is missing, and those on the latest wordings, quotations and reactions, also suppose that the clocks are right to within a day. The others don't depend on the clocks.

These rules are proved whatever the servers send:
- The transcript is made for the room, member and dates on the command line, from the names and read marks that the recent server gave. It's only written once the export has succeeded.
- It has no ASCII control characters but tabs and line feeds. Every line of an entry after its first is indented, so typed text can't begin another entry.
- A pass through the log never takes an event twice, and with no filter it skips none. That's checked on every page, and a bad page stops the run.
- Fetching the history takes at most eight passes. One of them asks for `only=membership` back to event 1, whatever the options.
- Without `--bundle`, no file is requested. With it, the files picked to keep are just those that the transcript lists. That each was among the downloads is checked on every call.
- A file's name begins with its SEQ-N and has no slash, and two files never get the same name.
- A run opens one folder, and writes and removes a bundle's files only through that. All that it can remove by DIR's name is an empty folder, and a run that fails tries to remove its own.
- `transcript.txt` is only saved after the downloads. That step only succeeds if it has checked the folder's place and its files, both before the save and after.

## What's only tested
Everything else is only tested, by `stet test --scripts`. The tests compare the whole command with a plain model on random rooms, while events happen and move to the archive. They also run it against servers that fail, and simulate kills, power cuts and changes to the folder at each file operation of a small bundle. They cover these things, which no proof does:

- An export succeeds when the servers work, with the right retries, refusals, exit codes and messages, and `--out` saves it.
- Each request asks for the right page or file, and each answer is read correctly, over http and https. An event of an unknown type stops the run.
- The transcript is laid out with the right words, names and Korean times, and a former member's copy is the same under any title.
- The days of `--since` and `--until` begin and end at midnight in Korea. All that's proved is that `--until` ends just where the transcript's own dates change.
- Control characters and direction marks outside ASCII are replaced, and no name or emoji can put a number in round brackets.
- No file is requested that the dates leave out, and none is downloaded twice.
- The right things end up on the disk, since the proofs only cover which files are picked. Each file has the server's bytes and the right name, only a 410 makes it `expired`, a deleted message's files are removed, and only you can read the folder.
- The folder that a run opens is the one that it made. The run leaves any other alone, and notices if its own or a file is taken away.
- A failed run leaves nothing, and a kill or a power cut never leaves a transcript without its files.
