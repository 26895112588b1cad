# One Member's Chat History
A command that writes a group chat as one member is entitled to see it. It pages backward through a recent-message server and its archive, works out when the member was in the room, applies edits, deletions and reactions, and says how many people had yet to read each message. API.md says what the two servers must provide.

## Running it
`stet build` writes the program to tmp/main. To try it against two stand-in servers:

    python3 demo/servers.py tmp/main hike --member 1
    python3 demo/servers.py tmp/main hike --member 1 --since 2027-01-08 --out tmp/copy.txt

The transcript's last day begins like this:

    --- Friday 2027-01-08 ---
    18:00 * 김민지 (1) joined
    18:02 박서준 (2) · #11 · 0 unread
      ↳ reply to a message that isn't available to you
      | 고마워요!
    18:05 김민지 (1) · #12 · 0 unread
      ↳ reply to 박서준 (2) · #3 · 2027-01-04 09:02 · edited
      > 토요일 8시 북한산 어때요?
      | 저도 갈게요
      + 👍 박서준 (2)

Only a member who is in the room as the export begins gets its title, since it may have been written at any time. Anyone else's copy begins:

    Room: hike (the title is left out, because you are no longer in it)

For real servers, set `RECENT_URL`, `RECENT_TOKEN`, `ARCHIVE_URL` and `ARCHIVE_TOKEN`, and run `tmp/main ROOM --member ID`. The URLs have to be https, unless they're on the same machine.

- `--since DATE` begins on that day in Korea. Older messages that replies quote are fetched separately, unless there are over 500, when the whole history is read.
- `--out FILE` saves the transcript, whole or not at all, in a file that only you can read.

| Exit code | Meaning |
|-|-|
| 0 | The transcript is complete. |
| 1 | There's no such room, or that person has never been in it. |
| 2 | An option or a setting is wrong. That includes a room name that can't be sent, such as `..`, `..;` or `%2e%2e`. |
| 3 | Part of the history couldn't be fetched, so nothing was written. |
| 4 | The transcript couldn't be saved or printed. |

The history is held in memory. Against the stand-ins, a room with two million events and 3,000 people takes 6 to 15 seconds, depending on the machine, and 600 MB.

## Limits
- API.md is the contract, and the servers' clocks and filters are trusted to keep it. If they don't, a transcript can lack messages or show text from an absence, and the exit code is still 0. The command has never been tried against a real service.
- People's names are today's, for a former member too.
- Someone who left without reading a message still counts as unread.
- An edit that was made during the member's absence stays hidden, even after they rejoin. They get the last wording that they were there for.
- Once the history has been fetched, the command looks at the room a second time, to find what was deleted meanwhile. A deletion that's made after that is missed.
- A deletion that's numbered before its message still deletes it, if it's fetched. One from before the member's first join, or from days before `--since`, may not be.
- An event of an unknown type stops the run with exit code 3, even in a page's overlap.
- Only the id in round brackets tells equal names apart. Brackets in a name are shown as square ones.
- Lines aren't wrapped, so a viewer that wraps them may make padded text seem to begin a line.
- The transcript's own words are in English.

## What's proved
These hold of the room's real log, and not just of what was fetched, if the servers are true to it. src/promises.stet states them, and `export` in src/main.stet claims them of the title and entries that it hands over to be laid out.
- Nothing from an absence appears: no message, edit, quotation or reaction, and no join or leave apart from the member's own joins.
- A member who was in the room as the export began gets today's title. Anyone else gets the name on the command line in its place, and the note that the title is left out.
- No deleted text appears, even in a quotation. That includes deletions made during the export, up to when the room is asked for its last event again, after its history has been fetched.
- A message or a quotation is only shown as deleted if it really was.
- Every message, join and leave that the member was there for appears once, in order, with its own time and person. With `--since`, that's exactly those dated from then on.
- A message that's shown with text has the latest wording that the member was there for. If it's a reply, it quotes the message that it names, with that one's author, time and latest wording, and that's withheld only if the member never saw it.
- A message's unread count is the number of people, other than its author, who were in the room when it was sent and whose read mark is before it.

Of the events that were gathered (src/gather.stet and src/history.stet):
- They include every event from the member's first join until the export began. With `--since`, they may start later, at the first event that's dated from then on.
- A message is shown as deleted exactly if one of them deletes it or has its text erased.
- Any other message has each person's latest reaction that the member was there for, unless that was withdrawn, and no others.

Whatever the servers send:
- Paging never returns an event twice, and with no filter it skips none in the range that it covers. This holds because every page is checked as it arrives, and a bad one stops the run.
- Gathering the events takes at most eight passes through the log, however much is quoted.
- The transcript is made for the room, member and date on the command line, from the names and read marks that the recent server gave. It's only written once the export has succeeded.
- It has no ASCII control characters but tabs and line feeds. Every line of an entry after its first is indented, so typed text can't begin another entry.

### Where the proofs stop
- **The servers are trusted** to send only real events, to erase only deleted text, to leave nothing out of a filtered page, and to give the newest event as `last_seq` (src/whole_log.stet). The program only checks that `last_seq` doesn't go backward.
- **With `--since`, so are their clocks.** If an event is dated over two days before an earlier one, entries may be missing and a quotation may be withheld. Absences, deletions, unread counts and who gets the title don't depend on the clocks.
- The claims about the real log leave out an edit or a deletion that comes before its message.
- The proofs begin at a page that has been read from JSON, and end at the title and entries, apart from the rules on control characters and line breaks. They don't say that an export succeeds.

## What's only tested
- The URLs that ask for each page, and reading the answers from JSON.
- The transcript's layout: that the heading and each entry are written out with the right words, names and Korean times, and that `--since` begins at midnight in Korea.
- That control characters and direction marks outside ASCII are replaced.
- That no name or emoji can put a number in round brackets, as an id is.
- That a room name is refused, with no request, exactly if it can't be sent.
- That an export succeeds when the servers work, retries, `--out`, and the exit codes.

The whole command is compared with a plain model on random rooms. In those, events happen and move to the archive during the export, clocks step back, people are missing from the room's list, and pages overlap. It's also run against servers that fail, and on the same room under two titles, which have to give a former member the same copy.
