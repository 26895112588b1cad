# One Member's Chat History
A command that writes a group chat as one member is entitled to see it. It pages backward through a recent-message server and its archive, works out when the member was in the room, applies edits, deletions and reactions, and says how many people had yet to read each message. API.md says what the two servers must provide.

## Running it
`stet build` writes the program to tmp/main. To try it against two stand-in servers:

    python3 demo/servers.py tmp/main hike --member 1
    python3 demo/servers.py tmp/main hike --member 1 --since 2027-01-08 --out tmp/copy.txt

The transcript's last day begins like this:

    --- Friday 2027-01-08 ---
    18:00 * 김민지 (1) joined
    18:02 박서준 (2) · #11 · 0 unread
      ↳ reply to a message that isn't available to you
      | 고마워요!
    18:05 김민지 (1) · #12 · 0 unread
      ↳ reply to 박서준 (2) · #3 · 2027-01-04 09:02 · edited
      > 토요일 8시 북한산 어때요?
      | 저도 갈게요
      + 👍 박서준 (2)

For real servers, set `RECENT_URL`, `RECENT_TOKEN`, `ARCHIVE_URL` and `ARCHIVE_TOKEN`, and run `tmp/main ROOM --member ID`. The URLs have to be https, unless they're on the same machine.

- `--since DATE` begins on that day in Korea. Older messages that replies quote are fetched separately.
- `--out FILE` saves the transcript, whole or not at all, in a file that only you can read.

| Exit code | Meaning |
|-|-|
| 0 | The transcript is complete. |
| 1 | There's no such room, or that person has never been in it. |
| 2 | An option or a setting is wrong. |
| 3 | Part of the history couldn't be fetched, so nothing was written. |
| 4 | The transcript couldn't be saved or printed. |

The history is held in memory. Against the stand-ins, a room with two million events and 3,000 people takes about 6 seconds and 600 MB.

## What's proved
Of the history that's rebuilt from the events that were fetched (src/history.stet):
- Every message and every quotation is of a message sent while the member was in the room, and its text was written while they were in the room.
- A message is shown as deleted, with no text, exactly if a fetched event deletes or erases it. The same goes for a quotation.
- Every message sent while the member was in the room appears once, in order, with its author.
- Its unread count is the number of people, other than the author, who were in the room when it was sent and whose read mark is before it.

Of fetching (src/servers.stet and src/main.stet):
- Paging never returns an event twice, and with no filter it skips none in the range that it covers. This holds because every page is checked as it arrives, and a bad one stops the run.
- The transcript is only written once the export has succeeded.

## What's only tested
- That the right parts of the log are fetched, including quoted originals and deletions made during the export, and where `--since` cuts it.
- That the latest edit wins, that a reply quotes the right original when it may, reactions, and the lines for joins and leaves.
- The transcript's layout, and that typed text can't forge an entry or steer a terminal.
- Retries, and the exit codes.

The whole command is compared with a plain model on random rooms, while events move to the archive, and is run against servers that fail. A filtered page can't be checked for holes, so there the servers are trusted to leave nothing out.
