# Notes

## Rules that must always hold
1. I never get anything that was sent while I was out of the room, or that has been deleted: no message, edit, quotation, reaction, file or file's name. A deletion counts even if the archive still holds the text, I was away for it, or it came after the day of `--until`.
2. Every message that was sent while I was in the room, on the days that I asked for, appears once and in order, however the servers move things meanwhile. If part of the history can't be fetched, or has an event that the command doesn't understand, I'm told so, and no option gets me a transcript.
3. My copy has no entry, edit or reaction that's dated after the day that I asked for.
4. A message's unread count includes only people who were in the room when it was sent, and each of them once.
5. If I'm no longer in the room, my copy is the same whatever the room is called today.
6. Nothing that someone types can pass for another person's message or take over my terminal, and no name that they give a file can put it outside my folder or replace another.
7. My folder is whole or has no transcript. After exit code 0, it has my own transcript and each file that's listed and hasn't expired, byte for byte, and the run has put nothing else there. A run that fails leaves nothing, apart from its empty folder if that was renamed, and one that's killed never leaves a `transcript.txt` without all its files. No run writes into or removes a folder that took the place of its own.
8. Exit code 3 means that a server was asked and the history or a file couldn't be had, and never that I typed a bad room name.

## Other rules
These are the ones that neither SPEC.md nor README.md gives.

### What a transcript shows
- The order of the log decides who was present, what comes first, and which edit or reaction is the latest. Times only label entries and apply `--since` and `--until`, where each event goes by its own time, even if the times are out of order.
- A join or a leave that's dated after `--until` still decides who was present for the events that follow it in the log. Someone who first joined after that day gets the heading alone, and isn't refused.
- The messages and read marks are those of the export's start.
- A deleted message keeps its heading and unread count, and loses its text, attachments, quotation and reactions.
- A quotation goes one level deep. Of an original that the member missed, it shows nothing, not even its author or whether it was deleted.
- A reaction that was changed or withdrawn during an absence stays as the member last saw it.
- The member counts as unread like anyone else. Someone who rejoins and reads on counts as having read all that came before their mark.
- Someone that the room doesn't list is "Unknown", and has read nothing.
- Control characters and direction marks are replaced with U+FFFD, apart from tabs and a message's line breaks. That includes ROOM, where it stands in for the title.
- Brackets are made square in an emoji, and in an attachment's kind and name, as they are in a person's name.

### Requests
- A request that fails or gets a 429, 500, 502, 503 or 504 is tried up to five times, for up to 30 seconds each, even if that answer's body is cut off, reset or stalled. It's given up sooner if the server asks for a wait of minutes, or if a room or a page with no stated length is cut off.
- A download's 30 seconds are for each silence, and not for the whole file. An answer that's shorter than its `size` is always retried, and a longer one stops the run at once. One with no stated length that ends with a reset is retried, even if all its bytes came.
- The recent server is asked for each file first, and a 410 from either server is final.

### Files
- In a file's name, a letter or a number is one of Unicode's categories L and N, so a combining mark becomes `_`.
- If someone else puts anything in the folder under the name of the transcript, or of a file that's still to be saved, it isn't replaced, and the run fails with exit code 4.

### Which failure is reported
- A room name is refused just when the HTTP client wouldn't send it, and before any setting is looked at. A server's refusal of any other name, such as a 414, gives exit code 3.
- A bad date is reported first, then `--bundle` with `--out`, then an `--until` that's before `--since`, then anything that exists at DIR, even a dangling link, and then a missing setting. The folder above DIR has to exist, or the exit code is 4.
- In a room with an event of an unknown type, someone who never joined gets exit code 3 and not 1, since that event may be their join.
- If two answers that are both kept give different events the same number, or the room's last event goes backward, the exit code is 3.
- A file that neither server has gives exit code 3, even if its message was deleted during the downloads. The next run doesn't ask for it.
- A run whose folder was removed or renamed gives exit code 4 in place of 1, but a failed fetch that comes before it notices still gives 3. It looks before each download. A link at DIR to the renamed folder doesn't count as the folder.
