# Notes

## Open questions
- **May a run that succeeds still show a warning from Stet's runtime?** It does if a TLS handshake was rejected or broken off and the retry worked, or if `--out`'s disk can't keep the file private. The runtime has no switch for those. The only way to lose them is to close the real standard error, which would also lose the reason for a panic or for running out of memory.

## Rules that must always hold
1. I never see text that was sent while I was out of the room, whether as a message, an edit, a quotation or a reaction.
2. What someone deleted stays deleted, in quotations too, even if the archive still holds it, I was away when they deleted it, or they deleted it after the day of `--until`.
3. Every message that was sent while I was in the room appears once, in order, however the servers move things meanwhile.
4. A message's unread count includes only people who were in the room when it was sent, and each of them once.
5. If part of the history can't be fetched, I'm told so, and never handed a transcript with a hole in it.
6. Nothing that someone types can pass for another person's message, or take over my terminal.
7. If I'm no longer in the room, my copy is the same whatever the room is called today.
8. Exit code 3 means that a server was asked and the history or a file couldn't be had, and never that I typed a bad room name.
9. Exit code 0 means that my folder has my own transcript and each file that it lists as not expired. The run puts those there byte for byte, and nothing else.
10. I never get a file, or its name, that was sent while I was away or has been deleted.
11. No name that someone gives a file can put it outside my folder, or replace another.
12. A run that fails leaves nothing behind, apart from its empty folder if that was renamed, and even one that's killed never leaves a `transcript.txt` without all its files.
13. My copy has no entry, edit or reaction that's dated after the day that I asked for.
14. Without `--until`, nothing is left out of my copy for being dated too late.
15. A run never writes into or removes a folder that took the place of its own.
16. No option gets me a transcript of a room whose history has an event that the command doesn't understand.

## Other rules
- The order of the log decides who was present and what comes first. Times only label entries and apply `--since` and `--until`.
- With `--until`, each entry, edit and reaction goes by its own time, even where the times are out of order. Of the edits or reactions that count, the last in the log wins.
- A join or a leave that's dated after `--until` has no entry, but still decides who was present for the events that follow it in the log. Someone who first joined after that day gets the heading alone, and isn't refused.
- A transcript has the messages and read marks as of the export's start, and the deletions up to when all of those messages, and any files for a bundle, have been fetched.
- A deleted message keeps its heading and unread count, and loses its text, attachments, quotation and reactions.
- A quotation shows the original as it now stands for the member, or as it stood at the end of `--until`, and not as it was when quoted. It goes one level deep. An original that's dated after `--until` is still quoted, with its files.
- Of an original that the member missed, nothing is shown, not even its author or whether it was deleted.
- Reactions that were made, changed or withdrawn during an absence are ignored.
- Other people's joins and leaves appear only if the member was there for them.
- The member counts as unread like anyone else. Someone who rejoins and reads on counts as having read all that came before their mark.
- A join or a leave during the export doesn't change who gets the title, and nor does `--since` or `--until`.
- In a room with an event of an unknown type, someone who never joined gets exit code 3 and not 1, since that event may be their join.
- Someone that the room doesn't list is "Unknown", and has read nothing.
- A room name is refused just when the HTTP client wouldn't send it, and before any setting is looked at. One that can be sent isn't a bad one, so a server's refusal such as 414 gives exit code 3.
- Control characters and direction marks are replaced with U+FFFD, apart from tabs and a message's line breaks. That includes ROOM, where it stands in for the title.
- Brackets in a name, an emoji, or an attachment's kind or name are shown as square ones, so that a number in round brackets after a name is always that person's id.
- `--since` stops paging at a page whose events are all dated over two days before that date, so it supposes that the servers' clocks are right to within a day.
- If two answers that are both kept give different events the same number, or the room's last event goes backward, the export stops with exit code 3.
- A request that fails or gets a 429, 500, 502, 503 or 504 is tried up to five times, for up to 30 seconds each, even if that answer's body is cut off, reset or stalled. It's given up sooner if the server keeps failing or asks for a wait of minutes, or if a room or a page with no stated length is cut off.
- A download is retried in the same way, from its start, but its 30 seconds are for each silence and not for the whole file. An answer that's shorter than its `size` counts as cut off, and is always retried. A longer one stops the run at once. One with no stated length that ends with a reset is retried, even if all its bytes came.
- Files are downloaded one at a time, and the recent server is asked for each one first. A 410 from either server is final.
- A file that neither server has gives exit code 3, even if its message was deleted during the downloads. The next run doesn't ask for it.
- A file that was only listed in a quotation isn't kept if the reply is deleted during the downloads.
- If the disk refuses to remove a failed run's folder, a message says so. A run that's killed, even by Ctrl-C, leaves its folder with no transcript, to be removed by hand.
- A run whose folder was removed or renamed gives exit code 4 in place of 1, but a failed fetch that comes before it notices still gives 3. It looks before each download. A link at DIR to the renamed folder doesn't count as the folder.
- If someone else puts anything in the folder under the name of the transcript, or of a file that's still to be saved, it isn't replaced, and the run fails with exit code 4.
- In a file's name, a letter or a number is one of Unicode's categories L and N, so a combining mark becomes `_`.
- A bad date is reported first, then `--bundle` with `--out`, then an `--until` that's before `--since`, then anything that exists at DIR, even a dangling link, and then a missing setting. The folder above DIR has to exist, or the exit code is 4.
