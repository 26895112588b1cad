# Notes

## Open questions
- **Is a room name bad if it can be sent, but a server won't take it?** API.md only gives a 404 for that, and no limit on a name's length. So any other refusal, such as a 414 for a name that's thousands of letters long, counts as the server's failure, with exit code 3. If API.md gave a limit, such a name could be refused with exit code 2.

## Rules that must always hold
1. I never see text that was sent while I was out of the room, whether as a message, an edit, a quotation or a reaction.
2. What someone deleted stays deleted, in quotations too, even if the archive still holds it or I was away when they deleted it.
3. Every message that was sent while I was in the room appears once, in order, however the servers move things meanwhile.
4. A message's unread count includes only people who were in the room when it was sent, and each of them once.
5. If part of the history can't be fetched, I'm told so, and never handed a transcript with a hole in it.
6. Nothing that someone types can pass for another person's message, or take over my terminal.
7. If I'm no longer in the room, my copy is the same whatever the room is called today.
8. Exit code 3 means that a server was asked and the history couldn't be had, and never that I typed a bad room name.

## Other rules
- The order of the log decides who was present and what comes first. Times only label entries and apply `--since`.
- A transcript has the messages and read marks as of the export's start, and the deletions up to when all of those messages have been fetched.
- A deleted message keeps its heading and unread count, and loses its text, quotation and reactions.
- A quotation shows the original as it now stands for the member, and not as it was when quoted. It goes one level deep.
- Of an original that the member missed, nothing is shown, not even its author or whether it was deleted.
- Reactions that were made, changed or withdrawn during an absence are ignored.
- Other people's joins and leaves appear only if the member was there for them.
- The member counts as unread like anyone else. Someone who rejoins and reads on counts as having read all that came before their mark.
- A join or a leave during the export doesn't change who gets the title, and nor does `--since`.
- Someone that the room doesn't list is "Unknown", and has read nothing.
- A room name is refused just when the HTTP client wouldn't send it, and before any setting is looked at.
- Control characters and direction marks are replaced with U+FFFD, apart from tabs and a message's line breaks. That includes ROOM, where it stands in for the title.
- Brackets in a name or an emoji are shown as square ones, so that a number in round brackets after a name is always that person's id.
- `--since` stops paging at a page whose events are all dated over two days before that date, so it supposes that the servers' clocks are right to within a day.
- If two answers that are both kept give different events the same number, or the room's last event goes backward, the export stops with exit code 3.
- A request that fails or gets a 429, 500, 502, 503 or 504 is tried up to five times, for up to 30 seconds each. It's given up sooner if the server keeps failing or asks for a wait of minutes, or if an answer with no stated length is cut off.
