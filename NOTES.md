# Notes

## Open questions
SPEC.md is a short brief, so these were decided here. Each is worth a look from the owner.

- **What do the servers speak?** The brief gives no API, so API.md defines one. It has never been tried against a real service.
- **Does someone who left without reading a message still count as unread?** Here they do, since they were present and never read it.
- **Is an edit made during an absence "text sent while the member was absent"?** Here it is, even after they rejoin. They get the last wording that was written while they were present.
- **May a former member see today's names?** Here they do, though those may have been written after they left. The API has no earlier ones, so the alternative is to show only people's ids.
- **Are the servers' clocks and filters good enough to rely on?** Here they're trusted. With `--since`, a page that's all dated wrongly, such as in 1970, hides the messages before it, and a filtered page that misses a leave shows text from the absence. Even without it, one that misses the member's first join loses that stay. The exit code is still 0. The alternative is to read the whole log every time, with no filters, which makes every export as slow as the room's longest.
- **How late a deletion must still apply?** One that's made after the second look at the room is missed. What's left then is to fetch the events that happened during the export, which retries can stretch to minutes. Looking again would shorten that time, but can't remove it.
- **Is the layout safe enough against imitation?** A person may take another's name, so only the id tells them apart. And in a viewer that wraps long lines, a padded name or message can seem to begin a line. The alternative is to put ids before names, and wrap at a fixed width.
- **Should the transcript's own words be in Korean?** They're in English, like the brief. Times are Korean.

## Rules that must always hold
1. I never see text that was sent while I was out of the room, whether as a message, an edit, a quotation or a reaction.
2. What someone deleted stays deleted, in quotations too, even if the archive still holds it or I was away when they deleted it.
3. Every message that was sent while I was in the room appears once, in order, however the servers move things meanwhile.
4. A message's unread count includes only people who were in the room when it was sent, and each of them once.
5. If part of the history can't be fetched, I'm told so, and never handed a transcript with a hole in it.
6. Nothing that someone types can pass for another person's message, or take over my terminal.
7. If I'm no longer in the room, my copy is the same whatever the room is called today.
8. Exit code 3 means that a server was asked and the history couldn't be had, and never that I typed a bad room name.

## Other rules
- The order of the log decides who was present and what comes first. Times only label entries and apply `--since`.
- A transcript has the messages and read marks as of the export's start, and the deletions up to when all of those messages have been fetched.
- A deleted message keeps its heading and unread count, and loses its text, quotation and reactions.
- A quotation shows the original as it now stands for the member, and not as it was when quoted. It goes one level deep.
- Of an original that the member missed, nothing is shown, not even its author or whether it was deleted.
- Reactions that were made, changed or withdrawn during an absence are ignored.
- Other people's joins and leaves appear only if the member was there for them.
- The member counts as unread like anyone else. Someone who rejoins and reads on counts as having read all that came before their mark.
- A join or a leave during the export doesn't change who gets the title, and nor does `--since`.
- People's names are today's. Someone that the room doesn't list is "Unknown", and has read nothing.
- A room name is refused just when the HTTP client wouldn't send it, and before any setting is looked at.
- Control characters and direction marks are replaced with U+FFFD, apart from tabs and a message's line breaks. That includes ROOM, where it stands in for the title.
- Brackets in a name or an emoji are shown as square ones, so that a number in round brackets after a name is always that person's id.
- `--since` stops paging at a page whose events are all dated over two days before that date, so it supposes that the servers' clocks are right to within a day.
- If two answers that are both kept give different events the same number, or the room's last event goes backward, the export stops with exit code 3.
- A request that fails or gets a 429, 500, 502, 503 or 504 is tried up to five times, for up to 30 seconds each. It's given up sooner if the server keeps failing or asks for a wait of minutes, or if an answer with no stated length is cut off.
