# Notes

## Open questions
SPEC.md is a short brief, so these were decided here. Each is worth a look from the owner.

- **What do the servers speak?** The brief gives no API, so API.md defines one. It has never been tried against a real service.
- **Does someone who left without reading a message still count as unread?** Here they do, since they were present and never read it.
- **Is an edit made during an absence "text sent while the member was absent"?** Here it is, even after they rejoin. They get the last wording that was written while they were present.
- **Should the transcript's own words be in Korean?** They're in English, like the brief. Times are Korean.

## Rules that must always hold
1. I never see text that was sent while I was out of the room, whether as a message, an edit or a quotation.
2. What someone deleted stays deleted, in quotations too, even if the archive still holds it or I was away when they deleted it.
3. Every message that was sent while I was in the room appears once, in order, however the servers move things meanwhile.
4. A message's unread count includes only people who were in the room when it was sent, and each of them once.
5. If part of the history can't be fetched, I'm told so, and never handed a transcript with a hole in it.
6. Nothing that someone types can pass for another person's message, or take over my terminal.
