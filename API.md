# What the servers must provide

## A room is a log
Everything that happens in a room is an event. Events are numbered by `seq`, from 1 and with no gaps, and that number alone decides their order. A message is known by its event's number, and a person by an integer id.

    {"seq": 7, "at": "2027-01-04T00:01:00Z", "type": "message", "author": 2, "text": "안녕하세요"}

| `type` | Other fields | Meaning |
|-|-|-|
| `join` | `person` | They entered the room. Whoever creates a room joins it too. |
| `leave` | `person` | They left, or were removed. |
| `message` | `author`, `text`, and perhaps `reply_to` and `attachments` | They sent a message, perhaps quoting the one numbered `reply_to`. |
| `edit` | `message`, `text` | That message has new text. |
| `delete` | `message` | That message was deleted for everyone. |
| `reaction` | `message`, `person`, `emoji` | Their reaction to that message is now `emoji`, or none if that's null. |

When a message is deleted, a server may erase the `text` of the message and its edits by making it null or leaving it out, or may go on holding it. Either way, the `delete` event is in the log.

For `--since`, each `at` has to be right to within a day.

Unknown fields are ignored, including any copy of quoted text in a reply. An unknown `type` stops the run, since it might be a new way to leave or to delete. It does so even in the part of a page that overlaps the last one.

## Paging, on both servers

    GET /rooms/ROOM/events?before=B
    {"from": F, "events": [ … ]}

The answer has every event numbered from F up to B − 1, newest first. The server chooses F, so that the answer is at most 16 MiB, and the next request has `before=F`. A server that doesn't hold event B − 1 answers with F equal to B, and no events. Events numbered B or more are ignored, unless their `type` is unknown, so a server may send a whole block that overlaps the last page.

A request may add one filter. The answer then covers F to B − 1 in the same way, but needs only the matching events, and may have none.

| Filter | Matches |
|-|-|
| `&only=membership` | each `join` and `leave`, and every event whose `type` isn't one of the six above |
| `&messages=N,M,…` | those messages, at most 100, and each `edit` and `delete` of them |

## Moving to the archive
The recent server holds the newest events, and the archive the oldest. Events are copied to the archive before the recent server drops them, so the two overlap, and that may happen at any point in an export. If neither has an event for a moment, both are asked again, five times over 15 seconds.

## Attachments, on both servers
A `message` may have `attachments`, a list such as `[{"kind": "photo", "name": "정상.jpg", "size": 5}]`. The kind is any text, the sender chose the name, and the size is in bytes, 0 or more. A missing or null list is empty. With no caption, the text is "". An edit changes only the text.

    GET /rooms/ROOM/attachments/SEQ/N

This asks for the Nth attachment of message SEQ, counted from 1.

| Status | Meaning |
|-|-|
| 200 | The body is its bytes. The archive may go on holding a deleted message's files. |
| 404 | This server doesn't hold it. Files move to the archive as events do, but not in step with them. |
| 410 | It has expired or been erased. That is final. |

## The room, on the recent server

    GET /rooms/ROOM
    {"title": "주말 등산", "last_seq": 14, "people": [{"id": 1, "name": "김민지", "last_read": 12}]}

`last_seq` is the newest event, even if that has been archived, or 0 if there's none. `people` lists present and former members once each, and `last_read` is the last event that each has read. A 404 means that there's no such room.

## Credentials
Each request has the header `Authorization: Bearer TOKEN`, with that server's own token. The tokens must allow reading the whole log, so the command is for the service's staff, and only its output is for the member.
