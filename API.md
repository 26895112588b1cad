# What the servers must provide

## A room is a log
Everything that happens in a room is an event. Events are numbered by `seq`, from 1 and with no gaps, and that number alone decides their order. A message is known by its event's number, and a person by an integer id.

    {"seq": 7, "at": "2027-01-04T00:01:00Z", "type": "message", "author": 2, "text": "안녕하세요"}

| `type` | Other fields | Meaning |
|-|-|-|
| `join` | `person` | They entered the room. Whoever creates a room joins it too. |
| `leave` | `person` | They left, or were removed. |
| `message` | `author`, `text`, and perhaps `reply_to` | They sent a message, perhaps quoting the one numbered `reply_to`. |
| `edit` | `message`, `text` | That message has new text. |
| `delete` | `message` | That message was deleted for everyone. |
| `reaction` | `message`, `person`, `emoji` | Their reaction to that message is now `emoji`, or none if that's null. |

When a message is deleted, a server may erase the `text` of the message and its edits by making it null, or may go on holding it. Either way, the `delete` event is in the log.

Unknown fields are ignored, including any copy of quoted text in a reply. An unknown `type` stops the run, since it might be a new way to leave or to delete.
