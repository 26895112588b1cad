{
  "title": "주말 등산",
  "people": [
    {"id": 1, "name": "김민지", "last_read": 14},
    {"id": 2, "name": "박서준", "last_read": 13},
    {"id": 3, "name": "이하은", "last_read": 12}
  ],
  "events": [
    {"seq": 1, "at": "2027-01-04T09:00:00+09:00", "type": "join", "person": 2},
    {"seq": 2, "at": "2027-01-04T09:01:00+09:00", "type": "join", "person": 1},
    {"seq": 3, "at": "2027-01-04T09:02:00+09:00", "type": "message", "author": 2, "text": "토요일 7시 북한산 어때요?", "attachments": [{"kind": "photo", "name": "북한산.png", "size": 266}]},
    {"seq": 4, "at": "2027-01-04T09:03:00+09:00", "type": "edit", "message": 3, "text": "토요일 8시 북한산 어때요?"},
    {"seq": 5, "at": "2027-01-04T09:05:00+09:00", "type": "message", "author": 2, "text": "현관 비밀번호는 1234"},
    {"seq": 6, "at": "2027-01-04T09:30:00+09:00", "type": "leave", "person": 1},
    {"seq": 7, "at": "2027-01-04T10:00:00+09:00", "type": "delete", "message": 5},
    {"seq": 8, "at": "2027-01-05T12:00:00+09:00", "type": "join", "person": 3},
    {"seq": 9, "at": "2027-01-05T12:10:00+09:00", "type": "message", "author": 3, "text": "민지 생일 케이크는 제가 살게요"},
    {"seq": 10, "at": "2027-01-08T18:00:00+09:00", "type": "join", "person": 1},
    {"seq": 11, "at": "2027-01-08T18:02:00+09:00", "type": "message", "author": 2, "text": "고마워요!", "reply_to": 9},
    {"seq": 12, "at": "2027-01-08T18:05:00+09:00", "type": "message", "author": 1, "text": "저도 갈게요", "reply_to": 3},
    {"seq": 13, "at": "2027-01-08T18:06:00+09:00", "type": "reaction", "message": 12, "person": 2, "emoji": "👍"},
    {"seq": 14, "at": "2027-01-08T21:40:00+09:00", "type": "message", "author": 1, "text": "내일 봐요"}
  ]
}
