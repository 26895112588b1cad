// Starts the real main against fakes of the two servers, on a simulated network and clock. The
// tests that do so are in command/, by subject.
import server/scenarios { Peers, peer_address }
import ./events { Change }
import ./fake_chat { FakeChat }
import ./servers { Profile }
import ./stories { haeun, minji, numbered, seojun }

with scenarios
with Peers = FakeChat {}

pub fn with_room(story: [Change], scene: fn()) {
  Peers.room.events = numbered(story)
  Peers.room.people = [
    Profile { id: minji, name: "김민지", last_read: 99 },
    Profile { id: seojun, name: "박서준", last_read: 6 },
    Profile { id: haeun, name: "이하은", last_read: 0 },
  ]
  variables: [Str] = [
    "RECENT_URL={peer_address("recent")}",
    "RECENT_TOKEN=recent-token",
    "ARCHIVE_URL={peer_address("archive")}",
    "ARCHIVE_TOKEN=archive-token",
  ]
  scenarios.run(main, autostart: false, settings: variables, scene)
}

// Neither server's URL or token is set.
pub fn without_settings(scene: fn()) { scenarios.run(main, autostart: false, scene) }
