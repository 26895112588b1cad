// The folder that's handed to a member. The transcript goes in last and comes out first, so a
// folder that has one is complete, even if the run was killed or lost power.
import file_details
import io
import ./attachments { FileId, Listing, file_name }
import ./servers { Servers }

const transcript_name = "transcript.txt"

// Something is already where the folder would go.
pub data Taken { path: Text }

pub fn check_free(dir: Path) {
  if io.exists(dir) { fail Taken { path: dir.display() } }
}

// Fails if anything is there, so two runs never share a folder, and `discard` only removes ours.
pub fn create(dir: Path) {
  file_details.make_folder(dir, 0o700, durable: false) catch io.Error { reason: :exists, .. } {
    fail Taken { path: dir.display() }
  }
}

spec fn was_downloaded(id: FileId, expired: Set<FileId>) -> Bool {
  any Servers.download(id: asked) returned download {
    asked == id and (download is :expired) == expired.has(id)
  }
}

// Downloads each file, and returns those that have expired.
pub fn fill(dir: Path, chat: Servers, room: Str, listing: Listing) -> Set<FileId> {
  // Only what's listed is requested, and it's saved under its own name and held to its own size.
  claim before Servers.download(_, asked, id, size, _, name) {
    asked == room
      and listing.get(id) is some(file)
      and size == file.size
      and name == file_name(id, file.name)
  }

  // Each file is downloaded once, and is only called expired if a server said so.
  claim Servers.download.calls.size <= listing.size
  claim if succeeds {
    every id, _ in listing { was_downloaded(id, result) }
  }

  folder = io.Folder.open_to_edit(dir)
  var expired = Set<FileId>()
  for id, attachment in listing {
    invariant every gone in expired { not _rest.has(gone) }
    invariant every done, _ in listing { _rest.has(done) or was_downloaded(done, expired) }

    match chat.download(room, id, attachment.size, folder, file_name(id, attachment.name)) {
      :saved => {}
      :expired => expired.add(id)
    }
  }

  folder.sync_tree()
  expired
}

// Removes the files that `fill` was given and that are no longer listed.
pub fn prune(dir: Path, filled: Listing, listed: Listing) {
  require listed.all((id, attachment) => filled.get(id) == attachment)

  for id, attachment in filled {
    if not listed.has(id) { io.remove("{dir}/{file_name(id, attachment.name)}") }
  }
}

pub fn finish(dir: Path, transcript: Str) {
  io.sync_parent(dir)
  io.save_private("{dir}/{transcript_name}", transcript)
}

pub fn discard(dir: Path) {
  // A save can fail after the file has its name. If the transcript won't go, its files stay too.
  transcript: Path = "{dir}/{transcript_name}"
  io.remove(transcript) catch e {
    if io.exists(transcript) { fail e }
  }

  io.remove_tree(dir)
}
