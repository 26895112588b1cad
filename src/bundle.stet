// The folder that's handed to a member. The transcript goes in last and comes out first, so a
// folder that has one is complete, even if the run was killed or lost power.
import file_details
import io
import ./attachments { FileId, Listing, file_name }
import ./downloads { download }
import ./export { Draft, Request, may_have_all }
import ./servers { FetchFailure, Servers }

const transcript_name = "transcript.txt"

// Something is already where the folder would go.
pub data Taken { path: Text }

// The run's folder is no longer where it was made.
pub data Displaced { path: Text }

// The folder that this run made. Its name may be given to another at any time, so all that's in it
// is reached through `opened`, and never through `dir`.
type OwnFolder {
  dir: Path,
  opened: io.Folder,
  // Nothing reads this, but the lock ends if it's dropped, and another run's `open_new` could then
  // take this folder while it's empty. It's none on a disk that has no locks.
  lock: io.Lock?,
}

pub fn check_free(dir: Path) {
  if io.exists(dir) { fail Taken { path: dir.display() } }
}

// Makes a folder at `dir`, with the member's transcript and its files.
pub fn make(chat: Servers, request: Request, dir: Path) {
  // The transcript is only saved once its files are there.
  claim before finish(_, contents) {
    any collect(_, _, _) returned whole { whole == contents }
  }

  // A run that fails discards the folder that it made.
  claim if fails { create failed _ or discard called }
  claim before discard(_) { create returned _ }

  folder = create(dir)
  finish(folder, collect(chat, request, folder)) catch e {
    // Losing the folder can show up as another failure, such as a missing file, so the loss is
    // reported in its place. A failed fetch is exempt: the folder can't have caused it, and the
    // next run may well meet it too.
    if discard(folder) is :displaced and e is not FetchFailure(_) {
      fail Displaced { path: dir.display() }
    }

    fail e
  }
}

// Fails if anything is there, so two runs never share a folder.
fn create(dir: Path) -> OwnFolder {
  file_details.make_folder(dir, 0o700, durable: false) catch io.Error { reason: :exists, .. } {
    fail Taken { path: dir.display() }
  }

  open_new(dir) catch io.Error(failure) {
    _ = io.remove_folder_if_empty(dir) catch stuck {
      report_stuck(stuck)
      false
    }

    fail failure
  }
}

// A folder can't be made and opened in one step, so this may find another in its place. If that's
// another run's, it's either locked or has something in it.
fn open_new(dir: Path) -> OwnFolder {
  displaced = Displaced { path: dir.display() }
  opened = io.Folder.open_to_edit(dir) catch io.Error { reason: :missing, .. } { fail displaced }
  lock: io.Lock? = opened.lock(0s) catch e {
    match e.reason {
      :busy => fail displaced
      :unsupported => none
      else => fail e
    }
  }

  folder = OwnFolder { dir, opened, lock }
  if not folder.names().is_empty() or not folder.is_in_place() { fail displaced }
  folder
}

fn OwnFolder.names(self) -> List<Text> {
  @opened.list_names() catch io.Error { reason: :missing, .. } { [] }
}

// While a folder is open, no other can get its inode, even if it has been removed.
fn OwnFolder.is_in_place(self) -> Bool {
  own = file_details.metadata_of(@opened)
  file_details.metadata(@dir, follow: false) is some(found)
    and (found.device, found.inode) == (own.device, own.inode)
}

fn OwnFolder.check_place(self) {
  if not @is_in_place() { fail Displaced { path: @dir.display() } }
}

// A transcript, the files that it lists, and which of those have expired.
data Contents { transcript: Text, listed: Listing, expired: Set<FileId> }

// Fetches the history, and downloads the files that the transcript lists.
fn collect(chat: Servers, request: Request, folder: OwnFolder) -> Contents {
  claim before Draft.write(draft, _) { draft.is_ready_for(request) }

  // No file is requested or kept that was sent during an absence, or has been deleted.
  claim before fill(listing: wanted) { may_have_all(wanted, request.member) }
  claim before prune(listed: kept) { may_have_all(kept, request.member) }

  // The last look at the room comes after the downloads.
  claim before prune(_, _, _, _) {
    after fill returned _ { Servers.room returned _ }
  }

  // The files that are kept are those that the transcript lists.
  claim before Draft.write(draft, expired) {
    has_just(attachments.listed_in(draft.entries), expired)
  }

  claim if succeeds {
    any Draft.write(draft, expired) returned text {
      text == result.transcript
        and expired == result.expired
        and result.listed == attachments.listed_in(draft.entries)
    }
  }

  var draft = export.fetch(chat, request)
  var listed = draft.files(), expired = Set<FileId>()
  if not listed.is_empty() {
    wanted = listed
    expired = fill(folder, chat, request.room_name, wanted)

    // Downloads take long, and what's deleted meanwhile mustn't be handed over.
    draft = draft.look_again(chat)
    listed = draft.files()
    prune(folder, wanted, listed, expired)
  }

  Contents { transcript: draft.write(expired), listed, expired }
}

// The folder has been filled, and then pruned to these files. If there were none, it needed
// neither.
spec fn has_just(listed: Listing, expired: Set<FileId>) -> Bool {
  if fill called {
    any fill(listing: wanted) returned gone {
      gone == expired
        and any prune(_, filled, kept, _) returned _ { filled == wanted and kept == listed }
    }
  } else {
    expired.is_empty() and listed.is_empty()
  }
}

spec fn was_downloaded(id: FileId, expired: Set<FileId>) -> Bool {
  any download(id: asked) returned outcome {
    asked == id and (outcome is :expired) == expired.has(id)
  }
}

// Downloads each file, and returns those that have expired.
fn fill(folder: OwnFolder, chat: Servers, room_name: Str, listing: Listing) -> Set<FileId> {
  // Only what's listed is requested, and it's saved under its own name and held to its own size.
  claim before download(_, asked, id, size, _, name) {
    asked == room_name
      and listing.get(id) is some(file)
      and size == file.size
      and name == file_name(id, file.name)
  }

  // Each file is downloaded once, and is only called expired if a server said so.
  claim download.calls.size <= listing.size
  claim if succeeds {
    every id, _ in listing { was_downloaded(id, result) }
  }

  var expired = Set<FileId>()
  for id, attachment in listing {
    // Each file so far has had its answer, and none that's still to come is called expired.
    invariant every done, _ in listing { _rest.has(done) or was_downloaded(done, expired) }
    invariant every gone in expired { not _rest.has(gone) }

    folder.check_place()
    name = file_name(id, attachment.name)
    match download(chat, room_name, id, attachment.size, folder.opened, name) {
      :saved => {}
      :expired => expired.add(id)
    }
  }

  folder.opened.sync_tree()
  expired
}

// Removes the files that `fill` saved and that are no longer listed.
fn prune(folder: OwnFolder, filled: Listing, listed: Listing, expired: Set<FileId>) {
  require listed.all((id, attachment) => filled.get(id) == attachment)

  for id, attachment in filled {
    if not listed.has(id) and not expired.has(id) {
      folder.opened.remove(file_name(id, attachment.name))
    }
  }
}

fn OwnFolder.check_file(self, name: Str, size: Int) {
  found = @opened.stat(name) else fail @opened.error(name, :missing)
  if found.kind is not :file or found.size != size { fail @opened.error(name, :changed) }
}

fn OwnFolder.check_files(self, contents: Contents) {
  for id, attachment in contents.listed {
    if not contents.expired.has(id) { @check_file(file_name(id, attachment.name), attachment.size) }
  }
}

fn finish(folder: OwnFolder, contents: Contents) {
  // The files and the folder's place are checked both before the transcript is saved and after.
  claim before io.Folder.save_new(_, _, _, _, _) {
    OwnFolder.check_files returned _ and last OwnFolder.is_in_place returned true
  }

  claim if succeeds {
    io.Folder.save_new returned _ and after io.Folder.save_new returned _ {
      OwnFolder.check_files returned _ and OwnFolder.is_in_place returned true
    }
  }

  io.sync_parent(folder.dir)
  folder.check_files(contents)
  folder.check_place()
  folder.opened.save_new(transcript_name, contents.transcript, mode: 0o600)

  // A save can take a while.
  folder.check_files(contents)
  folder.check_file(transcript_name, contents.transcript.size)
  folder.check_place()
}

fn report_stuck(failure: io.Error) {
  Log.line("chat-history: the unfinished folder may remain: {failure}")
}

// Removes all that it can, and then fails if anything is left.
fn OwnFolder.remove_contents(self) {
  // A save can fail after the file has its name. If the transcript won't go, its files stay too.
  @opened.remove_tree(transcript_name) catch e {
    if @opened.exists(transcript_name) { fail e }
  }

  var stuck: io.Error? = none
  for name in @names() {
    @opened.remove_tree(name, durable: false) catch e { stuck = e }
  }

  if stuck is some(failure) { fail failure }
}

// What became of a failed run's folder.
type Discarded =
  | removed
  | displaced  // It was no longer in its place, so it was only emptied.
  | stuck      // Some or all of it may remain, and the user has been told.

// Empties the folder, wherever it is now, and removes it if it's still in its place.
fn discard(folder: OwnFolder) -> Discarded {
  claim before io.remove_folder_if_empty(_, _) { last OwnFolder.is_in_place returned true }

  {
    folder.remove_contents()
    if folder.is_in_place() {
      if io.remove_folder_if_empty(folder.dir) { return :removed }
      if folder.is_in_place() { fail io.error(folder.dir, :not_empty) }
    }

    folder.opened.sync()
    :displaced
  } catch failure {
    report_stuck(failure)
    :stuck
  }
}
