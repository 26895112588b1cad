// Saves an attachment from the servers to the disk, a piece at a time (API.md).
import io
import system
import web
import ./attachments { FileId }
import ./events { ByteCount }
import ./servers { FetchFailure, Servers }

pub type Download = saved | expired

// Saves an attachment from whichever server has it, whole or not at all. It isn't synced.
pub fn download(
  chat: Servers,
  room_name: Str,
  id: FileId,
  size: ByteCount,
  folder: io.Folder,
  name: Str,
) -> Download {
  path: Url = "/rooms/{room_name}/attachments/{id.message}/{id.number}"
  transfer = Transfer { path, size, folder, name }
  file: LogLine = "file {id.message}-{id.number}"
  servers.ask_both(:recent, source => {
    sent = transfer.save_from(chat.client(source))
    if sent is :response(response) and response.status == 200 { return Download.saved }
    if sent.status() == 410 { return Download.expired }
    if sent.status() == 404 { return none }

    reason: LogLine = if sent is :too_large(200, :body) | :truncated(200, :ended_early) {
      "it didn't come as {size} B"
    } else {
      "{system.unquoted_line(sent.describe())}"
    }

    fail FetchFailure { message: "{source.title}: {file}: {reason}" }
  }) else fail FetchFailure { message: "neither server has {file}" }
}

// Where a file is on either server, how long it has to be, and where it goes.
type Transfer { path: Url, size: ByteCount, folder: read io.Folder, name: Str }

const file_request = web.Request {
  max_body: system.no_limit,    // The length is checked as the body arrives,
  allow_close_delimited: true,  // so a body that ends at a bare close can't pass for whole.
  truncate_body: true,          // A 429 or 503 is retried even if its body breaks off.
}

// Returns the server's last answer, and has saved the file if that's a 200. Fails if the disk does.
// The client's own retries end once a body has begun, so they're made here instead.
fn Transfer.save_from(self, api: web.Client) -> web.SendResult {
  once = web.Client { ..api, retry: none }
  retry = web.Retry { ..servers.retry, retry_truncated: true }

  // A try can only return an answer, and asking again wouldn't mend the disk. So the disk's failure
  // waits here, while the server's own 200 ends the retries.
  var disk_failure: io.Error? = none
  sent = web.with_retries(file_request, retry, () => {
    var call = once.open(@path, file_request) catch unanswered { return unanswered }
    if call.response.status == 200 {
      @save_body(edit call) catch e {
        match e {
          web.SendResult(bad_body) => return bad_body
          io.Error(failure) => disk_failure = failure
        }
      }
    }

    :response(call.response)
  })

  if disk_failure is some(failure) { fail failure }
  sent
}

// Saves the body only if it has exactly the file's size. The client's timeout is for each wait, so
// a large file can take as long as it needs.
fn Transfer.save_body(self, edit call: web.Call) {
  @folder.save_with(@name, mode: 0o600, durable: false, add => {
    var piece = List<u8>(), left: Int = @size
    while call.next(edit piece) {
      if piece.size > left { fail web.SendResult.too_large(200, :body) }
      left -= piece.size
      add(piece)
    }

    if left > 0 { fail web.SendResult.truncated(200, :ended_early) }
    if @folder.exists(@name) { fail @folder.error(@name, :exists) }  // It's someone else's.
  })
}
