// Reads a batch's lines back from its uploaded file. The store keeps only those still to be run.
//
// server/attachments has no call that reads a file back, so this uses server/blobs, where it keeps
// them. That module has no docs in this kit, so keep its one use here.
import error
import streams
import tasks
import server/attachments { File }
import server/blobs
import ./calls
import ./state { database }
import ./uploads

// Gives `f` the file's first `count` lines, some at a time, with how many came before them. One
// line can be a whole upload, so a long one may be abridged, as `calls.add_abridged` says.
pub fn each_part(upload: File, count: Size, f: fn(Size, [[u8]]) fails error.Error) {
  var done: Size = 0, reader = Reader { unread: upload.blob.size }
  blobs.read(database.upload_folder(), upload.blob, 0, upload.blob.size, chunk => {
    if done == count { fail streams.StopEarly.stop_early }
    if not tasks.yield_now() { fail error.unavailable("the request was stopped") }

    text = reader.whole_lines(chunk)
    if text.is_empty() { return }
    lines = uploads.entries_in(text)
    wanted = lines.first_items(count - done)
    f(done, wanted)
    done += wanted.size
  })

  if done < count { panic("an upload's file has a line for each of its entries") }
}

// `started` is the line that the last chunk ended in.
type Reader { unread: Int, started: List<u8> = [] }

// Returns the text of the lines that end in the file's next chunk. There may be none.
fn Reader.whole_lines(edit self, chunk: [u8]) -> List<u8> {
  @unread -= chunk.size
  last = if @unread == 0 { some(chunk.size - 1) } else { chunk.find_last('\n') }
  end = last.map(at => at + 1) else 0
  text: List<u8> = if end == 0 { [] } else { replace(edit @started, []) + chunk[..end] }
  calls.add_abridged(edit @started, chunk[end..])
  text
}
