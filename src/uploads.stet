// Reads the entries in a stored upload. Each line is one, and the last needn't end with an LF.
import error
import streams
import tasks
import server/attachments { File }
import server/blobs
import ./state { database }

pub fn count_entries(upload: File) -> Size {
  var ended: Size = 0, is_in_line = false
  blobs.read(database.upload_folder(), upload.blob, 0, upload.blob.size, chunk => {
    ended += chunk.count(byte => byte == '\n')
    if chunk.last() is some(last) { is_in_line = last != '\n' }
    if not tasks.yield_now() { fail error.unavailable("the server is stopping") }
  })

  if is_in_line { ended + 1 } else { ended }
}

// Reads `size` bytes at `from`, and the rest of the line that they end in. It returns fewer only at
// the end of the upload.
pub fn read_whole_lines(upload: File, from: Size, size: Size) -> List<u8> {
  require size > 0

  var text = List<u8>()
  blobs.read(database.upload_folder(), upload.blob, from, upload.blob.size, chunk => {
    searched = max(text.size, size - 1)
    text.extend(chunk)
    if searched < text.size and text[searched..].find('\n') is some(at) {
      text.truncate(searched + at + 1)
      fail streams.StopEarly.stop_early
    }
  })

  text
}

pub fn entries_in(text: [u8]) -> List<[u8]> {
  if text.is_empty() { return [] }
  (text.strip_suffix("\n") else text).split('\n').list()
}

expect entries_in("").is_empty() and entries_in("\n").size == 1
expect entries_in("a\n\nb").join("|") == concat(["a||b"])
expect entries_in("a\nb\n\n").join("|") == concat(["a|b|"])
