// Refuses an upload whose lines end in a bare CR. It would be run as one line, so a comment in it
// would hide all of the calls after it.
import error

pub fn require_lf_or_crlf(upload: [u8]) {
  if upload.find('\n') is none and upload.find('\r') is some(at) and at < upload.size - 1 {
    fail error.new(400, "end each line with LF or CRLF", code: "cr_line_ends")
  }
}
