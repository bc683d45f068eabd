// Refuses an upload whose body is a wrapper around the batch file. It goes by the headers alone.
import error
import server/http { Request }

pub fn require_unwrapped(request: Request) {
  codings = request.header_bytes("content-encoding") else []
  if is_multipart(request) or codings.lower_ascii().split(',').any(changes_bytes) {
    fail error.new(
      415,
      "send the file itself, as curl --data-binary @FILE does",
      code: "wrapped_upload",
    )
  }
}

// A header's list may have empty items.
fn changes_bytes(coding: [u8]) -> Bool { coding.trim() is not "" | "identity" }

// `Request.media_type` would refuse a type that isn't UTF-8, or that's sent twice.
fn is_multipart(request: Request) -> Bool {
  only = request.header_bytes("content-type") catch _ {
    return request.headers_to_forward(["content-type"]).any(line => has_parts(line.1))
  }

  has_parts(only else [])
}

fn has_parts(content_type: [u8]) -> Bool { content_type.lower_ascii().starts_with("multipart/") }
