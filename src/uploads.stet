// Finds the entries in an upload. Each line is one, and the last needn't end with an LF.

// Some whole lines of an upload. `first` is the number of the first one's entry.
pub data Part { first: Size, start: Size, end: Size }

pub data Layout { entries: Size, parts: List<Part> }

// Each part has `part_bytes`, and the rest of the line that those end in. The last may be shorter.
pub fn lay_out(upload: [u8], part_bytes: Size) -> Layout {
  require part_bytes > 0

  var entries: Size = 0, parts = List<Part>(), start: Size = 0
  while start < upload.size {
    least = min(start + part_bytes, upload.size) - 1
    end = if upload[least..].find('\n') is some(at) { least + at + 1 } else { upload.size }
    parts.push(Part { first: entries + 1, start, end })
    entries += upload[start..end - 1].count(byte => byte == '\n') + 1
    start = end
  }

  Layout { entries, parts }
}

// Returns the lines in a part's text, without their LFs.
pub fn entries_in(text: [u8]) -> List<[u8]> {
  (text.strip_suffix("\n") else text).split('\n').list()
}
