// Finds the entries in an upload. Each line is one, and the last needn't end with an LF.

// Some whole lines of an upload. `first` is the number of the first one's entry.
pub data Part { first: Size, start: Size, end: Size }

pub data Layout { entries: Size, parts: List<Part> }

// Each part has `part_bytes`, and the rest of the line that those end in. The last may be shorter.
pub fn lay_out(upload: [u8], part_bytes: Size) -> Layout {
  require part_bytes > 0

  claim is_layout_of(upload, result)

  var entries: Size = 0, parts = List<Part>(), start: Size = 0
  while start < upload.size {
    invariant entries == lines_of(upload[..start]).size
    invariant every at, part in parts {
      is_part_of(upload, part) and part.first == entry_after(upload, parts[..at])
    }

    invariant entry_after(upload, parts) == entries + 1

    least = min(start + part_bytes, upload.size) - 1
    end = if upload[least..].find('\n') is some(at) { least + at + 1 } else { upload.size }
    proof cut_part(upload, start, end)
    parts.push(Part { first: entries + 1, start, end })
    entries += upload[start..end - 1].count(byte => byte == '\n') + 1
    start = end
  }

  Layout { entries, parts }
}

// Returns the lines in a part's text, without their LFs.
pub fn entries_in(text: [u8]) -> List<[u8]> {
  claim text.is_empty() or result == lines_of(text)

  (text.strip_suffix("\n") else text).split('\n').list()
}

// The rest is only for claims.

// An LF ends a line, and so does the end of the text if no LF is there.
pub spec fn lines_of(text: [u8]) -> List<List<u8>> {
  claim (result.size == 0) == (text.size == 0)

  last = text.last() else return []
  if last == '\n' { text[..text.size - 1].parts('\n') } else { text.parts('\n') }
}

// Whether `text` is one or more of these lines, starting at entry number `first`.
pub spec fn has_lines(text: [u8], lines: [List<u8>], first: Int) -> Bool {
  end = first - 1 + lines_of(text).size
  1 <= first <= end <= lines.size and lines_of(text) == lines[first - 1..end]
}

// Whether the parts have each line once, in order, under its own number.
pub spec fn is_layout_of(upload: [u8], layout: Layout) -> Bool {
  layout.entries == lines_of(upload).size
    and entry_after(upload, layout.parts) == layout.entries + 1
    and every at, part in layout.parts {
      is_part_of(upload, part) and part.first == entry_after(upload, layout.parts[..at])
    }
}

spec fn is_part_of(upload: [u8], part: Part) -> Bool {
  part.start < part.end <= upload.size
    and has_lines(upload[part.start..part.end], lines_of(upload), part.first)
}

// The number of the entry that follows the last of these parts.
spec fn entry_after(upload: [u8], parts: [Part]) -> Int {
  last = parts.last() else return 1
  last.first + lines_of(upload.slice(last.start, last.end) else []).size
}

pub spec fn is_break(text: [u8], at: Int) -> Bool {
  at == 0 or at == text.size or (0 < at < text.size and text[at - 1] == '\n')
}

proof fn cut_part(upload: [u8], start: Int, end: Int) {
  require 0 <= start < end <= upload.size, is_break(upload, start), is_break(upload, end)

  claim has_lines(upload[start..end], lines_of(upload), lines_of(upload[..start]).size + 1)
  claim lines_of(upload[..end]).size
    == lines_of(upload[..start]).size + lines_of(upload[start..end]).size
  claim lines_of(upload[start..end]).size == upload[start..end - 1].count(byte => byte == '\n') + 1

  cut_lines(upload[..end], start)
}

pub proof fn cut_lines(text: [u8], at: Int) {
  require is_break(text, at)

  claim lines_of(text) == lines_of(text[..at]) + lines_of(text[at..])

  if 0 < at < text.size {
    end = if text[text.size - 1] == '\n' { text.size - 1 } else { text.size }
    parts_join(text[..at - 1], '\n', text[at..end])
  }
}
