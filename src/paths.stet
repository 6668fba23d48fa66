// Takes paths apart. Unless it says otherwise, a function expects a path that's been normalized.
import unicode

// Copying between drives can change a path's case, its slashes and how its accents are encoded.
pub fn normalize(path: Str) -> Text { unicode.name_key(path).replace("\\", "/") }

// A range of a path's bytes.
pub data Span { start: Size, end: Size }

pub fn Span.has(self, at: Size) -> Bool { @start <= at < @end }
pub fn Span.text(self, path: Str) -> Str { path[@start..@end] }

// Where the file's name is, without its folders or its extension.
pub fn name_span(path: Str) -> Span {
  start = if path.find_last('/') is some(slash) { slash + 1 } else { 0 }
  end = if path.find_last('.') is some(dot) and dot > start { dot } else { path.size }
  Span { start, end }
}

// With its dot, or empty if there's none.
pub fn extension(path: Str) -> Str { path[name_span(path).end..] }

// Takes a folder as it was typed. Returns what the path of every file under it begins with.
pub fn folder_prefix(folder: Str) -> Text {
  claim result.ends_with("/")
  claim result == normalize(folder) or result == normalize(folder) + "/"

  prefix = normalize(folder)
  if prefix.ends_with("/") { prefix } else { prefix + "/" }
}

// Takes a path as it was listed. Returns the folders that it's under, from the innermost, each
// spelled as it is there and with its closing slash.
pub fn enclosing_folders(listed: Str) -> List<Str> {
  var folders = List<Str>()
  for at, byte in reverse listed.bytes {
    if byte is '/' | '\\' { folders.push(listed[..at + 1]) }
  }

  folders
}

// Where each folder's name is, from the outermost.
pub fn folder_spans(path: Str) -> List<Span> {
  var spans = List<Span>(), start = 0
  for end, byte in path.bytes {
    if byte == '/' {
      spans.push(Span { start, end })
      start = end + 1
    }
  }

  spans
}

// Anything outside ASCII counts as a letter, so that a word never ends inside a character.
fn is_letter(byte: u8) -> Bool { byte.is_letter() or byte >= 128 }

fn run_end(path: Str, start: Size, belongs: fn(u8) -> Bool) -> Size {
  var end = start
  while end < path.size and belongs(path[end]) { end += 1 }
  end
}

pub fn letters_end(path: Str, start: Size) -> Size { run_end(path, start, is_letter) }
pub fn digits_end(path: Str, start: Size) -> Size { run_end(path, start, byte => byte.is_digit()) }

// The runs of letters and digits together, so "day01/c2" has day01 and c2.
pub fn words(text: Str) -> List<Str> {
  var found = List<Str>(), start = 0
  while start < text.size {
    end = run_end(text, start, byte => is_letter(byte) or byte.is_digit())
    if end > start { found.push(text[start..end]) }
    start = end + 1
  }

  found
}

// A run of letters or of digits. `segment` is the folder or the name that it's in.
pub data Token { span: Span, segment: Span, is_in_name: Bool, is_digits: Bool, number: Int? }

// The tokens of a path's folders and name, so "day01/c2.mov" has day, 01, c and 2.
pub fn tokens(path: Str) -> List<Token> {
  name = name_span(path)
  var found = List<Token>()
  for segment in folder_spans(path) + [name] {
    var start = segment.start
    while start < segment.end {
      is_digits = path[start].is_digit()
      end = if is_digits { digits_end(path, start) } else { letters_end(path, start) }
      if end > start {
        span = Span { start, end }
        number = span.text(path).to_int()
        found.push(Token { span, segment, is_in_name: segment == name, is_digits, number })
      }

      start = max(end, start + 1)
    }
  }

  found
}
