// Finds a clip's name inside a file's, as c0002 is inside sc9_t5_c0002. Names are normalized, and
// have no extension.
import unicode

// An accent is part of its letter, but the mark that follows an emoji isn't.
fn is_letter_or_digit(char: Char) -> Bool {
  unicode.is_letter(char)
    or unicode.is_digit(char)
    or (unicode.category(char) is :nonspacing_mark | :spacing_mark
      and not unicode.is_default_ignorable(char))
}

// Whether there's a byte at this position, and it's part of a letter or a digit.
fn is_in_word(name: Str, at: Int) -> Bool {
  byte = name.get(at) else return false
  if byte < 128 { return byte.is_letter() or byte.is_digit() }
  name.bytes.decode_char(name.first_bytes(at).size) is some((char, _)) and is_letter_or_digit(char)
}

// The names that a file's name bears, if they have one of these sizes. Those are the stretches of
// it that no letter or digit touches.
pub fn borne_by(file_name: Str, sizes: [Size]) -> List<[u8]> {
  var borne = List<[u8]>()
  for start in 0..file_name.size {
    if is_in_word(file_name, start - 1) { continue }
    for size in sizes {
      end = start + size
      if start < end <= file_name.size and not is_in_word(file_name, end) {
        borne.push(file_name.bytes[start..end])
      }
    }
  }

  borne
}

pub fn bears(file_name: Str, clip_name: Str) -> Bool {
  borne_by(file_name, [clip_name.size]).has(clip_name.bytes)
}
