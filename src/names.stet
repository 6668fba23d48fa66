// Finds a clip's name inside a file's, as c0002 is inside sc9_t5_c0002. Names are normalized, and
// have no extension.
import unicode

// An accent is part of its letter, but the mark that follows an emoji isn't.
fn is_letter_or_digit(char: Char) -> Bool {
  unicode.is_letter(char)
    or unicode.is_digit(char)
    or (unicode.category(char) is :nonspacing_mark | :spacing_mark
      and not unicode.is_default_ignorable(char))
}

// Whether there's a byte at this position, and it's part of a letter or a digit.
fn is_in_word(name: Str, at: Int) -> Bool {
  byte = name.get(at) else return false
  if byte < 128 { return byte.is_letter() or byte.is_digit() }
  name.bytes.decode_char(name.first_bytes(at).size) is some((char, _)) and is_letter_or_digit(char)
}

spec fn stands_at(name: [u8], file_name: Str, start: Int) -> Bool {
  end = start + name.size
  0 <= start < end <= file_name.size
    and file_name.bytes[start..end] == name
    and not is_in_word(file_name, start - 1)
    and not is_in_word(file_name, end)
}

// The file's name contains this one, with no letter or digit touching either end.
pub spec fn stands_in(name: [u8], file_name: Str) -> Bool {
  opaque
  any start in 0..file_name.size { stands_at(name, file_name, start) }
}

// The names that a file's name bears, if they have one of these sizes. Those are the stretches of
// it that no letter or digit touches.
pub fn borne_by(file_name: Str, sizes: [Size]) -> List<[u8]> {
  claim every name in result { stands_in(name, file_name) }
  claim every name: List<u8> {
    if sizes.has(name.size) and stands_in(name, file_name) { result.has(name) }
  }

  var borne = List<[u8]>()
  for start in 0..file_name.size {
    invariant every name: List<u8> {
      every earlier in 0..start {
        if sizes.has(name.size) and stands_at(name, file_name, earlier) { borne.has(name) }
      }
    }

    if is_in_word(file_name, start - 1) { continue }
    for size in sizes {
      end = start + size
      if start < end <= file_name.size and not is_in_word(file_name, end) {
        borne.push(file_name.bytes[start..end])
      }
    }
  }

  borne
}

pub fn bears(file_name: Str, clip_name: Str) -> Bool {
  claim result == stands_in(clip_name.bytes, file_name)

  borne_by(file_name, [clip_name.size]).has(clip_name.bytes)
}
