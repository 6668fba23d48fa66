// Finds a clip's name inside a file's, as c0002 is inside sc9_t5_c0002. Names are normalized, and
// have no extension. This is a search's rule. Questions go by `doubts.have_like_names`.
import unicode

// An accent is part of its letter, but the mark that follows an emoji isn't.
fn is_letter_or_digit(char: Char) -> Bool {
  unicode.is_letter(char)
    or unicode.is_digit(char)
    or (unicode.category(char) is :nonspacing_mark | :spacing_mark
      and not unicode.is_default_ignorable(char))
}

// Whether there's a byte at this position, and it's part of a letter or a digit.
fn is_in_word(name: Str, at: Int) -> Bool {
  byte = name.get(at) else return false
  if byte < 128 { return byte.is_letter() or byte.is_digit() }
  name.bytes.decode_char(name.first_bytes(at).size) is some((char, _)) and is_letter_or_digit(char)
}

spec fn stands_at(name: [u8], file_name: Str, start: Int) -> Bool {
  end = start + name.size
  0 <= start < end <= file_name.size
    and file_name.bytes[start..end] == name
    and not is_in_word(file_name, start - 1)
    and not is_in_word(file_name, end)
}

// The file's name contains this one, with no letter or digit touching either end.
pub spec fn stands_in(name: [u8], file_name: Str) -> Bool {
  opaque
  any start in 0..file_name.size { stands_at(name, file_name, start) }
}

// Names to look for. Knowing their sizes by their first bytes, it tries few stretches of a file's
// name.
pub type Finder { names: Set<List<u8>>, sizes: Map<u8, List<Size>> }
  claim every name in @names {
    if name.size > 0 { @sizes.get(name[0]) is some(sizes) and sizes.has(name.size) }
  }

pub spec fn Finder.looks_for(self, name: [u8]) -> Bool { @names.has(name) }

pub fn Finder.new() -> Finder { Finder { names: Set(), sizes: Map() } }

pub fn Finder.add(edit self, name: Str) {
  claim every other: List<u8> {
    @looks_for(other) == (other == name.bytes or (old self).looks_for(other))
  }

  _ = @names.add(name.bytes)
  if name.get(0) is some(first) { @sizes.get_or_insert(first, []).push_unique(name.size) }
}

// Those of the names that a file's name bears.
pub fn Finder.borne_by(self, file_name: Str) -> List<List<u8>> {
  claim every name: List<u8> {
    result.has(name) == (@looks_for(name) and stands_in(name, file_name))
  }

  var borne = Set<List<u8>>()
  for start, first in file_name.bytes {
    invariant every name in borne { @names.has(name) and stands_in(name, file_name) }
    invariant every name in @names {
      every earlier in 0..start {
        if stands_at(name, file_name, earlier) { borne.has(name) }
      }
    }

    prove every name in @names {
      if stands_at(name, file_name, start) { name[0] == first }
    }

    if is_in_word(file_name, start - 1) { continue }
    sizes = @sizes.get(first) else continue
    spec before = borne
    for done, size in sizes {
      invariant every name in borne { @names.has(name) and stands_in(name, file_name) }
      invariant every name in before { borne.has(name) }
      invariant every name in @names {
        if sizes[..done].has(name.size) and stands_at(name, file_name, start) { borne.has(name) }
      }

      end = start + size
      if not (start < end <= file_name.size) or is_in_word(file_name, end) { continue }
      stretch = file_name.bytes[start..end]
      if @names.has(stretch) { _ = borne.add(stretch) }
    }
  }

  borne.keys()
}

pub fn bears(file_name: Str, clip_name: Str) -> Bool {
  claim result == stands_in(clip_name.bytes, file_name)

  var finder = Finder()
  finder.add(clip_name)
  finder.borne_by(file_name).has(clip_name.bytes)
}
