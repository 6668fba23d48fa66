// Files that were sorted by hand suggest thousands of patterns, and few of them lead anywhere. A
// sieve finds the clips that a pattern is worth trying on, by working out the hash of each new path
// without building it. If two hashes collide, that only costs a try.
import ./catalog { Catalog }
import ./pattern { Part, Piece }

const base: u64 = 0x9e37_79b9_7f4a_7c15

// A polynomial hash of some text. `scale` is `base` to the power of the text's size.
data Hashed { hash: u64 = 0, scale: u64 = 1 }

fn Hashed.prepend(edit self, byte: u8) {
  @hash = @hash +% u64(byte) *% @scale
  @scale = @scale *% base
}

fn Hashed.new(text: Str) -> Hashed {
  var hashed = Hashed {}
  for byte in reverse text.bytes { hashed.prepend(byte) }
  hashed
}

// The same as `Hashed(number.zero_pad(width))`.
fn Hashed.of_number(number: Int, width: Size) -> Hashed {
  require number >= 0

  var hashed = Hashed {}, rest = number, digits = 0
  while rest > 0 or digits < max(width, 1) {
    hashed.prepend('0' + u8(rest % 10))
    rest /= 10
    digits += 1
  }

  hashed
}

// Takes the hash of some other text, and returns its hash once this text is added to it.
fn Hashed.added_to(self, hash: u64) -> u64 { hash *% @scale +% @hash }

pub fn file_hashes(catalog: Catalog) -> Set<u64> {
  Set.of(catalog.found.map(file => Hashed(file.path).hash))
}

// What a clip's path has in one slot.
data Filling { text: Hashed, number: Int? }

// The clips whose paths have one shape, each with its fillings.
pub type Sieve { clips: List<(Size, List<Filling>)> }

pub fn Sieve.new(catalog: Catalog, shape: [Part], clips: [Size]) -> Sieve {
  var sieve = Sieve { clips: [] }
  for clip in clips {
    path = catalog.expected[clip].path
    spans = pattern.fill_slots(shape, path) else continue
    fillings =
      spans.map(span => Filling { text: Hashed(span.text(path)), number: span.text(path).to_int() })
    sieve.clips.push((clip, fillings))
  }

  sieve
}

// Takes the `to` of a pattern from the sieve's shape. Returns every clip that it puts where one of
// the files is, and rarely another.
pub fn Sieve.clips_for(self, to: [Piece], files: Set<u64>) -> List<Size> {
  fixed = to.map(piece => if piece is :text(text) { Hashed(text) } else { Hashed {} })
  var passed = List<Size>()
  for (clip, fillings) in @clips {
    if new_path_hash(to, fixed, fillings) is some(hash) and files.has(hash) { passed.push(clip) }
  }

  passed
}

// This has to follow `Pattern.apply`. `fixed` has the hash of each piece that's text.
fn new_path_hash(to: [Piece], fixed: [Hashed], fillings: [Filling]) -> u64? {
  var hash: u64 = 0
  for at, piece in to {
    next = match piece {
      :text(_) => fixed[at]
      :kept(slot) => fillings[slot].text
      :renumbered(slot, change) =>
        Hashed.of_number(try change.shift(try fillings[slot].number), change.width)
    }

    hash = next.added_to(hash)
  }

  hash
}
