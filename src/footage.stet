// The clips that an edit expects, the files that were found, and which file may stand for which
// clip.
import json { Json }
import ./paths

pub type Label = Text where 1 <= it.size <= 200
pub type MediaPath = Text where 1 <= it.size <= 1_024

// This is centuries of footage, and any JSON reader holds it exactly.
const max_frame = 1_000_000_000_000

pub type Frame = Int where 0 <= it <= max_frame
pub type Length = Int where 1 <= it <= max_frame

// A file, either as it was found or as the edit remembers it. `card` is its camera card, if known.
pub data Media { path: MediaPath, card: Label? = none, start_frame: Frame, length: Length }

// A stretch of a clip that a scene shows. Its frames are numbered as the clip's are.
pub data Use { scene: Label, start_frame: Frame, length: Length }

// A path can't identify a clip, since every card may have been mounted at the same place.
pub data Clip { id: Label, media: Media, uses: List<Use> }

pub Media is Json
pub Clip is Json

pub spec fn has_frames(file: Media, start_frame: Int, length: Int) -> Bool {
  every frame in start_frame..start_frame + length { 0 <= frame - file.start_frame < file.length }
}

spec fn has_every_needed_frame(file: Media, clip: Clip) -> Bool {
  (every use in clip.uses { has_frames(file, use.start_frame, use.length) })
    and (clip.uses.size > 0 or has_frames(file, clip.media.start_frame, clip.media.length))
}

pub spec fn state_different_cards(a: Media, b: Media) -> Bool {
  a.card_key() is some(first) and b.card_key() is some(second) and first != second
}

pub spec fn state_the_same_card(a: Media, b: Media) -> Bool {
  a.card_key() is not none and a.card_key() == b.card_key()
}

// What has to be true of every link, whether it's confirmed or inferred.
pub spec fn can_stand_for(file: Media, clip: Clip) -> Bool {
  has_every_needed_frame(file, clip) and not state_different_cards(file, clip.media)
}

fn Media.end(self) -> Int { @start_frame + @length }

fn Media.holds(self, start_frame: Frame, length: Length) -> Bool {
  claim result == has_frames(self, start_frame, length)

  @start_frame <= start_frame and start_frame + length <= @end()
}

// The editor may yet cut in any part of a clip that no scene uses, so that needs all of its frames.
pub fn Media.covers(self, clip: Clip) -> Bool {
  claim result == has_every_needed_frame(self, clip)

  if clip.uses.is_empty() { return @holds(clip.media.start_frame, clip.media.length) }
  clip.uses.all(use => @holds(use.start_frame, use.length))
}

pub fn Media.has_same_frames(self, other: Media) -> Bool {
  @start_frame == other.start_frame and @length == other.length
}

pub fn Media.overlaps(self, other: Media) -> Bool {
  @start_frame < other.end() and other.start_frame < @end()
}

pub fn Media.lies_within(self, original: Media) -> Bool { original.holds(@start_frame, @length) }

// Whether it could be a copy of `original` with its head trimmed, and perhaps its tail.
pub fn Media.is_cut_from(self, original: Media) -> Bool {
  @start_frame > original.start_frame and @end() <= original.end()
}

// Cards are only ever compared in this form, which is also that of a folder that's named after one.
pub fn Media.card_key(self) -> Text? {
  claim if result is some(key) { key.size > 0 }
  claim if @card is some(label) and paths.normalize(label).size > 0 {
    result == paths.normalize(label)
  } else {
    result is none
  }

  key = paths.normalize(try @card)
  if key.is_empty() { none } else { key }
}

// Takes two card keys. A card that isn't stated differs from none.
pub fn cards_differ(a: Text?, b: Text?) -> Bool { a is not none and b is not none and a != b }

pub fn Media.is_from_another_card(self, other: Media) -> Bool {
  claim result == state_different_cards(self, other)

  cards_differ(@card_key(), other.card_key())
}

// Why a file can't be a clip's, whoever says that it is.
pub type Mismatch = missing_frames | other_card

pub fn mismatch(clip: Clip, file: Media) -> Mismatch? {
  claim (result is none) == can_stand_for(file, clip)

  if not file.covers(clip) { return :missing_frames }
  if file.is_from_another_card(clip.media) { return :other_card }
  none
}
