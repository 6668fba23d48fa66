// What a file says, apart from its name, about which of two clips it is.
import ./cards
import ./footage { Media }
import ./name_starts { Starts }
import ./source { Source }
import ./tags

// The file's path has this card, and doesn't have the clip's any further in.
pub spec fn bears_closer(file: Source, card: Str, clip: Source, starts: Starts) -> Bool {
  origin = cards.name_of(clip) else return tags.file_points_to_card(file, card, starts)
  is_inner_folder = any at in 0..file.folders.size {
    file.folders[at] == card
      and every inner in at..file.folders.size { file.folders[inner] != origin }
  }

  card.size > 0
    and (not name_starts.is_named_after_spec(file, origin) or starts.is_anothers(origin, clip))
    and ((name_starts.is_named_after_spec(file, card) and starts.can_name_a_card(card))
      or is_inner_folder)
}

spec fn share_a_frame(a: Media, b: Media) -> Bool {
  max(a.start_frame, b.start_frame) < min(a.start_frame + a.length, b.start_frame + b.length)
}

// The file has the frames or the stated card of `clip`, and `rival` doesn't.
spec fn plainly_fits(file: Source, clip: Source, rival: Source, starts: Starts) -> Bool {
  (source.same_frames(file, clip) and not source.same_frames(file, rival))
    or (share_a_frame(file.media, clip.media) and not share_a_frame(file.media, rival.media))
    or (clip.label is some(card)
      and rival.label != card
      and tags.file_points_to_clip_spec(file, card, clip, starts))
}

// Choosing `clip` for this file rests on more than a name, and nothing plain speaks against it.
pub spec fn has_grounds(file: Source, clip: Source, rival: Source, starts: Starts) -> Bool {
  has_own_folder = any folder in clip.folders {
    not rival.folders.has(folder) and tags.file_points_to_clip_spec(file, folder, clip, starts)
  }

  (plainly_fits(file, clip, rival, starts) or has_own_folder)
    and not plainly_fits(file, rival, clip, starts)
}

// Whether two clips have the same name, and may be from different cards. They're only known not to
// be if they lay side by side, as a picture and its sound do.
pub fn are_namesakes(a: Source, b: Source) -> Bool {
  claim if a.name == b.name and (a.label != b.label or a.folders != b.folders) { result }

  a.name == b.name and not (a.folders == b.folders and a.label == b.label and a.path != b.path)
}

// Whether the file's frames, card or folder point to `clip`, and none of them points to `rival`.
pub fn tells_apart(file: Source, clip: Source, rival: Source, starts: Starts) -> Bool {
  claim if result { has_grounds(file, clip, rival, starts) }

  (clip_fit, rival_fit) = (frame_fit(file, clip), frame_fit(file, rival))
  if clip_fit < rival_fit { return false }
  (clip_fit > rival_fit or has_own_tag(file, clip, rival, starts))
    and not has_own_tag(file, rival, clip, starts)
}

pub proof fn no_file_points_both_ways(file: Source, a: Source, b: Source, starts: Starts) {
  claim not (tells_apart(file, a, b, starts) and tells_apart(file, b, a, starts))
}

// Two cards were poured into one folder, and their clips have the same frames.
pub proof fn a_bare_name_tells_nothing(file: Source, clip: Source, rival: Source, starts: Starts) {
  require clip.media.start_frame == rival.media.start_frame, clip.media.length == rival.media.length
  require if clip.label is some(card) { not tags.is_visible(file, card) }
  require every folder in clip.folders { not tags.is_visible(file, folder) }

  claim not tells_apart(file, clip, rival, starts)
}

fn frame_fit(file: Source, clip: Source) -> Int {
  if file.media.has_same_frames(clip.media) {
    2
  } else if file.media.overlaps(clip.media) {
    1
  } else {
    0
  }
}

// Whether the file points to `clip` by a label or a folder that `rival` lacks.
fn has_own_tag(file: Source, clip: Source, rival: Source, starts: Starts) -> Bool {
  if clip.label != rival.label
      and clip.label is some(card)
      and tags.file_points_to_clip(file, card, clip, starts) {
    return true
  }

  tags.file_has_own_folder(file, clip, clip.folders, rival.folders, starts)
}

// The innermost of `card_names` that the file's path names, and that the clip doesn't go by.
// Whatever lies outside the clip's own card doesn't count.
pub fn foreign_card_in_path(
  file: Source,
  clip: Source,
  card_names: Set<Text>,
  starts: Starts,
) -> Str? {
  claim if result is some(card) {
    card_names.has(card)
      and tags.file_points_to_card(file, card, starts)
      and not tags.clip_goes_by_spec(clip, card, starts)
  }

  claim if result is none {
    every card in card_names {
      card.size == 0
        or file.label == card
        or tags.clip_goes_by_spec(clip, card, starts)
        or not bears_closer(file, card, clip, starts)
    }
  }

  origin = cards.name_of(clip)
  if origin is some(own)
      and name_starts.is_named_after(file, own)
      and not starts.is_anothers(own, clip) {
    return none
  }

  for end, byte in file.name.bytes {
    if name_starts.is_separator(byte)
        and is_foreign(file.name[..end], clip, card_names, starts)
        and starts.can_name_a_card(file.name[..end]) {
      return file.name[..end]
    }
  }

  innermost = try file.folders.find_last_where(
    folder => origin == folder or is_foreign(folder, clip, card_names, starts)
  )
  if origin == file.folders[innermost] { none } else { file.folders[innermost] }
}

fn is_foreign(label: Str, clip: Source, card_names: Set<Text>, starts: Starts) -> Bool {
  not label.is_empty() and card_names.has(label) and not tags.clip_goes_by(clip, label, starts)
}
