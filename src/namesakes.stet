// Keeps a file from going to a clip on its name alone, when another card may have a clip of that
// name too.
import ./catalog { Catalog, Match }
import ./footage { Media }
import ./name_starts { Starts }
import ./other_cards { CardChange }
import ./other_frames
import ./source { Source }
import ./tags

// Whether two clips have the same name, and may be from different cards. They're only known not to
// be if they lay side by side, as a picture and its sound do.
pub fn are_namesakes(a: Source, b: Source) -> Bool {
  claim if a.name == b.name and (a.label != b.label or a.folders != b.folders) { result }

  a.name == b.name and not (a.folders == b.folders and a.label == b.label and a.path != b.path)
}

// Whether the file's frames, card or folder point to `clip`, and none of them points to `rival`.
pub fn tells_apart(file: Source, clip: Source, rival: Source, starts: Starts) -> Bool {
  claim if result { has_grounds(file, clip, rival, starts) }

  (clip_fit, rival_fit) = (frame_fit(file, clip), frame_fit(file, rival))
  if clip_fit < rival_fit { return false }
  (clip_fit > rival_fit or has_own_tag(file, clip, rival, starts))
    and not has_own_tag(file, rival, clip, starts)
}

fn frame_fit(file: Source, clip: Source) -> Int {
  if file.media.has_same_frames(clip.media) {
    2
  } else if file.media.overlaps(clip.media) {
    1
  } else {
    0
  }
}

// Whether the file points to `clip` by a label or a folder that `rival` lacks.
fn has_own_tag(file: Source, clip: Source, rival: Source, starts: Starts) -> Bool {
  if clip.label != rival.label
      and clip.label is some(label)
      and tags.file_points_to_clip(file, label, clip, starts) {
    return true
  }

  tags.file_has_own_folder(file, clip, clip.folders, rival.folders, starts)
}

// Choosing `clip` for this file rests on more than a name, and nothing plain speaks against it.
pub spec fn has_grounds(file: Source, clip: Source, rival: Source, starts: Starts) -> Bool {
  has_own_folder = any folder in clip.folders {
    not rival.folders.has(folder) and tags.file_points_to_clip_spec(file, folder, clip, starts)
  }

  (plainly_fits(file, clip, rival, starts) or has_own_folder)
    and not plainly_fits(file, rival, clip, starts)
}

// The file has the frames or the stated card of `clip`, and `rival` doesn't.
spec fn plainly_fits(file: Source, clip: Source, rival: Source, starts: Starts) -> Bool {
  (source.same_frames(file, clip) and not source.same_frames(file, rival))
    or (share_a_frame(file.media, clip.media) and not share_a_frame(file.media, rival.media))
    or (clip.label is some(label)
      and rival.label != label
      and tags.file_points_to_clip_spec(file, label, clip, starts))
}

spec fn share_a_frame(a: Media, b: Media) -> Bool {
  max(a.start_frame, b.start_frame) < min(a.start_frame + a.length, b.start_frame + b.length)
}

pub proof fn no_file_points_both_ways(file: Source, a: Source, b: Source, starts: Starts) {
  claim not (tells_apart(file, a, b, starts) and tells_apart(file, b, a, starts))
}

// Two cards were poured into one folder, and their clips have the same frames.
pub proof fn a_bare_name_tells_nothing(file: Source, clip: Source, rival: Source, starts: Starts) {
  require clip.media.start_frame == rival.media.start_frame, clip.media.length == rival.media.length
  require if clip.label is some(label) { not tags.is_visible(file, label) }
  require every folder in clip.folders { not tags.is_visible(file, folder) }

  claim not tells_apart(file, clip, rival, starts)
}

// Whether something other than a name ties the file to this clip, and not to another card's.
pub fn has_more_than_a_name(catalog: Catalog, pair: Match) -> Bool {
  claim if result { is_told_from_all(catalog, pair) }
  claim if result { has_grounds_against_all(catalog, pair) }
  claim if result { other_frames.is_tied_to_its_card_spec(catalog, pair) }
  claim if is_plain_copy(catalog, pair) { result }

  (clip, file) = (catalog.expected[pair.clip], catalog.found[pair.file])
  other_frames.is_tied_to_its_card(catalog, pair)
    and catalog.clips_by_name[clip.name].all(other => {
      rival = catalog.expected[other]
      other == pair.clip
        or not are_namesakes(clip, rival)
        or tells_apart(file, clip, rival, catalog.starts)
    })
}

pub spec fn is_told_from_all(catalog: Catalog, pair: Match) -> Bool {
  pair.clip < catalog.expected.size
    and pair.file < catalog.found.size
    and every other, rival in catalog.expected {
      if other != pair.clip and are_namesakes(catalog.expected[pair.clip], rival) {
        tells_apart(catalog.found[pair.file], catalog.expected[pair.clip], rival, catalog.starts)
      }
    }
}

// No clip's file is one that could as well be its namesake's, from another folder or card.
pub spec fn has_grounds_against_all(catalog: Catalog, pair: Match) -> Bool {
  opaque
  clip = catalog.expected.get(pair.clip) else return false
  file = catalog.found.get(pair.file) else return false
  every other, rival in catalog.expected {
    may_be_another_card =
      rival.label != clip.label or rival.folders != clip.folders or rival.path == clip.path
    if other != pair.clip and rival.name == clip.name and may_be_another_card {
      has_grounds(file, clip, rival, catalog.starts)
    }
  }
}

// The file has the clip's very frames and no sign of another card, and no other clip has the name.
pub spec fn is_plain_copy(catalog: Catalog, pair: Match) -> Bool {
  opaque
  clip = catalog.expected.get(pair.clip) else return false
  file = catalog.found.get(pair.file) else return false
  source.same_frames(file, clip)
    and (every change: CardChange { not other_cards.is_example_of(catalog, pair, change) })
    and every other, rival in catalog.expected { other == pair.clip or rival.name != clip.name }
}
