// Says whether a clip or a file has a tag, which is any text that could be a card's name. Its label
// and its folders always count, and `Source.has_label_or_folder` asks about just those. The
// questions here differ only in when the start of its name counts too, as a001 may in a001_c0002.
//
//   To ask whether                       Use                   A start counts
//   the editor could see the tag         is_visible            always
//   a clip's card may be called that     clip_goes_by          unless two cards' names have it
//   a file is from a given clip's card   file_points_to_clip   unless another card's names have it
//   a file is from the card so called    file_points_to_card   unless another card's names have it
import ./cards
import ./name_starts { Starts }
import ./source { Source }

// The claims about cards all rest on this, so that they share no slip with the code.
spec fn has_tag(source: Source, tag: Str, start_counts: Bool) -> Bool {
  source.label == tag
    or (tag.size > 0
      and (source.folders.has(tag)
        or (start_counts and name_starts.is_named_after_spec(source, tag))))
}

pub spec fn is_visible_spec(source: Source, tag: Str) -> Bool { has_tag(source, tag, true) }

pub fn is_visible(source: Source, tag: Str) -> Bool {
  claim result == (tag.size > 0 and is_visible_spec(source, tag))

  not tag.is_empty()
    and (source.has_label_or_folder(tag) or name_starts.is_named_after(source, tag))
}

pub spec fn clip_goes_by_spec(clip: Source, tag: Str, starts: Starts) -> Bool {
  has_tag(clip, tag, not starts.is_shared(tag))
}

pub fn clip_goes_by(clip: Source, tag: Str, starts: Starts) -> Bool {
  claim result == (tag.size > 0 and clip_goes_by_spec(clip, tag, starts))

  not tag.is_empty()
    and (clip.has_label_or_folder(tag)
      or (name_starts.is_named_after(clip, tag) and not starts.is_shared(tag)))
}

pub spec fn file_points_to_clip_spec(file: Source, tag: Str, clip: Source, starts: Starts) -> Bool {
  has_tag(file, tag, not starts.is_anothers(tag, clip))
}

// `tag` is the clip's label, or one of its folders.
pub fn file_points_to_clip(file: Source, tag: Str, clip: Source, starts: Starts) -> Bool {
  claim result == (tag.size > 0 and file_points_to_clip_spec(file, tag, clip, starts))

  not tag.is_empty()
    and (file.has_label_or_folder(tag)
      or (name_starts.is_named_after(file, tag) and not starts.is_anothers(tag, clip)))
}

// Only claims ask this. The code goes through the file's own tags, instead of trying every card.
pub spec fn file_points_to_card(file: Source, card_name: Str, starts: Starts) -> Bool {
  has_tag(file, card_name, starts.can_name_a_card(card_name))
}

pub spec fn file_has_card_name_spec(file: Source, clip: Source, starts: Starts) -> Bool {
  cards.name_of(clip) is some(name) and file_points_to_clip_spec(file, name, clip, starts)
}

// Whether the file points to the clip by the name of the clip's card.
pub fn file_has_card_name(file: Source, clip: Source, starts: Starts) -> Bool {
  claim if result { file_has_card_name_spec(file, clip, starts) }

  cards.name_of(clip) is some(name) and file_points_to_clip(file, name, clip, starts)
}

// Whether the file points to the clip by one of the clip's folders, `mine`, that isn't in `theirs`.
// Just the innermost of those counts, since an outer one may hold many cards.
pub fn file_has_own_folder(
  file: Source,
  clip: Source,
  mine: [Text],
  theirs: [Text],
  starts: Starts,
) -> Bool {
  claim if result {
    any folder in mine {
      not theirs.has(folder) and file_points_to_clip_spec(file, folder, clip, starts)
    }
  }

  own_folder(mine, theirs) is some(own) and file_points_to_clip(file, mine[own], clip, starts)
}

fn own_folder(mine: [Text], theirs: [Text]) -> Size? {
  claim if result is some(own) { own < mine.size and not theirs.has(mine[own]) }

  // Cards from one camera have the same folders inside, which needn't each be searched for.
  var my_end = mine.size, their_end = theirs.size
  while my_end > 0 and their_end > 0 and mine[my_end - 1] == theirs[their_end - 1] {
    my_end -= 1
    their_end -= 1
  }

  mine[..my_end].find_last_where(folder => not theirs.has(folder))
}
