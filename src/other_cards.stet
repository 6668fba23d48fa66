// Notices a file that seems to be from another card than its clip.
import ./cards
import ./catalog { Catalog, Match }
import ./name_starts { Starts }
import ./source { Source }
import ./tags

// A match between a clip from one card, or folder, and a file that seems to be from another. They
// may be two names for one card, but only the editor can say so.
pub data CardChange { from: Text?, to: Text }

pub fn card_change(catalog: Catalog, pair: Match) -> CardChange? {
  claim if seems_from_another_card(catalog, pair) { result is not none }
  claim if result is some(change) { is_example_of(catalog, pair, change) }

  (clip, file) = (catalog.expected[pair.clip], catalog.found[pair.file])
  to = try foreign_card(catalog, file, clip)
  CardChange { from: cards.name_of(clip).map(name => copy name), to }
}

fn foreign_card(catalog: Catalog, file: Source, clip: Source) -> Str? {
  claim if result is none { not names_a_listed_card(catalog, file, clip) }
  claim if result is none { not is_a_stranger(catalog, file, clip) }
  claim if result is some(card) { is_foreign(catalog, card, file, clip) }

  in_path = foreign_card_in_path(file, clip, catalog.card_names, catalog.starts)
  card = file.label else return in_path
  if clip.label == card or tags.clip_goes_by(clip, card, catalog.starts) { return none }
  if catalog.card_names.has(card) or catalog.folders.has(card) { return card }

  // The edit has no such card, so the files may just be labeled in another way than the clips.
  has_timecode = file.media.has_same_frames(clip.media) and catalog.has_timecode(clip)
  if has_timecode or (tags.file_has_card_name(file, clip, catalog.starts) and in_path is none) {
    none
  } else {
    card
  }
}

// The innermost of `card_names` that the file's path names, and that the clip doesn't go by.
// Whatever lies outside the clip's own card doesn't count.
fn foreign_card_in_path(file: Source, clip: Source, card_names: Set<Text>, starts: Starts) -> Str? {
  claim if result is some(card) {
    card_names.has(card)
      and tags.file_points_to_card(file, card, starts)
      and not tags.clip_goes_by_spec(clip, card, starts)
  }

  claim if result is none {
    every card in card_names {
      card.size == 0
        or file.label == card
        or tags.clip_goes_by_spec(clip, card, starts)
        or not has_card_further_in(file, card, clip, starts)
    }
  }

  own_card = cards.name_of(clip)
  if own_card is some(own)
      and name_starts.is_named_after(file, own)
      and not starts.is_anothers(own, clip) {
    return none
  }

  for end, byte in file.name.bytes {
    if name_starts.is_separator(byte)
        and is_another_listed_card(file.name[..end], clip, card_names, starts)
        and starts.can_name_a_card(file.name[..end]) {
      return file.name[..end]
    }
  }

  innermost = try file.folders.find_last_where(
    folder => own_card == folder or is_another_listed_card(folder, clip, card_names, starts)
  )
  if own_card == file.folders[innermost] { none } else { file.folders[innermost] }
}

fn is_another_listed_card(tag: Str, clip: Source, card_names: Set<Text>, starts: Starts) -> Bool {
  not tag.is_empty() and card_names.has(tag) and not tags.clip_goes_by(clip, tag, starts)
}

pub spec fn seems_from_another_card(catalog: Catalog, pair: Match) -> Bool {
  opaque
  clip = catalog.expected.get(pair.clip) else return false
  file = catalog.found.get(pair.file) else return false
  names_a_listed_card(catalog, file, clip) or is_a_stranger(catalog, file, clip)
}

// The file says that it's from a card that the edit lists, and the clip doesn't.
spec fn names_a_listed_card(catalog: Catalog, file: Source, clip: Source) -> Bool {
  card = file.label else return lies_under_another_card(catalog, file, clip)
  not tags.clip_goes_by_spec(clip, card, catalog.starts)
    and any listed in catalog.expected { listed.label == card or listed.folders.has(card) }
}

spec fn lies_under_another_card(catalog: Catalog, file: Source, clip: Source) -> Bool {
  any listed in catalog.expected {
    cards.name_of(listed) is some(card)
      and has_card_further_in(file, card, clip, catalog.starts)
      and not tags.clip_goes_by_spec(clip, card, catalog.starts)
  }
}

// The file's path has this card, and doesn't have the clip's any further in.
spec fn has_card_further_in(file: Source, card: Str, clip: Source, starts: Starts) -> Bool {
  own_card = cards.name_of(clip) else return tags.file_points_to_card(file, card, starts)
  is_inner_folder = any at in 0..file.folders.size {
    file.folders[at] == card
      and every inner in at..file.folders.size { file.folders[inner] != own_card }
  }

  card.size > 0
    and (not name_starts.is_named_after_spec(file, own_card) or starts.is_anothers(own_card, clip))
    and ((name_starts.is_named_after_spec(file, card) and starts.can_name_a_card(card))
      or is_inner_folder)
}

// The file states a card that the clip doesn't go by, and neither a folder nor a timecode ties
// them.
spec fn is_a_stranger(catalog: Catalog, file: Source, clip: Source) -> Bool {
  has_timecode = source.same_frames(file, clip) and catalog.has_timecode_spec(clip)
  has_folder = tags.file_has_card_name_spec(file, clip, catalog.starts)
    and not lies_under_another_card(catalog, file, clip)
  file.label is some(card)
    and not (tags.clip_goes_by_spec(clip, card, catalog.starts) or has_folder or has_timecode)
}

pub spec fn is_example_of(catalog: Catalog, pair: Match, change: CardChange) -> Bool {
  opaque
  clip = catalog.expected.get(pair.clip) else return false
  file = catalog.found.get(pair.file) else return false
  cards.name_of(clip) == change.from and is_foreign(catalog, change.to, file, clip)
}

// The file states this card, or it's a listed one that its path points to, and the clip doesn't go
// by it.
spec fn is_foreign(catalog: Catalog, card: Str, file: Source, clip: Source) -> Bool {
  is_listed = any listed in catalog.expected { cards.name_of(listed) == card }
  (file.label == card
      or (file.label is none
        and is_listed
        and tags.file_points_to_card(file, card, catalog.starts)))
    and not tags.clip_goes_by_spec(clip, card, catalog.starts)
}

// If the file seems to be from another card, the confirmed match is between the same two cards.
pub spec fn joins_no_new_cards(catalog: Catalog, pair: Match, confirmed: Match) -> Bool {
  opaque
  not seems_from_another_card(catalog, pair) or any change: CardChange {
    is_example_of(catalog, pair, change) and is_example_of(catalog, confirmed, change)
  }
}
