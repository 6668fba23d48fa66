// The start of a name can say which card it's from, as in A001_C0002. But a card may also be called
// what its camera begins every name with, as in DJI/DJI_0001, so this keeps track of whose names
// have each start.
import ./cards { Card }
import ./source { Source }

pub spec fn is_named_after_spec(source: Source, tag: Str) -> Bool {
  source.name.size > tag.size
    and source.name.starts_with(tag)
    and source.name[tag.size] is '_' | '-' | ' ' | '.'
}

// Whether its name begins with the tag, and goes on after a separator.
pub fn is_named_after(source: Source, tag: Str) -> Bool {
  claim result == is_named_after_spec(source, tag)

  source.name.starts_with(tag) and source.name.get(tag.size) is some(next) and is_separator(next)
}

pub fn is_separator(byte: u8) -> Bool { byte is '_' | '-' | ' ' | '.' }

// The cards whose names have one start.
type Holders = nobody | only(Card) | several

// It knows of each listed tag, since no other start could name a card.
pub type Starts { holders: Map<Text, Holders> }

pub spec fn has_start(clip: Source, tag: Str) -> Bool {
  opaque
  tag.size > 0 and (clip.name == tag or is_named_after_spec(clip, tag))
}

spec fn Holders.are_of(self, tag: Str, clips: [Source]) -> Bool {
  match self {
    :nobody => every clip in clips { not has_start(clip, tag) }
    :only(card) => (any clip in clips { has_start(clip, tag) }) and every clip in clips {
      if has_start(clip, tag) { cards.card_of(clip) == card }
    }
    :several => any a in clips {
      any b in clips {
        has_start(a, tag) and has_start(b, tag) and cards.card_of(a) != cards.card_of(b)
      }
    }
  }
}

pub spec fn Starts.are_of(self, clips: [Source]) -> Bool {
  opaque
  (every tag, held in @holders { held.are_of(tag, clips) }) and every clip in clips {
    every tag: Text {
      if clip.has_label_or_folder_spec(tag) { @holders.has(tag) }
    }
  }
}

pub fn Starts.new(clips: [Source]) -> Starts {
  claim result.are_of(clips)

  var holders = Map<Text, Holders>()
  tags = tags_of(clips)
  for tag in tags { holders[tag] = :nobody }
  for at, clip in clips {
    invariant every tag: Text { holders.has(tag) == tags.has(tag) }
    invariant every tag, held in holders { held.are_of(tag, clips[..at]) }

    (card, starts) = (cards.card_of(clip), starts_among(tags, clip))
    spec before = holders
    for done, tag in starts {
      invariant every known: Text { holders.has(known) == tags.has(known) }
      invariant every known, held in before {
        holders.get(known) == if starts[..done].has(known) { held.joined_by(card) } else { held }
      }

      holders[tag] = holders[tag].joined_by(card)
    }
  }

  Starts { holders }
}

fn tags_of(clips: [Source]) -> Set<Text> {
  claim every clip in clips {
    every tag: Text {
      if clip.has_label_or_folder_spec(tag) { result.has(tag) }
    }
  }

  var tags = Set<Text>()
  for clip in clips {
    if clip.label is some(label) { _ = tags.add(label) }
    tags.extend(clip.folders)
  }

  tags
}

fn starts_among(tags: Set<Text>, clip: Source) -> List<Text> {
  claim every tag: Text { result.has(tag) == (tags.has(tag) and has_start(clip, tag)) }

  var starts = List<Text>()
  for end in 1..clip.name.size + 1 {
    invariant every tag: Text {
      starts.has(tag) == (tags.has(tag) and has_start(clip, tag) and tag.size < end)
    }

    is_a_start = end == clip.name.size or is_separator(clip.name[end])
    if is_a_start and tags.has(clip.name[..end]) { starts.push(clip.name[..end]) }
  }

  starts
}

fn Holders.joined_by(self, card: Card) -> Holders {
  if self is :nobody or self == :only(card) { :only(card) } else { :several }
}

// Whether two cards' names have this start.
pub fn Starts.is_shared(self, tag: Str) -> Bool { @holders.get(tag) is some(:several) }

// Whether a name from another card than the clip's has this start.
pub fn Starts.is_anothers(self, tag: Str, clip: Source) -> Bool {
  match @holders.get(tag) else return false {
    :nobody => false
    :only(card) => card != cards.card_of(clip)
    :several => true
  }
}

// Whether no names have this start but those of one card that's called by it.
pub fn Starts.can_name_a_card(self, tag: Str) -> Bool {
  match @holders.get(tag) else return true {
    :nobody => true
    :only(card) => card.is_called(tag)
    :several => false
  }
}

// What the index says of a listed tag is true of the clips themselves.
pub proof fn a_start_counts_unless_it_is_anothers(
  starts: Starts,
  clips: [Source],
  clip: Source,
  tag: Str,
) {
  require starts.are_of(clips), any listed in clips { listed.has_label_or_folder_spec(tag) }

  claim starts.is_anothers(tag, clip) == any other in clips {
    has_start(other, tag) and not cards.from_one_card(other, clip)
  }

  claim starts.is_shared(tag) == any a in clips {
    any b in clips {
      has_start(a, tag) and has_start(b, tag) and not cards.from_one_card(a, b)
    }
  }

  claim if starts.is_shared(tag) { not starts.can_name_a_card(tag) }
  claim if cards.name_of(clip) == tag and not starts.is_anothers(tag, clip) {
    starts.can_name_a_card(tag)
  }

  claim if starts.can_name_a_card(tag) {
    every other in clips {
      if has_start(other, tag) { cards.name_of(other) == tag }
    }
  }
}
