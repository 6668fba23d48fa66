// The start of a name can say which card it's from, as in A001_C0002. But a card may also be called
// what its camera begins every name with, as in DJI/DJI_0001, so this keeps track of whose names
// have each start.
import ./evidence { Card, Source }

type Holders = nobody | only(Card) | several

// It knows of each listed label and folder, since no other start could name a card.
pub type Starts { holders: Map<Text, Holders> }

pub spec fn has_start(clip: Source, label: Str) -> Bool {
  opaque
  label.size > 0 and (clip.name == label or evidence.begins_name(clip, label))
}

spec fn Holders.are_of(self, label: Str, clips: [Source]) -> Bool {
  match self {
    :nobody => every clip in clips { not has_start(clip, label) }
    :only(card) => (any clip in clips { has_start(clip, label) }) and every clip in clips {
      if has_start(clip, label) { clip.which_card() == card }
    }
    :several => any a in clips {
      any b in clips {
        has_start(a, label) and has_start(b, label) and a.which_card() != b.which_card()
      }
    }
  }
}

pub spec fn Starts.are_of(self, clips: [Source]) -> Bool {
  opaque
  (every label, held in @holders { held.are_of(label, clips) }) and every clip in clips {
    every label: Text {
      if evidence.is_known_by(clip, label) { @holders.has(label) }
    }
  }
}

pub fn Starts.new(clips: [Source]) -> Starts {
  claim result.are_of(clips)

  var holders = Map<Text, Holders>()
  labels = labels_of(clips)
  for label in labels { holders[label] = :nobody }
  for at, clip in clips {
    invariant every label: Text { holders.has(label) == labels.has(label) }
    invariant every label, held in holders { held.are_of(label, clips[..at]) }

    (card, starts) = (clip.which_card(), starts_among(labels, clip))
    spec before = holders
    for done, label in starts {
      invariant every known: Text { holders.has(known) == labels.has(known) }
      invariant every known, held in before {
        holders.get(known) == if starts[..done].has(known) { held.joined_by(card) } else { held }
      }

      holders[label] = holders[label].joined_by(card)
    }
  }

  Starts { holders }
}

fn labels_of(clips: [Source]) -> Set<Text> {
  claim every clip in clips {
    every label: Text {
      if evidence.is_known_by(clip, label) { result.has(label) }
    }
  }

  var labels = Set<Text>()
  for clip in clips {
    if clip.card is some(label) { _ = labels.add(label) }
    labels.extend(clip.folders)
  }

  labels
}

fn starts_among(labels: Set<Text>, clip: Source) -> List<Text> {
  claim every label: Text {
    result.has(label) == (labels.has(label) and has_start(clip, label))
  }

  var starts = List<Text>()
  for end in 1..clip.name.size + 1 {
    invariant every label: Text {
      starts.has(label) == (labels.has(label) and has_start(clip, label) and label.size < end)
    }

    is_a_start = end == clip.name.size or evidence.is_separator(clip.name[end])
    if is_a_start and labels.has(clip.name[..end]) { starts.push(clip.name[..end]) }
  }

  starts
}

fn Holders.joined_by(self, card: Card) -> Holders {
  if self is :nobody or self == :only(card) { :only(card) } else { :several }
}

// Whether two cards' names have this start.
pub fn Starts.is_shared(self, label: Str) -> Bool { @holders.get(label) is some(:several) }

// Whether a name from another card than the clip's has this start.
pub fn Starts.is_anothers(self, label: Str, clip: Source) -> Bool {
  match @holders.get(label) else return false {
    :nobody => false
    :only(card) => card != clip.which_card()
    :several => true
  }
}

// Whether no names have this start but those of one card that's called by it.
pub fn Starts.can_name_a_card(self, label: Str) -> Bool {
  match @holders.get(label) else return true {
    :nobody => true
    :only(card) => card.is_called(label)
    :several => false
  }
}

// What the index says of a listed label or folder is true of the clips themselves.
pub proof fn a_start_counts_unless_it_is_anothers(
  starts: Starts,
  clips: [Source],
  clip: Source,
  label: Str,
) {
  require starts.are_of(clips), any listed in clips { evidence.is_known_by(listed, label) }

  claim starts.is_anothers(label, clip) == any other in clips {
    has_start(other, label) and not evidence.from_one_card(other, clip)
  }

  claim starts.is_shared(label) == any a in clips {
    any b in clips {
      has_start(a, label) and has_start(b, label) and not evidence.from_one_card(a, b)
    }
  }

  claim if starts.is_shared(label) { not starts.can_name_a_card(label) }
  claim if clip.origin() == label and not starts.is_anothers(label, clip) {
    starts.can_name_a_card(label)
  }

  claim if starts.can_name_a_card(label) {
    every other in clips {
      if has_start(other, label) { other.origin() == label }
    }
  }
}
