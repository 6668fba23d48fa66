// The start of a name can say which card it's from, as in A001_C0002. But a card may also be called
// what its camera begins every name with, as in DJI/DJI_0001, so this keeps track of whose names
// have each start.
import ./evidence { Card, Source }

type Holders = nobody | only(Card) | several

// It knows of each listed label and folder, since no other start could name a card.
pub type Starts { holders: Map<Text, Holders> }

pub spec fn has_start(clip: Source, label: Str) -> Bool {
  clip.name == label or evidence.begins_name(clip, label)
}

pub fn Starts.new(clips: [Source]) -> Starts {
  var holders = Map<Text, Holders>()
  for clip in clips {
    if clip.card is some(label) { holders[label] = :nobody }
    for folder in clip.folders { holders[folder] = :nobody }
  }

  for clip in clips {
    card = clip.which_card()
    for end in 1..clip.name.size + 1 {
      if end < clip.name.size and not evidence.is_separator(clip.name[end]) { continue }
      if edit holders.get(clip.name[..end]) is some(held) { held = held.joined_by(card) }
    }
  }

  Starts { holders }
}

fn Holders.joined_by(self, card: Card) -> Holders {
  if self is :nobody or self == :only(card) { :only(card) } else { :several }
}

// Whether two cards' names have this start.
pub fn Starts.is_shared(self, label: Str) -> Bool { @holders.get(label) is some(:several) }

// Whether a name from another card than the clip's has this start.
pub fn Starts.is_anothers(self, label: Str, clip: Source) -> Bool {
  match @holders.get(label) else return false {
    :nobody => false
    :only(card) => card != clip.which_card()
    :several => true
  }
}

// Whether no names have this start but those of one card that's called by it.
pub fn Starts.can_name_a_card(self, label: Str) -> Bool {
  match @holders.get(label) else return true {
    :nobody => true
    :only(card) => card.is_called(label)
    :several => false
  }
}
