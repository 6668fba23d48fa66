// A clip's link to a file, and how it came about.
import ./catalog { Match }

// The last two are inferred, and give the confirmed match that they follow from.
pub type Basis = in_place | confirmed | by_pattern(Match) | by_search(Match)

pub data Link { pair: Match, basis: Basis }

pub spec fn Link.inferred_from(self) -> Match? {
  match @basis {
    :in_place | :confirmed => none
    :by_pattern(yes) | :by_search(yes) => yes
  }
}

pub spec fn Link.is_from(self, confirmations: [Match]) -> Bool {
  @inferred_from() is some(yes) and confirmations.has(yes)
}
