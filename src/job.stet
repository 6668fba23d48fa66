// A project's lists and answers, and what those settle before anything is inferred.
import ./catalog { Catalog, Match }
import ./unmoved

// The lists, and the answers that apply to them. `confirmed` goes from the oldest. `searches` has
// the folder of each confirmation that carries one, as the editor gave it.
pub data Job {
  catalog: Catalog,
  confirmed: List<Match> = [],
  rejected: Set<Match> = Set(),
  searches: Map<Match, Text> = Map(),
}

// Whether the editor could confirm this match, and hasn't rejected it.
pub fn Job.allows(self, pair: Match) -> Bool {
  @catalog.is_possible(pair) and not @rejected.has(pair)
}

// Neither the clip nor the file has been confirmed.
spec fn Job.is_unconfirmed(self, pair: Match) -> Bool {
  every taken in @confirmed { taken.clip != pair.clip and taken.file != pair.file }
}

// The clip hasn't moved, and no answer says otherwise.
pub spec fn Job.is_in_place(self, pair: Match) -> Bool {
  opaque
  unmoved.holds_of(@catalog, pair) and not @rejected.has(pair) and @is_unconfirmed(pair)
}

pub fn Job.in_place(self) -> List<Match> {
  claim every pair: Match { result.has(pair) == @is_in_place(pair) }
  claim every a in result {
    every b in result {
      if a.file == b.file { a == b }
    }
  }

  proof unmoved.a_file_has_one_owner(@catalog)
  clips = Set.of(@confirmed.map(pair => pair.clip))
  files = Set.of(@confirmed.map(pair => pair.file))
  unmoved.matches(@catalog)
    .filter(pair => not (@rejected.has(pair) or clips.has(pair.clip) or files.has(pair.file)))
}

// The match goes ahead of every pattern and search.
pub spec fn Job.is_fixed(self, pair: Match) -> Bool { @confirmed.has(pair) or @is_in_place(pair) }

// What's left for inference: these clips, and every file but those.
pub data Open { clips: List<Size>, taken_files: Set<Size> }

// Neither the clip nor the file is confirmed or in place.
pub spec fn Job.is_open(self, pair: Match) -> Bool {
  opaque
  pair.clip < @catalog.clips.size and every taken: Match {
    if @is_fixed(taken) { taken.clip != pair.clip and taken.file != pair.file }
  }
}

pub spec fn Job.leaves_open(self, among: Open) -> Bool {
  opaque
  every pair: Match {
    @is_open(pair) == (among.clips.has(pair.clip) and not among.taken_files.has(pair.file))
  }
}

pub fn Job.still_open(self) -> Open {
  claim every pair: Match {
    if @is_fixed(pair) { result.taken_files.has(pair.file) }
  }

  claim every file in result.taken_files {
    any pair: Match { @is_fixed(pair) and pair.file == file }
  }

  claim every clip: Size {
    result.clips.has(clip)
      == (clip < @catalog.clips.size and every pair: Match {
        if @is_fixed(pair) { pair.clip != clip }
      })
  }

  fixed = @in_place() + @confirmed
  taken_clips = Set.of(fixed.map(pair => pair.clip))
  var clips = List<Size>()
  for clip in 0..@catalog.clips.size {
    invariant every other: Size {
      clips.has(other) == (other < clip and not taken_clips.has(other))
    }

    if not taken_clips.has(clip) { clips.push(clip) }
  }

  Open { clips, taken_files: Set.of(fixed.map(pair => pair.file)) }
}
