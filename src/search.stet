// Looks in a folder for the files that bear clips' names, wherever they were sorted to.
import ./catalog { Catalog, Match }
import ./names { Finder }
import ./paths
import ./source { Source }

// Why a confirmation can't search a folder.
pub type Obstacle = outside_folder | name_not_borne

pub fn obstacle(folder: Str, clip: Source, file: Source) -> Obstacle? {
  claim (result is none)
    == (file.path.starts_with(paths.folder_prefix(folder))
      and names.stands_in(clip.name.bytes, file.name))

  if not file.path.starts_with(paths.folder_prefix(folder)) { return :outside_folder }
  if not names.bears(file.name, clip.name) { return :name_not_borne }
  none
}

// It serves the clips that have one extension, and looks at the files that have the other and this
// prefix.
pub data Search { prefix: Text, clip_extension: Text, file_extension: Text }

// Keeping to the confirmed match's extensions stops a proxy or a sound from being taken for a
// picture.
pub fn Search.new(folder: Str, clip: Source, file: Source) -> Search {
  Search {
    prefix: paths.folder_prefix(folder),
    clip_extension: paths.extension(clip.path),
    file_extension: paths.extension(file.path),
  }
}

pub fn Search.reaches(self, file: Source) -> Bool {
  file.path.starts_with(@prefix) and paths.extension(file.path) == @file_extension
}

// The file bears a listed clip's name that contains this one, and is longer.
pub spec fn bears_a_longer_name(catalog: Catalog, name: [u8], file: Source) -> Bool {
  opaque
  any listed in catalog.expected {
    listed.name.size > name.size
      and listed.name.bytes.contains(name)
      and names.stands_in(listed.name.bytes, file.name)
  }
}

spec fn Search.could_give(self, catalog: Catalog, rejected: Set<Match>, pair: Match) -> Bool {
  opaque
  clip = catalog.expected.get(pair.clip) else return false
  file = catalog.found.get(pair.file) else return false
  file.path.starts_with(@prefix)
    and names.stands_in(clip.name.bytes, file.name)
    and not bears_a_longer_name(catalog, clip.name.bytes, file)
    and paths.extension(clip.path) == @clip_extension
    and paths.extension(file.path) == @file_extension
    and catalog.is_possible_spec(pair)
    and not rejected.has(pair)
}

spec fn is_exact(catalog: Catalog, pair: Match) -> Bool {
  clip = catalog.expected.get(pair.clip) else return false
  file = catalog.found.get(pair.file) else return false
  source.same_frames(file, clip)
}

// The file is the clip's only candidate: if the search could give it another, then this one has the
// clip's exact frames and that one doesn't.
pub spec fn Search.singles_out(self, catalog: Catalog, rejected: Set<Match>, pair: Match) -> Bool {
  opaque
  @could_give(catalog, rejected, pair) and every other: Match {
    if other.clip == pair.clip and other != pair and @could_give(catalog, rejected, other) {
      is_exact(catalog, pair) and not is_exact(catalog, other)
    }
  }
}

// A match for each of these clips that has exactly one candidate. It isn't told which files are
// linked, since a file counts even while it's another clip's.
pub fn Search.matches(self, catalog: Catalog, rejected: Set<Match>, clips: [Size]) -> List<Match> {
  claim every pair in result {
    clips.has(pair.clip) and @singles_out(catalog, rejected, pair)
  }

  claim every pair: Match {
    if clips.has(pair.clip) and @singles_out(catalog, rejected, pair) { result.has(pair) }
  }

  bearers = @bearers_by_name(catalog)
  var matches = List<Match>()
  for clip in clips {
    wanted = catalog.expected[clip]
    if paths.extension(wanted.path) != @clip_extension { continue }
    files = bearers[wanted.name.bytes]
    if @only_candidate(catalog, rejected, clip, files) is some(file) {
      matches.push(Match { clip, file })
    }
  }

  matches
}

spec fn Search.is_bearer(self, catalog: Catalog, name: [u8], at: Size) -> Bool {
  opaque
  catalog.found.get(at) is some(file)
    and @reaches(file)
    and names.stands_in(name, file.name)
    and not bears_a_longer_name(catalog, name, file)
}

spec fn Search.are_bearers(self, catalog: Catalog, name: [u8], files: [Size]) -> Bool {
  opaque
  every at: Size { files.has(at) == @is_bearer(catalog, name, at) }
}

// For each clip's name, the files within reach that bear it, and no longer one that contains it.
fn Search.bearers_by_name(self, catalog: Catalog) -> Map<List<u8>, List<Size>> {
  claim every clip in catalog.expected {
    result.get(clip.name.bytes) is some(files) and @are_bearers(catalog, clip.name.bytes, files)
  }

  finder = finder_of(catalog)
  var bearers = Map<List<u8>, List<Size>>()
  for done, clip in catalog.expected {
    invariant every listed in catalog.expected[..done] { bearers.has(listed.name.bytes) }
    invariant every name, files in bearers { finder.looks_for(name) and files.is_empty() }

    bearers[clip.name.bytes] = []
  }

  for at, file in catalog.found {
    invariant every listed in catalog.expected { bearers.has(listed.name.bytes) }
    invariant every name, files in bearers {
      finder.looks_for(name) and every other: Size {
        files.has(other) == (other < at and @is_bearer(catalog, name, other))
      }
    }

    if not @reaches(file) { continue }
    borne = longest_names(catalog, finder, file)
    for done, name in borne {
      invariant every listed in catalog.expected { bearers.has(listed.name.bytes) }
      invariant every known, files in bearers {
        finder.looks_for(known) and every other: Size {
          files.has(other)
            == ((other < at and @is_bearer(catalog, known, other))
              or (other == at and borne[..done].has(known)))
        }
      }

      if edit bearers.get(name) is some(files) { files.push(at) }
    }
  }

  bearers
}

spec fn looks_for_listed_names(finder: Finder, catalog: Catalog) -> Bool {
  every name: List<u8> {
    finder.looks_for(name) == any listed in catalog.expected { listed.name.bytes == name }
  }
}

fn finder_of(catalog: Catalog) -> Finder {
  claim looks_for_listed_names(result, catalog)

  var finder = Finder()
  for clip in catalog.expected { finder.add(clip.name) }
  finder
}

// The listed names that a file bears, without any that's part of another of them.
fn longest_names(catalog: Catalog, finder: Finder, file: Source) -> List<List<u8>> {
  proved require looks_for_listed_names(finder, catalog)
  claim every name: List<u8> {
    result.has(name)
      == (finder.looks_for(name)
        and names.stands_in(name, file.name)
        and not bears_a_longer_name(catalog, name, file))
  }

  borne = finder.borne_by(file.name)

  prove every name in borne {
    is_part_of_another(name, borne) == bears_a_longer_name(catalog, name, file)
  }

  borne.filter(name => not is_part_of_another(name, borne))
}

fn is_part_of_another(name: [u8], others: [List<u8>]) -> Bool {
  claim result == any other in others { other.size > name.size and other.contains(name) }

  others.any(other => other.size > name.size and other.contains(name))
}

fn Search.only_candidate(
  self,
  catalog: Catalog,
  rejected: Set<Match>,
  clip: Size,
  bearers: [Size],
) -> Size? {
  proved require clip < catalog.expected.size
    and paths.extension(catalog.expected[clip].path) == @clip_extension
    and @are_bearers(catalog, catalog.expected[clip].name.bytes, bearers)
  claim if result is some(file) { @singles_out(catalog, rejected, Match { clip, file }) }
  claim every pair: Match {
    if pair.clip == clip and @singles_out(catalog, rejected, pair) { result == pair.file }
  }

  usable = bearers.filter(file => {
    pair = Match { clip, file }
    catalog.is_possible(pair) and not rejected.has(pair)
  })

  wanted = catalog.expected[clip].media
  exact = usable.filter(file => catalog.found[file].media.has_same_frames(wanted))
  prove every file: Size {
    usable.has(file) == @could_give(catalog, rejected, Match { clip, file })
  }

  prove every file: Size {
    exact.has(file) == (usable.has(file) and is_exact(catalog, Match { clip, file }))
  }

  candidates = if exact.is_empty() { usable } else { exact }
  first = try candidates.first()
  if candidates.all(file => file == first) { first } else { none }
}
