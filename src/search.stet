// Looks in a folder for the files that bear clips' names, wherever they were sorted to.
import ./catalog { Catalog, Match }
import ./evidence { Source }
import ./names
import ./paths

// Why a confirmation can't search a folder.
pub type Obstacle = outside_folder | name_not_borne

pub fn obstacle(folder: Str, clip: Source, file: Source) -> Obstacle? {
  if not file.path.starts_with(paths.folder_prefix(folder)) { return :outside_folder }
  if not names.bears(file.name, clip.name) { return :name_not_borne }
  none
}

// It looks at the files whose paths have this prefix and extension.
pub data Search { prefix: Text, extension: Text }

// Keeping to the confirmed file's extension stops a proxy from being taken for an original.
pub fn Search.new(folder: Str, confirmed: Source) -> Search {
  Search { prefix: paths.folder_prefix(folder), extension: paths.extension(confirmed.path) }
}

pub fn Search.reaches(self, file: Source) -> Bool {
  file.path.starts_with(@prefix) and paths.extension(file.path) == @extension
}

// A match for each of these clips that has exactly one candidate. It isn't told which files are
// linked, since a file counts even while it's another clip's.
pub fn Search.matches(self, catalog: Catalog, rejected: Set<Match>, clips: [Size]) -> List<Match> {
  bearers = @bearers_by_name(catalog)
  var matches = List<Match>()
  for clip in clips {
    files = bearers[catalog.expected[clip].name.bytes]
    if only_candidate(catalog, rejected, clip, files) is some(file) {
      matches.push(Match { clip, file })
    }
  }

  matches
}

// For each clip's name, the files within reach that bear it. One that bears it twice is there
// twice.
fn Search.bearers_by_name(self, catalog: Catalog) -> Map<List<u8>, List<Size>> {
  var bearers = Map<List<u8>, List<Size>>(), sizes = List<Size>()
  for clip in catalog.expected {
    bearers[clip.name.bytes] = []
    sizes.push_unique(clip.name.size)
  }

  for at, file in catalog.found {
    if not @reaches(file) { continue }
    for name in names.borne_by(file.name, sizes) {
      if edit bearers.get(name) is some(files) { files.push(at) }
    }
  }

  bearers
}

fn only_candidate(catalog: Catalog, rejected: Set<Match>, clip: Size, bearers: [Size]) -> Size? {
  usable = bearers.filter(file => {
    pair = Match { clip, file }
    catalog.is_possible(pair) and not rejected.has(pair)
  })

  wanted = catalog.expected[clip].media
  exact = usable.filter(file => catalog.found[file].media.has_same_frames(wanted))
  candidates = if exact.is_empty() { usable } else { exact }
  first = try candidates.first()
  if candidates.all(file => file == first) { first } else { none }
}
