// What the editor takes away: the relinking table, and the scenes that are still missing pictures.
import csv { Csv }
import ./catalog { Catalog, Match }
import ./footage { Clip }
import ./lessons
import ./link { Link }

pub type Status = in_place | confirmed | inferred | unlinked

// `frame_offset` turns a position in the old file into the same picture's position in the new one.
// `confirmation` is the id of the answer that the link follows from, unless it's in place.
pub data Row is Csv {
  clip: Text,
  old_path: Text,
  status: Status = :unlinked,
  new_path: Text? = none,
  frame_offset: Int? = none,
  confirmation: Text? = none,
  pattern: Text? = none,
}

spec fn shows(row: Row, catalog: Catalog, clip: Int, link: Link?) -> Bool {
  row.clip == catalog.clips.get(clip)?.id and match link {
    some(made) =>
      row.new_path is some(path) and catalog.found.get(made.pair.file)?.media.path == path
    none => row.new_path is none
  }
}

// The row says how the link came about, and where the clip's first frame falls in the file.
spec fn explains(row: Row, catalog: Catalog, link: Link?, answer_ids: Map<Match, Text>) -> Bool {
  made = link else return row.status is :unlinked and row.confirmation is none
  clip = catalog.clips.get(made.pair.clip) else return false
  file = catalog.found.get(made.pair.file) else return false
  has_basis = match made.basis {
    :in_place => row.status is :in_place and row.confirmation is none and row.pattern is none
    :confirmed => row.status is :confirmed and cites(row, answer_ids, made.pair)
    :by_pattern(yes) | :by_search(yes) => row.status is :inferred and cites(row, answer_ids, yes)
  }

  has_basis
    and row.frame_offset is some(offset)
    and file.media.start_frame + offset == clip.media.start_frame
}

spec fn cites(row: Row, answer_ids: Map<Match, Text>, yes: Match) -> Bool {
  row.confirmation is some(id) and answer_ids.get(yes) == id
}

// A row for each clip, in the order that they were listed. `answer_ids` and `searches` give each
// confirmation's id and folder.
pub fn relinking_table(
  catalog: Catalog,
  links: Map<Size, Link>,
  answer_ids: Map<Match, Text>,
  searches: Map<Match, Text>,
) -> List<Row> {
  claim result.size == catalog.clips.size
  claim every at, row in result { shows(row, catalog, at, links.get(at)) }
  claim every at, row in result {
    if links.get(at) is none or links.get(at)?.pair.clip == at {
      explains(row, catalog, links.get(at), answer_ids)
    }
  }

  var rows = List<Row>()
  for at, clip in catalog.clips {
    var row = Row { clip: clip.id, old_path: clip.media.path }
    if links.get(at) is some(link) {
      file = catalog.found[link.pair.file].media
      row.new_path = file.path
      row.frame_offset = clip.media.start_frame - file.start_frame
      match link.basis {
        :in_place => row.status = :in_place
        :confirmed => {
          row.status = :confirmed
          row.confirmation = answer_ids[link.pair]
          row.pattern = lessons.lesson_of(catalog, link.pair).pattern.describe()
        }
        :by_pattern(yes) => {
          row.status = :inferred
          row.confirmation = answer_ids[yes]
          row.pattern = lessons.lesson_of(catalog, yes).pattern.describe()
        }
        :by_search(yes) => {
          row.status = :inferred
          row.confirmation = answer_ids[yes]
          row.pattern = "search {searches[yes]}"
        }
      }
    }

    rows.push(row)
  }

  rows
}

// Frames that a scene shows, and that have no file.
pub data Gap { clip: Text, start_frame: Int, length: Int }

pub fn gaps_by_scene(clips: [Clip], links: Map<Size, Link>) -> Map<Text, List<Gap>> {
  claim every scene: Text {
    result.has(scene) == any at in 0..clips.size {
      not links.has(at) and clips[at].uses.any(use => use.scene == scene)
    }
  }

  var scenes = Map<Text, List<Gap>>()
  for at, clip in clips {
    if links.has(at) { continue }
    for use in clip.uses {
      gap = Gap { clip: clip.id, start_frame: use.start_frame, length: use.length }
      scenes.get_or_insert(use.scene, []).push(gap)
    }
  }

  scenes
}
