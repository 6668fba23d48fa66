// Short ways to write footage in tests.
import ./catalog { Catalog, Match }
import ./footage { Clip, Frame, Length, Media, Use }
import ./linking { Job }

pub fn file(path: Str, start_frame: Frame = 0, length: Length = 100) -> Media {
  Media { path, start_frame, length }
}

pub fn on_card(card: Str, media: Media) -> Media { Media { ..media, card } }

// The edit uses all but ten frames at each end, in a scene that's named after the clip.
pub fn clip(id: Str, media: Media) -> Clip {
  use = Use { scene: id, start_frame: media.start_frame + 10, length: media.length - 20 }
  Clip { id, media, uses: [use] }
}

// The edit uses 50 frames, from 100 after its start, as in the cases that tickets give.
pub fn used_once(id: Str, media: Media) -> Clip {
  Clip { id, media, uses: [Use { scene: id, start_frame: media.start_frame + 100, length: 50 }] }
}

// An exact copy, with /spare in place of /raid.
pub fn backup_of(media: Media) -> Media {
  Media { ..media, path: media.path.replace("/raid", "/spare") }
}

// The clips' ids are their positions.
pub fn job_of(clips: [Media], files: [Media], confirmed: [(Size, Size)] = []) -> Job {
  Job {
    catalog: Catalog(List.filled_by(clips.size, at => clip("{at}", clips[at])), files),
    confirmed: confirmed.map(pair => Match { clip: pair.0, file: pair.1 }),
  }
}

// There are few choices of each kind, so that names, frames and patterns often collide.
pub type Choice = Int where 0 <= it < 3
pub data Drawn { folder: Choice, prefix: Choice, number: Choice, frames: Choice }

pub fn Drawn.media(self) -> Media {
  path = "/{["aa", "bb", "cc/aa"][@folder]}/{["c", "c", "aa_c"][@prefix]}{@number}.mov"
  file(path, [0, 0, 5][@frames], [100, 120, 90][@frames])
}

// The same, but it may state a card: one that a folder is named after, or one that none is.
pub data Labeled { drawn: Drawn, card: Choice? }

pub fn Labeled.media(self) -> Media {
  on_card(["AA", "bb", "zz"][@card else return @drawn.media()], @drawn.media())
}

// Drawn files are often at drawn clips' paths. Respelled, they leave every clip to inference.
pub fn as_is_or_respelled(files: [Media]) -> List<Media> {
  slash = each("/", `\`)
  files.map(found => Media { ..found, path: found.path.replace("/", slash) })
}

// A clip from one of two cards, and what became of a copy that was sorted by hand. Names repeat,
// one may contain another, one file may bear two of them, and the folders nest.
pub data Sorted {
  is_from_b: Bool,
  number: Int where 0 <= it < 6,
  kind: Int where 0 <= it < 6,
  folder: Int where 0 <= it < 6,
  renaming: Int where 0 <= it < 6,
  frames: Int where 0 <= it < 6,
}

fn Sorted.original(self) -> Media {
  start_frame = if @number < 4 { 0 } else { @number * 1000 }
  length = if @is_from_b and @number % 2 == 0 { 104 } else { 100 }
  ending = [".mov", ".mov", ".mov", ".mov", ".WAV", " ok.mov"][@kind]
  file("/o/{if @is_from_b { "B" } else { "A" }}01/C{@number}{ending}", start_frame, length)
}

fn Sorted.sorted_copy(self) -> Media {
  folder = ["/n/Cut/x/", `\n\cut\y\`, "/n/Cut/y/A01/", "/n/Cutaways/", "/n/", "/B01/"][@folder]
  name = ["C#.mov", "T_c#.MOV", "c# ok.mov", "C# C0.mov", "C#.wav", "C#1.mov"][@renaming]
  Media { start_frame, length, .. } = @original()
  file(folder + name.replace("#", "{@number}"), start_frame, length + [0, 0, 0, -2, 2, -4][@frames])
}

// Each of `left` also has a file at its own path, with the frames of its copy.
pub fn sorted_job(shoot: [Sorted], left: [Sorted] = []) -> Job {
  clips = Set.of(shoot.map(item => item.original())).keys()
  files = shoot.map(item => item.sorted_copy())
    + left.map(item => Media { ..item.sorted_copy(), path: item.original().path })
  job_of(clips, Map.of(files, found => (found.path, found)).values())
}
