// Short ways to write footage in tests.
import ./catalog { Catalog, Match }
import ./footage { Clip, Frame, Length, Media, Use }
import ./linking { Job }

pub fn file(path: Str, start_frame: Frame = 0, length: Length = 100) -> Media {
  Media { path, start_frame, length }
}

pub fn on_card(card: Str, media: Media) -> Media { Media { ..media, card } }

// The edit uses all but ten frames at each end, in a scene that's named after the clip.
pub fn clip(id: Str, media: Media) -> Clip {
  use = Use { scene: id, start_frame: media.start_frame + 10, length: media.length - 20 }
  Clip { id, media, uses: [use] }
}

// The clips' ids are their positions.
pub fn job_of(clips: [Media], files: [Media], confirmed: [(Size, Size)] = []) -> Job {
  Job {
    catalog: Catalog(List.filled_by(clips.size, at => clip("{at}", clips[at])), files),
    confirmed: confirmed.map(pair => Match { clip: pair.0, file: pair.1 }),
  }
}

// There are few choices of each kind, so that names, frames and patterns often collide.
pub type Choice = Int where 0 <= it < 3
pub data Drawn { folder: Choice, prefix: Choice, number: Choice, frames: Choice }

pub fn Drawn.media(self) -> Media {
  path = "/{["aa", "bb", "cc/aa"][@folder]}/{["c", "c", "aa_c"][@prefix]}{@number}.mov"
  file(path, [0, 0, 5][@frames], [100, 120, 90][@frames])
}

// The same, but it may state a card: one that a folder is named after, or one that none is.
pub data Labeled { drawn: Drawn, card: Choice? }

pub fn Labeled.media(self) -> Media {
  on_card(["AA", "bb", "zz"][@card else return @drawn.media()], @drawn.media())
}
