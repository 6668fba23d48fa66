// Short ways to write footage in tests.
import ./catalog { Catalog, Match }
import ./footage { Clip, Frame, Length, Media, Use }
import ./job { Job }

pub fn file(path: Str, start_frame: Frame = 0, length: Length = 100) -> Media {
  Media { path, start_frame, length }
}

pub fn on_card(card: Str, media: Media) -> Media { Media { ..media, card } }

// The edit uses all but ten frames at each end, in a scene that's named after the clip.
pub fn clip(id: Str, media: Media) -> Clip {
  use = Use { scene: id, start_frame: media.start_frame + 10, length: media.length - 20 }
  Clip { id, media, uses: [use] }
}

// The edit uses 50 frames, from 100 after its start, as in the cases that tickets give.
pub fn used_once(id: Str, media: Media) -> Clip {
  Clip { id, media, uses: [Use { scene: id, start_frame: media.start_frame + 100, length: 50 }] }
}

// An exact copy, with /spare in place of /raid.
pub fn backup_of(media: Media) -> Media {
  Media { ..media, path: media.path.replace("/raid", "/spare") }
}

// The clips' ids are their positions.
pub fn job_of(clips: [Media], files: [Media], confirmed: [(Size, Size)] = []) -> Job {
  Job {
    catalog: Catalog(List.filled_by(clips.size, at => clip("{at}", clips[at])), files),
    confirmed: confirmed.map(pair => Match { clip: pair.0, file: pair.1 }),
  }
}
