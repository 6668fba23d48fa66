// A clip's or a file's media, with its path normalized and taken apart.
import ./footage { Media }
import ./paths

// `label` is the card that its list states for it, if any.
pub type Source {
  pub readonly media: Media,
  pub readonly path: Text,
  pub readonly name: Text,
  pub readonly folders: List<Text>,
  pub readonly label: Text?,
}
  claim @label == @media.card_key()

pub fn Source.new(media: Media) -> Source {
  claim result.media == media

  path = paths.normalize(media.path)
  Source {
    media,
    name: paths.name_span(path).text(path),
    folders: paths.folder_spans(path).map(span => copy span.text(path)),
    label: media.card_key(),
    path,
  }
}

// Cards and drives take turns at one mount point, so a file's says nothing about its card, and is
// left out of its folders.
pub fn Source.of_file(media: Media) -> Source {
  claim result.media == media

  var file = Source(media)
  file.folders.remove_range(0, mount_depth(file.folders))
  file
}

fn mount_depth(folders: [Text]) -> Size {
  match folders {
    ["", "volumes" | "media" | "mnt", ..] => 2
    [drive, ..] if drive.size == 2 and drive.ends_with(":") => 1
    else => 0
  }
}

pub spec fn same_frames(a: Source, b: Source) -> Bool {
  a.media.start_frame == b.media.start_frame and a.media.length == b.media.length
}

pub spec fn Source.has_label_or_folder_spec(self, tag: Str) -> Bool {
  @label == tag or @folders.has(tag)
}

pub fn Source.has_label_or_folder(self, tag: Str) -> Bool { @label == tag or @folders.has(tag) }
