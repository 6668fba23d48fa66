// The lists that scenes in several files start from.
import server/scenarios { TestClient }
import ../footage { Clip, Media }
import ../samples { clip, file, used_once }
import ./steps { submit, with_lists }

// Clips 1 to 4, which were moved from this folder and renamed.
fn moved_clips(folder: Str) -> List<Clip> {
  List.filled_by(4, at => clip("{at + 1}", file("/{folder}/C{at + 1}.mp4", at * 1000)))
}

// Their copies. The third's was cut short, and the fourth's is lost.
fn moved_files() -> List<Media> {
  [file("/new/C1.mov"), file("/new/C2.mov", 1000), file("/new/C3.mov", 2000, 50)]
}

// The clips' folder is named after the client, so that a reply shows whose list it has.
pub fn submit_moved_clips(client: TestClient, project: Str) {
  submit(client, project, moved_clips(client.name), moved_files())
}

pub fn with_moved_clips(scenario: fn(TestClient, Str)) {
  with_lists(moved_clips("ann"), moved_files(), scenario)
}

// Clips a to d, in these folders.
pub fn four_clips(folders: [Str]) -> List<Clip> {
  List.filled_by(4, at => {
    media = file("/raid/{folders[at]}/C000{at + 1}.MP4", 1000 + at * 4000, 500)
    used_once(["a", "b", "c", "d"][at], media)
  })
}

// Runs a scene with these files, and clips a and b from card A001, and c and d from B001.
pub fn with_two_cards(files: List<Media>, scenario: fn(TestClient, Str)) {
  with_lists(four_clips(["A001", "A001", "B001", "B001"]), files, scenario)
}
