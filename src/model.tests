// A plain version of NOTES.md's rules, for one small shoot. It calls none of the service's code.
// Clips 0 to 2 are from card A, and clip 3 is a namesake of clip 0 from card B, with equal frames.
// Clip 4 is from card C, which was read where A was. Each name may have been copied to two drives,
// and may be back at home, where A and C were read.
import ./answer { Verdict }
import ./footage { Clip, Media, Use }

pub type ClipNumber = Int where 0 <= it < 5
const cards: List<Text> = ["A", "A", "A", "B", "C"]
const names = [0, 1, 2, 0, 3]

pub type Drive = one | two | home
pub data Place { drive: Drive, name: Int }

// A wide cut uses frames that a trimmed copy lacks.
pub type Cut = narrow | wide | unlisted
pub type Condition = whole | trimmed | longer | from_card_b | lost

// `length` is the file's, as the editor saw it.
pub data Given { id: Text, clip: ClipNumber, place: Place, verdict: Verdict, length: Int }

pub data Model {
  cuts: [Cut; 5] = [:narrow; 5],
  conditions: Map<Place, Condition> = Map(),
  answers: List<Given> = [],
}

pub fn place_of(clip: ClipNumber, drive: Drive) -> Place { Place { drive, name: names[clip] } }

pub fn Place.path(self) -> Text {
  if @drive is :home { "/oldA/C{@name}.mp4" } else { "/{@drive}/C{@name}.mov" }
}

fn Model.condition(self, place: Place) -> Condition {
  @conditions.get(place) else if place.drive is :home { :lost } else { :whole }
}

table Condition.length(self) -> Int {
  :trimmed => 95
  :longer  => 105
  else     => 100
}

pub fn Model.listed(self) -> List<Int> {
  List.filled_by(5, clip => clip).filter(clip => @cuts[clip] is not :unlisted)
}

pub fn Model.clips(self) -> List<Clip> {
  @listed().map(clip => {
    (card, start_frame) = (cards[clip], names[clip] * 1000)
    path = "/old{if clip == 3 { "B" } else { "A" }}/C{names[clip]}.mp4"
    head = if @cuts[clip] is :wide { 4 } else { 5 }
    Clip {
      id: "{clip}",
      media: Media { path, card, start_frame, length: 100 },
      uses: [Use { scene: "{clip}", start_frame: start_frame + head, length: 50 }],
    }
  })
}

pub fn Model.files(self) -> List<Media> {
  var files = List<Media>()
  for drive in Drive.all {
    for name in 0..4 {
      place = Place { drive, name }
      length = @condition(place).length()
      media = Media { path: place.path(), start_frame: name * 1000, length }
      match @condition(place) {
        :whole | :longer => files.push(media)
        :trimmed => files.push(Media { ..media, start_frame: name * 1000 + 5 })
        :from_card_b => files.push(Media { ..media, card: "b" })
        :lost => {}
      }
    }
  }

  files
}

fn Model.permits(self, clip: ClipNumber, place: Place, verdict: Verdict) -> Bool {
  match (@cuts[clip], @condition(place)) {
    (:unlisted, _) | (_, :lost) => false
    (:wide, :trimmed) => verdict is :reject
    (_, :from_card_b) => verdict is :reject or clip == 3
    else => true
  }
}

pub fn Model.is_in_force(self, given: Given) -> Bool {
  is_unchanged = given.length == @condition(given.place).length()
  @permits(given.clip, given.place, given.verdict) and (given.verdict is :reject or is_unchanged)
}

// Returns the status that the server should reply with. If that's 201, the answer gets this id.
pub fn Model.give(edit self, id: Str, clip: ClipNumber, place: Place, verdict: Verdict) -> Int {
  if not @permits(clip, place, verdict) { return 422 }
  clashing = @answers.filter(earlier => {
    shared = [earlier.clip == clip, earlier.place == place].count(is_same => is_same)
    shared == 2 or (shared == 1 and earlier.verdict is :confirm and verdict is :confirm)
  })

  if clashing.any(earlier => @is_in_force(earlier)) { return 409 }
  @answers.retain(earlier => not clashing.has(earlier))
  @answers.push(Given { id, clip, place, verdict, length: @condition(place).length() })
  201
}

// No path names a card, so a file at home needs its clip's exact frames.
pub fn Model.is_in_place(self, clip: ClipNumber) -> Bool {
  home = place_of(clip, :home)
  is_overruled = @answers.any(given => {
    (same_clip, same_file) = (given.clip == clip, given.place == home)
    @is_in_force(given)
      and if given.verdict is :confirm { same_clip or same_file } else { same_clip and same_file }
  })

  clip != 3 and @condition(home) is :whole and not is_overruled
}

// The confirmation that links a clip that isn't in place. The clip's file is on that confirmation's
// drive.
pub fn Model.source_of(self, clip: ClipNumber) -> Given? {
  in_force = @answers.filter(given => @is_in_force(given))
  confirmations = in_force.filter(given => given.verdict is :confirm)
  if confirmations.first_where(given => given.clip == clip) is some(own) { return own }

  // Away from home, only a name could say which of the namesakes a file is.
  if clip == 3 { return none }
  has_namesake = clip == 0 and @cuts[3] is not :unlisted

  for teacher in confirmations.filter(given => given.clip != 3) {
    place = place_of(clip, teacher.place.drive)
    length = @condition(place).length()
    is_ruled_out = confirmations.any(given => given.place == place)
      or (has_namesake and place.drive is not :home)
      or in_force.any(given => given.clip == clip and given.place == place)
      or (length != 100 and (teacher.length == 100 or cards[teacher.clip] != cards[clip]))
      or (length > 100 and teacher.length < 100)
      or (length != 100 and names[clip] == 0)  // It starts at frame 0, so it has no timecode.
    if @permits(clip, place, :confirm) and not is_ruled_out { return teacher }
  }

  none
}
