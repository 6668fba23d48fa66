// A rule that says where a clip's file is now, given where it was. It works on normalized paths.
import ./paths { Span }

// Something that varies from one path to the next. `subfolders` is all the folders that are left.
pub type Slot = word | number | folder | subfolders | name | extension

// `equal_number` is a slot too. Its number has to equal that of an earlier slot, which it gives.
pub type Part = text(Text) | slot(Slot) | equal_number(Size)

// `width` is how many digits a number is padded to.
pub data Renumbering { offset: Int, width: Size }

pub fn Renumbering.shift(self, number: Int) -> Int? {
  shifted = try number.checked_add(@offset)
  if shifted < 0 { none } else { shifted }
}

// A slot is given by its position among the slots of `from`.
pub type Piece = text(Text) | kept(Size) | renumbered(Size, Renumbering)

pub data Pattern { from: List<Part>, to: List<Piece> }

fn Slot.end(self, path: Str, start: Size) -> Size? {
  end = match self {
    :word => paths.letters_end(path, start)
    :number => paths.digits_end(path, start)
    :folder => start + try path[start..].find('/')
    :name => paths.name_span(path).end
    :subfolders => return paths.name_span(path).start
    :extension => return if start == paths.name_span(path).end { path.size } else { none }
  }

  if end > start { end } else { none }
}

// Returns what fills each slot, or none if the path has another shape.
pub fn fill_slots(shape: [Part], path: Str) -> List<Span>? {
  var filled = List<Span>(), start = 0
  for part in shape {
    match part {
      :text(text) => {
        if not path[start..].starts_with(text) { return none }
        start += text.size
      }
      :slot(slot) => {
        end = try slot.end(path, start)
        filled.push(Span { start, end })
        start = end
      }
      :equal_number(earlier) => {
        span = Span { start, end: try Slot.number.end(path, start) }
        if filled[earlier].text(path).to_int() != try span.text(path).to_int() { return none }
        filled.push(span)
        start = span.end
      }
    }
  }

  if start == path.size { filled } else { none }
}

pub fn Pattern.apply(self, path: Str) -> Text? {
  filled = try fill_slots(@from, path)
  var moved = ""
  for piece in @to {
    match piece {
      :text(text) => moved.add(text)
      :kept(slot) => moved.add(filled[slot].text(path))
      :renumbered(slot, change) => {
        number = try change.shift(try filled[slot].text(path).to_int())
        moved.add(number.zero_pad(change.width))
      }
    }
  }

  moved
}

pub fn Pattern.shifts_a_number(self) -> Bool {
  @to.any(piece => piece is :renumbered(_, change) and change.offset != 0)
}

// The pattern as it's shown to the editor.
pub fn Pattern.describe(self) -> Text {
  var shown = "", labels = List<Text>()
  for part in @from {
    match part {
      :text(text) => shown.add(text)
      :slot(slot) => {
        can_repeat = slot is :word | :number | :folder
        label: Text = if can_repeat { "{slot.name}{labels.size + 1}" } else { slot.name }
        shown.add("\{{label}}")
        labels.push(label)
      }
      :equal_number(earlier) => {
        label = "number{labels.size + 1}"
        shown.add("\{{label}={labels[earlier]}}")
        labels.push(label)
      }
    }
  }

  shown.add(" -> ")
  for piece in @to {
    match piece {
      :text(text) => shown.add(text)
      :kept(slot) => shown.add("\{{labels[slot]}}")
      :renumbered(slot, change) => shown.add("\{{labels[slot]}{change.describe()}}")
    }
  }

  shown
}

fn Renumbering.describe(self) -> Text {
  shift = if @offset > 0 { "+{@offset}" } else if @offset < 0 { "{@offset}" } else { "" }
  "{shift}:{"0".repeat(@width)}"
}
