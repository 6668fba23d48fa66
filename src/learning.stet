// Infers a pattern from one example. Whatever the new path repeats from the old one is taken to
// vary from clip to clip, and most of what it drops or adds is taken to be fixed.
import ./paths { Span, Token }
import ./pattern { Part, Pattern, Piece, Renumbering, Slot }

// One path, and its tokens.
type Side { path: Str, tokens: List<Token> }

fn Side.text(self, token: Size) -> Str { @tokens[token].span.text(@path) }

type Example { was: Side, now: Side }

// Neighboring tokens that both paths have, given by where they start in each.
data Run { was: Size, now: Size, size: Size }

// Something in the old path that the new one is built from.
data Carried { slot: Slot, was: Span, now: Span, renumbering: Renumbering? = none }

// Places in the old name that have equal numbers, where the example doesn't show which is which.
type Mixup = List<Span>

// Both paths are normalized. The pattern always turns `was` into `now`.
pub fn learn(was: Str, now: Str) -> Pattern {
  example = Example {
    was: Side { path: was, tokens: paths.tokens(was) },
    now: Side { path: now, tokens: paths.tokens(now) },
  }

  (old_name, new_name) = (paths.name_span(was), paths.name_span(now))
  var runs = example.runs_in(new_name, Span { start: 0, end: 0 })
  subfolders = example.kept_subfolders(runs)
  runs.append(example.runs_in(Span { start: 0, end: subfolders.now.start }, subfolders.was))
  mixups = example.mixups(runs)
  if example.renumbered(runs) is some(run) { runs.push(run) }

  var carried = example.carried_by(runs)
  carried.push(subfolders)
  if was[old_name.end..] == now[new_name.end..] {
    carried.push(Carried {
      slot: :extension,
      was: Span { start: old_name.end, end: was.size },
      now: Span { start: new_name.end, end: now.size },
    })
  }

  // If the new path has too few numbers for a mixup's places, one was dropped and so is fixed. The
  // others have to equal it, so they're fixed too.
  var equal = List<Mixup>()
  for places in mixups {
    if carried.count(item => places.has(item.was)) < places.size {
      carried.retain(item => not places.has(item.was))
    } else {
      equal.push(places)
    }
  }

  pattern_of(was, now, carried, example.ignored_numbers(carried), equal)
}

// Explains a stretch of the new path by the longest runs that are outside `ignored` in the old one.
fn Example.runs_in(self, stretch: Span, ignored: Span) -> List<Run> {
  var runs = List<Run>(), now = 0
  while now < @now.tokens.size {
    if stretch.has(@now.tokens[now].span.start) and @longest_run(now, ignored) is some(run) {
      runs.push(run)
      now += run.size
    } else {
      now += 1
    }
  }

  runs
}

// A tie goes to a name for a name or a folder for a folder, then to the same spelling, and then to
// the last.
fn Example.longest_run(self, now: Size, ignored: Span) -> Run? {
  var runs = List<Run>()
  for was, token in @was.tokens {
    run = @run_from(was, now)
    if run.size > 0 and not ignored.has(token.span.start) and not @is_coincidence(run) {
      runs.push(run)
    }
  }

  runs.max_by(
    run => (run.size, not @crosses_over(run), @is_spelled_alike(run.was, run.now), run.was)
  )
}

fn Example.run_from(self, was: Size, now: Size) -> Run {
  var size = 0
  while @was.continues(was, size)
      and @now.continues(now, size)
      and @is_alike(was + size, now + size) {
    size += 1
  }

  Run { was, now, size }
}

// A run stays inside one folder or name.
fn Side.continues(self, first: Size, step: Size) -> Bool {
  first + step < @tokens.size and @tokens[first + step].segment == @tokens[first].segment
}

fn Example.is_spelled_alike(self, was: Size, now: Size) -> Bool { @was.text(was) == @now.text(now) }

fn Example.is_alike(self, was: Size, now: Size) -> Bool {
  number = @was.tokens[was].number else return @is_spelled_alike(was, now)
  @now.tokens[now].number == number
}

fn Example.crosses_over(self, run: Run) -> Bool {
  @was.tokens[run.was].is_in_name != @now.tokens[run.now].is_in_name
}

// The 1 of a drive called "raid1" doesn't come from the clip "c0001". Outside the names, a token on
// its own has to be spelled alike, and have more than one character.
fn Example.is_coincidence(self, run: Run) -> Bool {
  if run.size > 1 or (@was.tokens[run.was].is_in_name and @now.tokens[run.now].is_in_name) {
    return false
  }

  not @is_spelled_alike(run.was, run.now) or @was.text(run.was).size == 1
}

// Sc1_T1 as 1-1 doesn't say whether the scene or the take comes first.
fn Example.mixups(self, runs: [Run]) -> List<Mixup> {
  numbers = @was.tokens.filter(token => token.is_in_name and token.number is not none)
  var mixups = List<Mixup>()
  for _, equal in numbers.group_by(token => token.number) {
    if equal.size > 1 and @mixed_up(equal.map(token => token.span), runs) is some(places) {
      mixups.push(places)
    }
  }

  mixups
}

// Takes the places of one number, and returns those that the new name may have mixed up.
fn Example.mixed_up(self, places: [Span], runs: [Run]) -> Mixup? {
  var known = Set<Span>(), guessed = List<Span>()
  for run in runs {
    for was in run.was..run.was + run.size {
      span = @was.tokens[was].span
      if not places.has(span) { continue }
      if @is_whole_name(run) or (@is_marked(run, was) and not @could_be_from_elsewhere(run)) {
        _ = known.add(span)
      } else if @now.tokens[run.now].is_in_name {
        guessed.push(span)
      }
    }
  }

  // In Sc1-1, the second number is the take, since the scene is accounted for. That's no help if
  // some place is used twice.
  left = places.filter(span => not known.has(span))
  are_enough_left = guessed.size <= left.size and guessed.all(span => left.has(span))
  mixed = if are_enough_left { left } else { copy places }
  if guessed.is_empty() or mixed.size == 1 { none } else { mixed }
}

// Takes a run from the old name.
fn Example.is_whole_name(self, run: Run) -> Bool {
  run.size == @was.tokens.count(token => token.is_in_name)
}

// Whether the run keeps a word that goes with this number. That's one ahead of it or touching it,
// as in T1 and 1A. A later one only counts if the number had none ahead, since Sc1_T1_wide may as
// well become 1_wide by its scene.
fn Example.is_marked(self, run: Run, number: Size) -> Bool {
  (ahead, later) = (@was.tokens[run.was..number], @was.tokens[number + 1..run.was + run.size])
  if ahead.any(token => not token.is_digits) { return true }
  if later.first()?.span.start == @was.tokens[number].span.end { return true }
  had_word = @was.tokens[..number].any(token => token.is_in_name and not token.is_digits)
  not had_word and later.any(token => not token.is_digits)
}

fn Example.could_be_from_elsewhere(self, run: Run) -> Bool {
  for was, token in @was.tokens {
    if token.is_in_name and was != run.was and @run_from(was, run.now).size == run.size {
      return true
    }
  }

  false
}

// The folders that both paths end with, back to one that the new name is built from.
fn Example.kept_subfolders(self, name_runs: [Run]) -> Carried {
  (old_end, new_end) = (paths.name_span(@was.path).start, paths.name_span(@now.path).start)
  var was = Span { start: old_end, end: old_end }, now = Span { start: new_end, end: new_end }
  var new_folders = paths.folder_spans(@now.path)
  for old_folder in reverse paths.folder_spans(@was.path) {
    new_folder = new_folders.pop() else break
    if old_folder.text(@was.path) != new_folder.text(@now.path) { break }
    if name_runs.any(run => @was.tokens[run.was].segment == old_folder) { break }
    was.start = old_folder.start
    now.start = new_folder.start
  }

  Carried { slot: :subfolders, was, now }
}

// If each name has a number that's unexplained, the clips were probably renumbered in order.
fn Example.renumbered(self, runs: [Run]) -> Run? {
  was = try @was.last_name_number(at => not runs.any(run => run.was <= at < run.was + run.size))
  now = try @now.last_name_number(at => not runs.any(run => run.now <= at < run.now + run.size))
  Run { was, now, size: 1 }
}

fn Side.last_name_number(self, is_wanted: fn(Size) -> Bool) -> Size? {
  for at, token in reverse @tokens {
    if token.is_in_name and token.number is not none and is_wanted(at) { return at }
  }

  none
}

// A folder or a name that's only ever repeated whole may have any shape in another clip.
fn Example.carried_by(self, runs: [Run]) -> List<Carried> {
  split_up =
    Set.of(runs.filter(run => @as_whole(run) is none).map(run => @was.tokens[run.was].segment))
  var carried = List<Carried>()
  for run in runs {
    if @as_whole(run) is some(whole) and not split_up.has(whole.was) {
      carried.push(whole)
    } else {
      for step in 0..run.size { carried.push(@as_token(run.was + step, run.now + step)) }
    }
  }

  carried
}

fn Example.as_whole(self, run: Run) -> Carried? {
  (source, first, last) =
    (@was.tokens[run.was], @now.tokens[run.now], @now.tokens[run.now + run.size - 1])
  slot: Slot = if source.is_in_name { :name } else { :folder }
  text = source.segment.text(@was.path)
  fills_segment =
    not (run.now > 0 and @now.continues(run.now - 1, 1)) and not @now.continues(run.now, run.size)
  if fills_segment and first.segment.text(@now.path) == text {
    return Carried { slot, was: source.segment, now: first.segment }
  }

  now = Span { start: first.span.start, end: last.span.end }
  if now.text(@now.path) == text { Carried { slot, was: source.segment, now } } else { none }
}

fn Example.as_token(self, was: Size, now: Size) -> Carried {
  (source, target) = (@was.tokens[was], @now.tokens[now])
  var carried = Carried {
    slot: if source.is_digits { :number } else { :word },
    was: source.span,
    now: target.span,
  }

  if not @is_spelled_alike(was, now) and (source.number, target.number) is (some(from), some(to)) {
    digits = @now.text(now)
    width = if digits.starts_with("0") { digits.size } else { 1 }
    carried.renumbering = Renumbering { offset: to - from, width }
  }

  carried
}

// The numbers in dropped folders outside one that's kept. If "day02/a003" became "a003", the other
// days probably lost their folders too.
fn Example.ignored_numbers(self, carried: [Carried]) -> List<Span> {
  name = paths.name_span(@was.path)
  in_folders = carried.map(item => item.was).filter(span => span.start < span.end <= name.start)
  innermost = in_folders.map(span => span.start).max() else return []
  outer = @was.tokens.filter(token => token.is_digits and token.segment.end < innermost)
  outer.map(token => token.span).filter(span => not in_folders.any(kept => kept.has(span.start)))
}

// Whatever lies between the slots is fixed text.
fn pattern_of(
  was: Str,
  now: Str,
  carried: [Carried],
  ignored_numbers: [Span],
  equal: [Mixup],
) -> Pattern {
  numbers = ignored_numbers + equal.flat_map(places => copy places)
  varying = carried.map(item => (item.was, item.slot)) + numbers.map(span => (span, Slot.number))
  var from = List<Part>(), slots = Map<(Span, Slot), Size>(), done = 0
  for (span, slot) in varying.sorted_by(item => (item.0.start, item.0.end)) {
    if slots.has((span, slot)) { continue }
    if done < span.start { from.push(:text(was[done..span.start])) }
    if equal.first_where(places => places[1..].has(span)) is some(places) {
      from.push(:equal_number(slots[(places[0], Slot.number)]))
    } else {
      from.push(:slot(slot))
    }

    slots[(span, slot)] = slots.size
    done = span.end
  }

  if done < was.size { from.push(:text(was[done..])) }

  var to = List<Piece>()
  done = 0
  for item in carried.sorted_by(item => (item.now.start, item.now.end)) {
    if done < item.now.start { to.push(:text(now[done..item.now.start])) }
    slot = slots[(item.was, item.slot)]
    to.push(if item.renumbering is some(change) { :renumbered(slot, change) } else { :kept(slot) })
    done = item.now.end
  }

  if done < now.size { to.push(:text(now[done..])) }
  Pattern { from, to }
}
