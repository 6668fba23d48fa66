// Infers a pattern from one example. Whatever the new path repeats from the old one is taken to
// vary from clip to clip, and most of what it drops or adds is taken to be fixed.
import ./paths { Span, Token }
import ./pattern { Part, Pattern, Piece, Renumbering, Slot }

// One path, and its tokens.
type Side { path: Str, tokens: List<Token> }

fn Side.text(self, token: Size) -> Str { @tokens[token].span.text(@path) }

type Example { was: Side, now: Side }

// Neighboring tokens that both paths have, given by where they start in each.
data Run { was: Size, now: Size, size: Size }

// Something in the old path that the new one is built from.
data Carried { slot: Slot, was: Span, now: Span, renumbering: Renumbering? = none }

// Something in the old path that varies from clip to clip. A number may have to equal an earlier
// one.
data Varying { span: Span, slot: Slot, equal_to: Span? = none }

// A pattern, as spans of the example's paths. All that's carried varies. So do `numbers`, whether
// or not they're carried.
type Draft { carried: List<Carried>, numbers: List<Varying> }

// Both paths are normalized. The pattern always turns `was` into `now`.
pub fn learn(was: Str, now: Str) -> Pattern {
  example = Example {
    was: Side { path: was, tokens: paths.tokens(was) },
    now: Side { path: now, tokens: paths.tokens(now) },
  }

  var runs = example.runs_in(paths.name_span(now), Span { start: 0, end: 0 })
  subfolders = example.kept_subfolders(runs)
  runs.append(example.runs_in(Span { start: 0, end: subfolders.now.start }, subfolders.was))

  var draft = example.draft(runs, subfolders)
  for places in example.ambiguous_numbers(runs) { draft.keep_equal(places) }
  draft.pattern(was, now)
}

// Explains a stretch of the new path by the longest runs that are outside `ignored` in the old one.
fn Example.runs_in(self, stretch: Span, ignored: Span) -> List<Run> {
  var runs = List<Run>(), now = 0
  while now < @now.tokens.size {
    if stretch.has(@now.tokens[now].span.start) and @longest_run(now, ignored) is some(run) {
      runs.push(run)
      now += run.size
    } else {
      now += 1
    }
  }

  runs
}

// A tie goes to a name for a name or a folder for a folder, then to the same spelling, and then to
// the last.
fn Example.longest_run(self, now: Size, ignored: Span) -> Run? {
  var runs = List<Run>()
  for was, token in @was.tokens {
    run = @run_from(was, now)
    if run.size > 0 and not ignored.has(token.span.start) and not @is_coincidence(run) {
      runs.push(run)
    }
  }

  runs.max_by(
    run => (run.size, not @crosses_over(run), @is_spelled_alike(run.was, run.now), run.was)
  )
}

fn Example.run_from(self, was: Size, now: Size) -> Run {
  var size = 0
  while @was.continues(was, size)
      and @now.continues(now, size)
      and @is_alike(was + size, now + size) {
    size += 1
  }

  Run { was, now, size }
}

// A run stays inside one folder or name.
fn Side.continues(self, first: Size, step: Size) -> Bool {
  first + step < @tokens.size and @tokens[first + step].segment == @tokens[first].segment
}

fn Example.is_spelled_alike(self, was: Size, now: Size) -> Bool { @was.text(was) == @now.text(now) }

fn Example.is_alike(self, was: Size, now: Size) -> Bool {
  number = @was.tokens[was].number else return @is_spelled_alike(was, now)
  @now.tokens[now].number == number
}

fn Example.crosses_over(self, run: Run) -> Bool {
  @was.tokens[run.was].is_in_name != @now.tokens[run.now].is_in_name
}

// The 1 of a drive called "raid1" doesn't come from the clip "c0001". Outside the names, a token on
// its own has to be spelled alike, and have more than one character.
fn Example.is_coincidence(self, run: Run) -> Bool {
  if run.size > 1 or (@was.tokens[run.was].is_in_name and @now.tokens[run.now].is_in_name) {
    return false
  }

  not @is_spelled_alike(run.was, run.now) or @was.text(run.was).size == 1
}

// The folders that both paths end with, back to one that the new name is built from.
fn Example.kept_subfolders(self, name_runs: [Run]) -> Carried {
  (old_end, new_end) = (paths.name_span(@was.path).start, paths.name_span(@now.path).start)
  var was = Span { start: old_end, end: old_end }, now = Span { start: new_end, end: new_end }
  var new_folders = paths.folder_spans(@now.path)
  for old_folder in reverse paths.folder_spans(@was.path) {
    new_folder = new_folders.pop() else break
    if old_folder.text(@was.path) != new_folder.text(@now.path) { break }
    if name_runs.any(run => @was.tokens[run.was].segment == old_folder) { break }
    was.start = old_folder.start
    now.start = new_folder.start
  }

  Carried { slot: :subfolders, was, now }
}

fn Example.draft(self, take runs: List<Run>, subfolders: Carried) -> Draft {
  if @renumbered(runs) is some(run) { runs.push(run) }
  var carried = @carried_by(runs)
  carried.push(subfolders)
  if @kept_extension() is some(extension) { carried.push(extension) }
  numbers = @ignored_numbers(carried).map(span => Varying { span, slot: :number })
  Draft { carried, numbers }
}

fn Example.kept_extension(self) -> Carried? {
  was = Span { start: paths.name_span(@was.path).end, end: @was.path.size }
  now = Span { start: paths.name_span(@now.path).end, end: @now.path.size }
  if was.text(@was.path) != now.text(@now.path) { return none }
  Carried { slot: :extension, was, now }
}

// If each name has a number that's unexplained, the clips were probably renumbered in order.
fn Example.renumbered(self, runs: [Run]) -> Run? {
  was = try @was.last_name_number(at => not runs.any(run => run.was <= at < run.was + run.size))
  now = try @now.last_name_number(at => not runs.any(run => run.now <= at < run.now + run.size))
  Run { was, now, size: 1 }
}

fn Side.last_name_number(self, is_wanted: fn(Size) -> Bool) -> Size? {
  for at, token in reverse @tokens {
    if token.is_in_name and token.number is not none and is_wanted(at) { return at }
  }

  none
}

// A folder or a name that's only ever repeated whole may have any shape in another clip.
fn Example.carried_by(self, runs: [Run]) -> List<Carried> {
  split_up =
    Set.of(runs.filter(run => @as_whole(run) is none).map(run => @was.tokens[run.was].segment))
  var carried = List<Carried>()
  for run in runs {
    if @as_whole(run) is some(whole) and not split_up.has(whole.was) {
      carried.push(whole)
    } else {
      for step in 0..run.size { carried.push(@as_token(run.was + step, run.now + step)) }
    }
  }

  carried
}

fn Example.as_whole(self, run: Run) -> Carried? {
  (source, first, last) =
    (@was.tokens[run.was], @now.tokens[run.now], @now.tokens[run.now + run.size - 1])
  slot: Slot = if source.is_in_name { :name } else { :folder }
  text = source.segment.text(@was.path)
  fills_segment =
    not (run.now > 0 and @now.continues(run.now - 1, 1)) and not @now.continues(run.now, run.size)
  if fills_segment and first.segment.text(@now.path) == text {
    return Carried { slot, was: source.segment, now: first.segment }
  }

  now = Span { start: first.span.start, end: last.span.end }
  if now.text(@now.path) == text { Carried { slot, was: source.segment, now } } else { none }
}

fn Example.as_token(self, was: Size, now: Size) -> Carried {
  (source, target) = (@was.tokens[was], @now.tokens[now])
  var carried = Carried {
    slot: if source.is_digits { :number } else { :word },
    was: source.span,
    now: target.span,
  }

  if not @is_spelled_alike(was, now) and (source.number, target.number) is (some(from), some(to)) {
    digits = @now.text(now)
    width = if digits.starts_with("0") { digits.size } else { 1 }
    carried.renumbering = Renumbering { offset: to - from, width }
  }

  carried
}

// The numbers in dropped folders outside one that's kept. If "day02/a003" became "a003", the other
// days probably lost their folders too.
fn Example.ignored_numbers(self, carried: [Carried]) -> List<Span> {
  name = paths.name_span(@was.path)
  in_folders = carried.map(item => item.was).filter(span => span.start < span.end <= name.start)
  innermost = in_folders.map(span => span.start).max() else return []
  outer = @was.tokens.filter(token => token.is_digits and token.segment.end < innermost)
  outer.map(token => token.span).filter(span => not in_folders.any(kept => kept.has(span.start)))
}

// Sc1_T1 as 1-1 doesn't say whether the scene or the take comes first. Returns each such group of
// places in the old name.
fn Example.ambiguous_numbers(self, runs: [Run]) -> List<List<Span>> {
  numbers = @was.tokens.filter(token => token.is_in_name and token.number is not none)
  var groups = List<List<Span>>()
  for _, equal in numbers.group_by(token => token.number) {
    if equal.size == 1 { continue }
    places = @possible_sources(equal.map(token => token.span), runs)
    if places.size > 1 { groups.push(places) }
  }

  groups
}

// Takes the places of one number in the old name. A use of it in the new name is bare if nothing
// shows which of them it's from. Returns the places that the bare uses could be from.
fn Example.possible_sources(self, places: [Span], runs: [Run]) -> List<Span> {
  // A bare use is listed by the place that its run happened to match.
  var identified = Set<Span>(), bare_uses = List<Span>()
  for run in runs {
    for was in run.was..run.was + run.size {
      place = @was.tokens[was].span
      if not places.has(place) { continue }
      if @identifies(run, was) {
        _ = identified.add(place)
      } else if @now.tokens[run.now].is_in_name {
        bare_uses.push(place)
      }
    }
  }

  if bare_uses.is_empty() { return [] }

  // In Sc1-1, the bare number is the take, since the scene is identified. That's no help if some
  // place is used twice.
  unidentified = places.filter(place => not identified.has(place))
  reuses_a_place =
    bare_uses.size > unidentified.size or bare_uses.any(place => identified.has(place))
  if reuses_a_place { copy places } else { unidentified }
}

// Whether the run shows that a number in it is this one of the old name's, and not an equal one.
fn Example.identifies(self, run: Run, number: Size) -> Bool {
  @is_whole_name(run) or (@is_marked(run, number) and not @could_be_from_elsewhere(run))
}

// Takes a run from the old name.
fn Example.is_whole_name(self, run: Run) -> Bool {
  run.size == @was.tokens.count(token => token.is_in_name)
}

// Whether the run keeps a word that goes with this number. That's one ahead of it or touching it,
// as in T1 and 1A. A later one only counts if the number had none ahead, since Sc1_T1_wide may as
// well become 1_wide by its scene.
fn Example.is_marked(self, run: Run, number: Size) -> Bool {
  (ahead, later) = (@was.tokens[run.was..number], @was.tokens[number + 1..run.was + run.size])
  if ahead.any(token => not token.is_digits) { return true }
  if later.first()?.span.start == @was.tokens[number].span.end { return true }
  had_word = @was.tokens[..number].any(token => token.is_in_name and not token.is_digits)
  not had_word and later.any(token => not token.is_digits)
}

fn Example.could_be_from_elsewhere(self, run: Run) -> Bool {
  for was, token in @was.tokens {
    if token.is_in_name and was != run.was and @run_from(was, run.now).size == run.size {
      return true
    }
  }

  false
}

// Limits the pattern to clips that have equal numbers in these places.
fn Draft.keep_equal(edit self, places: [Span]) {
  // A number that was dropped is fixed. The others have to equal it, so they're fixed too.
  if @carried.count(item => places.has(item.was)) < places.size {
    @carried.retain(item => not places.has(item.was))
    return
  }

  @numbers.push(Varying { span: places[0], slot: :number })
  for span in places[1..] {
    @numbers.push(Varying { span, slot: :number, equal_to: places[0] })
  }
}

// Whatever lies between the slots is fixed text.
fn Draft.pattern(self, was: Str, now: Str) -> Pattern {
  // Only the first mention of a slot counts, so those that may have an `equal_to` go ahead.
  varying = @numbers + @carried.map(item => Varying { span: item.was, slot: item.slot })
  var from = List<Part>(), slots = Map<(Span, Slot), Size>(), done = 0
  for Varying { span, slot, equal_to } in varying.sorted_by(
    item => (item.span.start, item.span.end)
  ) {
    if slots.has((span, slot)) { continue }
    if done < span.start { from.push(:text(was[done..span.start])) }
    from.push(
      if equal_to is some(earlier) { :equal_number(slots[(earlier, slot)]) } else { :slot(slot) }
    )
    slots[(span, slot)] = slots.size
    done = span.end
  }

  if done < was.size { from.push(:text(was[done..])) }

  var to = List<Piece>()
  done = 0
  for item in @carried.sorted_by(item => (item.now.start, item.now.end)) {
    if done < item.now.start { to.push(:text(now[done..item.now.start])) }
    slot = slots[(item.was, item.slot)]
    to.push(if item.renumbering is some(change) { :renumbered(slot, change) } else { :kept(slot) })
    done = item.now.end
  }

  if done < now.size { to.push(:text(now[done..])) }
  Pattern { from, to }
}
