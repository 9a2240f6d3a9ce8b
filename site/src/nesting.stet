// Infers how deep each line is. No style has a depth of its own. Reading down the text, a line
// either joins one of the lists that are still open, or starts a new one.
import ./clues { Clue }
import ./entries { Entry }
import ./markers { Style }

// Korean official documents have eight levels, and the top one is 0.
pub const max_depth = 7

// A single space is usually an accident of pasting.
const min_indent = 2

pub type Depth = Int where 0 <= it <= max_depth

// A case's number is the position of the line that gave the evidence.
pub type Reason =
  | top
  | follows(Size)
  | matches(Size)
  | opens_under(Size)
  | restarts(Size)
  | stands_beside(Size)
  | text_under(Size)

pub fn Reason.evidence(self) -> Size? {
  match self {
    :top => none
    :follows(at) | :matches(at) | :restarts(at) | :stands_beside(at) => at
    :opens_under(at) | :text_under(at) => at
  }
}

// `list` is the position of the first line in the same list.
pub data Guess { style: Style, depth: Depth, list: Size, reason: Reason }

data OpenList { style: Style, first: Size, last: Size }

// Each case has a level, which is an index into the open lists.
type Move = join(Size) | start(Size)

// `nestings` has each outer and inner style that the seller has been seen to use together.
type Reader { clues: [Clue], open: List<OpenList> = [], nestings: Set<(Style, Style)> = Set() }

pub fn infer(entries: [Entry]) -> List<Guess> {
  claim result.size == entries.size

  evidence = clues.gather(entries)
  var reader = Reader { clues: evidence }, guesses = List<Guess>()
  for at in 0..entries.size { guesses.push(reader.place(at)) }
  guesses
}

fn Reader.place(edit self, at: Size) -> Guess {
  if @clues[at].style == :plain { return @place_text() }
  match @choose(at) {
    :join(level) => @join(level, at)
    :start(level) => @start(min(level, max_depth), at)
  }
}

// A line with no marker belongs to the item above it.
fn Reader.place_text(self) -> Guess {
  above = @open.last() else return Guess { style: :plain, depth: 0, list: 0, reason: :top }
  depth = min(@open.size, max_depth)
  Guess { style: :plain, depth, list: above.last + 1, reason: :text_under(above.last) }
}

fn Reader.join(edit self, level: Size, at: Size) -> Guess {
  list = @open[level]
  reason: Reason = if @is_next(list, at) { :follows(list.last) } else { :matches(list.last) }
  guess = Guess { style: list.style, depth: level, list: list.first, reason }
  @open.truncate(level + 1)
  @open[level].last = at
  guess
}

fn Reader.start(edit self, level: Size, at: Size) -> Guess {
  style = @clues[at].style
  reason: Reason = match (@open.get(level), @open.last()) {
    (some(closed), _) if closed.style == style => :restarts(closed.last)
    (some(closed), _) => :stands_beside(closed.last)
    (none, some(parent)) => :opens_under(parent.last)
    (none, none) => :top
  }

  @open.truncate(level)
  for outer in @open { @nestings.add((outer.style, style)) }
  @open.push(OpenList { style, first: at, last: at })
  Guess { style, depth: level, list: at, reason }
}

fn Reader.choose(self, at: Size) -> Move {
  clue = @clues[at]
  level = @open.find_last_where(list => list.style == clue.style and not @is_outdented(at, list))
    else @open.find_where(list => list.style == clue.style)
    else return :start(@level_for_new_style(at))
  match clue.value {
    none => if @bullet_nests(level, at) { :start(@open.size) } else { :join(level) }
    some(1) => if @restart_nests(level, at) { :start(@open.size) } else { :start(level) }
    some(_) => :join(@level_that_expects(at) else level)
  }
}

// A repeated bullet goes back to its list, unless that would cut a sequence in two.
fn Reader.bullet_nests(self, level: Size, at: Size) -> Bool {
  cuts_a_sequence = @open[level + 1..].any(list => @goes_on(list, at))
  is_a_break = @clues[at].is_set_apart or @clues[at].style is :heading(_)
  @is_indented(at, @open[level]) or (cuts_a_sequence and not is_a_break)
}

// A count that starts over is a list within a list, if the outer count is picked up again later.
fn Reader.restart_nests(self, level: Size, at: Size) -> Bool {
  list = @open[level]
  is_outermost = not @open[..level].any(outer => outer.style == list.style)
  is_a_habit = is_outermost and @nestings.has((list.style, list.style))
  @is_indented(at, list) or @resumes_after(list, at) or is_a_habit
}

// When two lists are both waiting for this number, a blank line hands it to the outer one.
fn Reader.level_that_expects(self, at: Size) -> Size? {
  if @clues[at].is_set_apart { return @open.find_where(list => @is_next(list, at)) }
  @open.find_last_where(list => @is_next(list, at) and not @is_outdented(at, list))
    else try @open.find_last_where(list => @is_next(list, at))
}

// A new style goes one level down, after the lists that it can't be part of have closed.
fn Reader.level_for_new_style(self, at: Size) -> Size {
  if @level_of_list_introduced(at) is some(level) { return level }
  var level = @open.size
  while level > 0 and @closes(at, @open[level - 1]) { level -= 1 }
  level
}

fn Reader.closes(self, at: Size, list: OpenList) -> Bool {
  style = @clues[at].style
  outranks = @nestings.has((style, list.style)) and not @nestings.has((list.style, style))
  is_footnote = list.style == :bullet('※') and not @clues[list.last].reads_as_title
  (outranks or is_footnote or @is_outdented(at, list)) and not @goes_on(list, at)
}

// A title that's followed by a fresh start of an open list takes that list's place.
fn Reader.level_of_list_introduced(self, at: Size) -> Size? {
  clue = @clues[at]
  is_title = clue.style is :heading(_) or (clue.is_set_apart and clue.reads_as_title)
  next = try @clues.get(at + 1)
  if not is_title or next.value is some(2..) { return none }
  level = try @open.find_last_where(list => list.style == next.style)
  if @resumes_after(@open[level], at + 1) { none } else { level }
}

fn Reader.is_next(self, list: OpenList, at: Size) -> Bool {
  last = @clues[list.last].value else return false
  @clues[at].style == list.style and @clues[at].value == some(last + 1)
}

// Says whether the list's next number is the first one in its style after `at`.
fn Reader.goes_on(self, list: OpenList, at: Size) -> Bool {
  next = @clues[list.last].next_alike else return false
  next > at and @is_next(list, next)
}

// Says whether the list's next number comes straight after the run that starts at `start`.
fn Reader.resumes_after(self, list: OpenList, start: Size) -> Bool {
  var run = OpenList { style: list.style, first: start, last: start }
  while @clues[run.last].next_alike is some(next) {
    is_handed_back = @clues[next].is_set_apart and @is_next(list, next)
    if is_handed_back or not @is_next(run, next) { return @is_next(list, next) }
    run.last = next
  }

  false
}

fn Reader.is_indented(self, at: Size, list: OpenList) -> Bool {
  @clues[at].indent >= @clues[list.last].indent + min_indent
}

fn Reader.is_outdented(self, at: Size, list: OpenList) -> Bool {
  @clues[at].indent <= @clues[list.last].indent - min_indent
}
