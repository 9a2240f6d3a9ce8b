// Decides which of the possible markers really are markers. "(95)" is a size and "A." is an answer,
// unless the lines around them are counting too.
import ./markers { Marker, Number, Style }
import ./measurements
import ./phrases
import ./spacing
import ./units

// A list may miss this many numbers in a row and still be the same list.
pub const max_skipped = 3

// Returns the marker that each line begins with, if it has one.
pub fn believe(texts: [Text]) -> List<Marker?> {
  claim result.size == texts.size
  claim every at, text in texts { is_as_read(result[at], text) }

  claim every at in 1..texts.size {
    if phrases.is_cut_sentence(texts[at - 1], texts[at]) { result[at] is none }
  }

  var candidates = List.filled_by(texts.size, at => {
    if phrases.finishes_a_verb(text_above(texts, at), texts[at]) {
      none
    } else {
      markers.read(texts[at])
    }
  })

  mend_letters(edit candidates)
  prove every at, text in texts { is_as_read(candidates[at], text) }
  mend_widths(edit candidates)
  for at in find_stray_decimals(candidates, texts) { candidates[at] = none }
  prove every at in 1..texts.size {
    if phrases.is_cut_sentence(texts[at - 1], texts[at]) { candidates[at] is none }
  }

  prove every at, text in texts { is_as_read(candidates[at], text) }

  successors = next_values(candidates)
  lone_letters = find_lone_letters(candidates)
  counting_labels = find_counting_labels(candidates, successors)
  var count = Count {}
  var verdicts = List<Bool>()
  for at, candidate in candidates {
    verdicts.push(match candidate {
      some(:number(number)) if number.label is not none => counting_labels.has(at)
      some(:number(number)) => count.admit(number, successors[at], text_above(texts, at), texts[at])
      some(:bullet(symbol, _)) => not lone_letters.has(symbol)
      none => false
    })
  }

  List.filled_by(texts.size, at => if verdicts[at] { candidates[at] } else { none })
}

// If a marker is taken off a line, it's the very text of the one that `markers.read` gives.
pub spec fn is_as_read(taken: Marker?, text: Str) -> Bool {
  marker = taken else return true
  markers.read(text) is some(given) and marker.text() == given.text()
}

// "I." after "H." is the ninth letter, unless a "II." comes next.
fn mend_letters(edit candidates: List<Marker?>) {
  claim candidates.size == old candidates.size
  claim every at, candidate in old candidates {
    candidates[at].map(marker => marker.text()) == candidate.map(marker => marker.text())
  }

  successors = next_values(candidates)
  var latest = Map<Style, Int>()
  for at, edit candidate in candidates {
    some(:number(found)) = copy candidate else continue
    var number = found
    if found.numerals.as_letter(found.value) is some((numerals, value)) {
      letter = Number { ..found, numerals, value }
      is_next = latest.get(style_of(letter)) == some(value - 1)
      if is_next and successors[at] != some(found.value + 1) { number = letter }
    }

    latest[style_of(number)] = number.value
    candidate = :number(number)
  }
}

// "STEP 10" after "STEP 09" has two digits whatever its count becomes.
fn mend_widths(edit candidates: List<Marker?>) {
  claim candidates.size == old candidates.size
  claim every at, candidate in old candidates {
    candidates[at].map(marker => marker.text()) == candidate.map(marker => marker.text())
  }

  var widths = Map<Style, Int>()
  for edit candidate in candidates {
    some(:number(found)) = copy candidate else continue
    if found.label is none { continue }
    padded = Number { ..found, width: max(found.width, widths.get(style_of(found)) else 1) }
    number = if padded.text() == found.text() { padded } else { found }
    widths[style_of(number)] = number.width
    candidate = :number(number)
  }
}

fn text_above(texts: [Text], at: Size) -> Str {
  if at == 0 { "" } else { texts[at - 1] }
}

// A number in the style of "2.". It's doubtful if it could be the start of a decimal.
data Dotted { at: Size, value: Int, is_doubtful: Bool }

// A doubtful number is a decimal if the count goes on without it, or has that number already.
fn find_stray_decimals(candidates: [Marker?], texts: [Text]) -> List<Size> {
  var numbers = List<Dotted>()
  for at, candidate in candidates {
    some(:number(number)) = candidate else continue
    if style_of(number) != :counted(:digits, :dot, 1) { continue }
    is_doubtful = could_be_a_decimal(number, texts[at])
    numbers.push(Dotted { at, value: number.value, is_doubtful })
  }

  var strays = List<Size>(), last_sure: Size? = none
  for index, number in numbers {
    if number.is_doubtful {
      nearby = numbers[max(index - 1, 0)..min(index + 2, numbers.size)]
      if nearby.count(it => it.value == number.value) > 1 { strays.push(number.at) }
      continue
    }

    if last_sure is some(last) and numbers[last].value + 1 == number.value {
      for between in numbers[last + 1..index] { strays.push(between.at) }
    }

    last_sure = index
  }

  strays
}

// A letter that opens only one line is more likely a word than a bullet.
fn find_lone_letters(candidates: [Marker?]) -> List<Char> {
  var uses = Map<Char, Int>()
  for candidate in candidates {
    some(:bullet(symbol, _)) = candidate else continue
    if markers.is_letter(symbol) { uses.get_or_insert(symbol, 0) += 1 }
  }

  uses.keys().filter(letter => uses[letter] == 1)
}

// Labels are markers only where two or more count up from 1, so a 1 waits for a later one.
fn find_counting_labels(candidates: [Marker?], successors: [Int?]) -> Set<Size> {
  var found = Set<Size>(), counts = Map<Style, LabelCount>()
  for at, candidate in candidates {
    some(:number(number)) = candidate else continue
    if number.label is none or number.value == 0 { continue }
    if number.value == 1 {
      edit started = counts.get_or_insert(style_of(number), LabelCount {})
      started.waiting.push(at)
      started.latest = 1
    } else if edit counts.get(style_of(number)) is some(count) {
      is_in_reach = number.value <= count.highest + max_skipped + 1
      if not is_in_reach and successors[at] != some(number.value + 1) { continue }

      // A count that doesn't go up may be picking up an outer list.
      is_second = count.latest == 1 or number.value <= count.latest
      if is_second and count.waiting.pop() is some(first) { found.add(first) }
      found.add(at)
      (count.latest, count.highest) = (number.value, max(count.highest, number.value))
    }
  }

  found
}

// `waiting` has the lines that are labeled 1, and that nothing has yet counted up from.
data LabelCount { waiting: List<Size> = [], latest: Int = 1, highest: Int = 1 }

// For each number, this finds the value of the next one that's written in the same style.
fn next_values(candidates: [Marker?]) -> List<Int?> {
  var values: List<Int?> = List.filled(candidates.size, none)
  var upcoming = Map<Style, Int>()
  for at, candidate in reverse candidates {
    some(:number(number)) = candidate else continue
    values[at] = upcoming.get(style_of(number))
    upcoming[style_of(number)] = number.value
  }

  values
}

fn style_of(number: Number) -> Style { Marker.number(number).style() }

// This is how far the text has counted. `paths` has the digits of each number, as [2, 1] for
// "2-1.". `open_paths` has those that the text is now inside, by their length. `unspaced` has the
// styles whose numbers have touched their words.
type Count {
  highest: Map<Style, Int> = Map(),
  latest: Map<Style, Int> = Map(),
  paths: Set<List<Int>> = Set(),
  open_paths: Map<Size, List<Int>> = Map(),
  unspaced: Set<Style> = Set(),
}

fn Count.admit(edit self, number: Number, next: Int?, above: Str, text: Str) -> Bool {
  if not @expects(number, next) { return false }
  if could_end_a_word(number, above) and not @is_counting_to(number, next) { return false }
  may_be_a_word = could_open_a_word(number, text)
  is_doubtful = could_be_a_decimal(number, text) or (may_be_a_word and not @is_a_habit(number))
  if is_doubtful and not @has_neighbor(number, next) { return false }
  if may_be_a_word { @unspaced.add(style_of(number)) }
  @latest[style_of(number)] = number.value
  edit highest = @highest.get_or_insert(style_of(number), 0)
  highest = max(highest, number.value)
  if number.numerals == :digits {
    path = number.parents + [number.value]
    @paths.add(path)
    if number.frame == :dot or path.size > 1 {
      for length in 1..=path.size { @open_paths[length] = path[..length] }
    }
  }

  true
}

// "다." is either the third item, or the end of a word that begins on the line above.
fn could_end_a_word(number: Number, above: Str) -> Bool {
  number.numerals == :hangul and number.frame is :dot | :bracket and phrases.may_run_on(above)
}

fn Count.is_counting_to(self, number: Number, next: Int?) -> Bool {
  number.value == 1
    or next == some(number.value + 1)
    or (@latest.get(style_of(number)) is some(last) and last <= number.value)
}

// "2. 5kg" is either the second item, or 2.5 kg with a stray space. Any digit after the dot will
// do, since the list can still vouch for it. "Make item" goes by openings.could_be_a_split_measure.
fn could_be_a_decimal(number: Number, text: Str) -> Bool {
  words = spacing.trim_start(text.trim_prefix(number.text()))
  style_of(number) == :counted(:digits, :dot, 1) and measurements.starts_with_digit(words)
}

// "(1)년" is either the first item, or one year. "(2) 리터" is likewise.
fn could_open_a_word(number: Number, text: Str) -> Bool {
  rest = text.trim_prefix(number.text())
  words = spacing.trim_start(rest)
  is_framed = not number.frame.opening.is_empty() or number.numerals == :keycaps
  is_framed and (words.size == rest.size or units.starts_with_unit(words))
}

// A list that has already run its numbers into its words may skip one and go on doing so.
fn Count.is_a_habit(self, number: Number) -> Bool {
  @unspaced.has(style_of(number)) and @latest[style_of(number)] < number.value
}

fn Count.has_neighbor(self, number: Number, next: Int?) -> Bool {
  @latest.get(style_of(number)) == some(number.value - 1) or next == some(number.value + 1)
}

// "3.2." is the second of March, unless the text is in item 3 or has got as far as "3.1.".
fn Count.is_inside_its_parent(self, number: Number) -> Bool {
  tiers = number.parents.size
  (number.frame != :dot and @paths.has(number.parents))
    or @open_paths.get(tiers) == some(number.parents)
    or @open_paths.get(tiers + 1) == some(number.parents + [number.value - 1])
}

fn Count.expects(self, number: Number, next: Int?) -> Bool {
  if number.numerals.is_enclosed and not number.numerals.is_latin() { return true }
  highest = @highest.get(style_of(number)) else 0
  is_in_reach = number.value <= highest + max_skipped + 1
  is_continued = next == some(number.value + 1)

  if number.is_hyphenated {
    return is_in_reach and (@paths.has(number.parents) or is_continued or highest > 0)
  }

  if not number.parents.is_empty() { return is_in_reach and @is_inside_its_parent(number) }

  // A Latin letter is often an initial, a size or a ⓒ, so it needs a neighbor in its sequence.
  if number.numerals.is_latin() {
    return if number.value == 1 { next is some(2..=3) } else { highest > 0 and is_in_reach }
  }

  is_in_reach or (number.numerals == :digits and is_continued)
}
