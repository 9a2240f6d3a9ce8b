// Works out which line of an edited text is which line of the text before it. The same words may
// be under several headings, so a line is known by its surroundings too.
import diff
import ./carrying { Lineage }
import ./deleting
import ./lines
import ./moving
import ./outline { Outline, Reading }
import ./renaming { Heading }
import ./traits { Traits }

// An edited line is still the same line if this percentage of it is left at its two ends.
const min_likeness = 50

// The surest evidence comes first.
table Evidence          | needs_same_parent: Bool {
  place_and_leaves      | false
  only_words            | false
  leaves_under_parent   | true
  landmark_and_contents | true
  contents_under_parent | true
  words_under_parent    | true
  landmark_and_words    | false
  words                 | false
  text                  | false
}

fn Evidence.of(self, line: Traits) -> (Str, Str)? {
  match self {
    :place_and_leaves => (try line.heading?.place, try line.heading?.leaves)
    :leaves_under_parent => {
      if line.heading is some(it) and it.has_own_words { ("", it.leaves) } else { none }
    }
    :only_words => if line.is_repeated { none } else { ("", line.words) }
    :landmark_and_contents => (line.landmark, line.contents)
    :contents_under_parent => ("", line.contents)
    :landmark_and_words => (line.landmark, line.words)
    :words_under_parent | :words => ("", line.words)
    :text => ("", line.text)
  }
}

// `successors` has a new id for each old line, and `origins` has an old id for each new one.
type Matcher {
  before: List<Traits>,
  after: List<Traits>,
  successors: List<Size?>,
  origins: List<Size?>,
}

// Returns the old id of each line of the edited text, or none for a line that's new. If a line was
// split into pieces, each of them has its id. `edited` is that text as the page reads it by itself.
pub fn find_origins(before: Outline, edited: Outline) -> List<Size?> {
  after = edited.reading
  if deleting.trace(before, after) is some(kept) { return kept.map(id => some(id)) }
  former = before.reading
  (old_lines, new_lines) = traits.describe_both(former, after)
  var matcher = Matcher {
    before: old_lines,
    after: new_lines,
    successors: List.filled(former.entries.size, none),
    origins: List.filled(after.entries.size, none),
  }

  matcher.describe_headings(before)
  unchanged = moving.find_unchanged(before, matcher.before, matcher.after)

  // An unchanged line with nothing under it, before or after, is never a renamed heading. What's
  // under it afterwards depends on where the fixed depths go, so that's seen by trying an answer.
  (is_one_move, old_leaves) = (moving.is_one_move(former, after), lines.find_leaves(before.lines))
  var settled = unchanged.filter(((old_id, _)) => is_one_move or old_leaves.has(old_id))
  loop {
    for (old_id, new_id) in settled { matcher.pair(old_id, new_id) }
    var trial = copy matcher
    trial.pair_the_rest()
    origins = trial.with_pieces()
    renamed = unchanged.filter(((old_id, new_id)) => trial.origins[new_id] != some(old_id))
    if renamed.is_empty() { return origins }
    leaves = lines.find_leaves(carrying.carry_over(before, edited, Lineage { origins }).lines)
    settled =
      renamed.filter(((old_id, new_id)) => leaves.has(new_id) or trial.is_swapped(old_id, new_id))
    if settled.is_empty() { return origins }
  }
}

fn Matcher.pair_the_rest(edit self) {
  _ = @pair_by(:place_and_leaves)
  _ = @pair_by(:only_words)
  while @pair_by(:leaves_under_parent) {}
  @pair_retitled()
  while @pair_by_surest() {}
  @pair_in_order()
  @pair_edited()
  @pair_by_children()
}

// Says whether a line's old self is taken to be the next of its own list. That one would be under
// it only by having its fixed depth.
fn Matcher.is_swapped(self, old_id: Size, new_id: Size) -> Bool {
  @successors[old_id] == some(new_id + 1)
    and @after[new_id].parent == @after[new_id + 1].parent
    and @after[new_id].style == @after[new_id + 1].style
}

// Returns the new lines that have gained an old line's words, if it no longer has them itself.
pub fn find_hosts(before: Outline, after: Reading, origins: [Size?], old_id: Size) -> List<Size> {
  formers = before.reading.entries
  at = before.position_of(old_id) else panic("every line is in the outline")
  under = Set.of(before.lines[at + 1..lines.section_end(before.lines, at)].map(line => line.id))
  words = formers[old_id].words
  if words.is_empty() {
    return find_label_hosts(before.reading, after, origins, old_id)
  }

  // A heading that's still over its lines was only renamed.
  if origins.find(old_id) is some(id) and is_over(under, id, after, origins) { return [] }
  holders = List
    .filled_by(origins.size, id => Size(id))
    .filter(id => after.entries[id].text.contains(words))
  if holders.any(id => origins[id] == some(old_id)) { return [] }
  holders.filter(id => {
    had = origins[id].map(origin => formers[origin].text.count(words)) else 0
    is_a_heading = after.guesses.get(id + 1) is some(next) and next.depth > after.guesses[id].depth
    heads_others = is_a_heading and not under.is_empty() and not is_over(under, id, after, origins)
    is_only_renumbered = origins[id] is some(origin)
      and formers[origin].marked().words == after.entries[id].marked().words
    after.entries[id].text.count(words) > had and not heads_others and not is_only_renumbered
  })
}

// Says whether one of these old lines is now in a new line's section, or straight after it.
fn is_over(old_ids: Set<Size>, head: Size, after: Reading, origins: [Size?]) -> Bool {
  below = after.guesses[head + 1..]
  size = below.find_where(guess => guess.depth <= after.guesses[head].depth) else below.size
  inside = origins[head + 1..][..min(max(size, 1), below.size)]
  inside.any(origin => origin is some(id) and old_ids.has(id))
}

// A label that's alone may be joined onto the line below. Any other line that now has its count was
// only renumbered.
fn find_label_hosts(before: Reading, after: Reading, origins: [Size?], old_id: Size) -> List<Size> {
  below = origins.find(Size(old_id + 1)) else return []
  is_joined = not origins.has(old_id)
    and before.guesses[old_id + 1].style != before.guesses[old_id].style
    and after.entries[below].text.starts_with(before.entries[old_id].text)
  if is_joined { [below] } else { [] }
}

// If the two texts nest alike, the editor's corrections hold for both.
fn Matcher.describe_headings(edit self, corrected: Outline) {
  for id, heading in renaming.describe(@before, @after) { @before[id].heading = heading }
  for id, heading in renaming.describe(@after, @before) { @after[id].heading = heading }
  (inferred, ends) = (@before.map(line => line.end), corrected.find_section_ends())
  if inferred == ends or inferred != @after.map(line => line.end) { return }

  for id, end in ends { (@before[id].end, @after[id].end) = (end, end) }
  is_shuffled = @before.map(line => line.words).sorted() == @after.map(line => line.words).sorted()
  correct(edit @before, renaming.describe(@before, @after), is_shuffled)
  correct(edit @after, renaming.describe(@after, @before), is_shuffled)
}

// Like sections, or a list's items, may change places in the text whatever she has put under them.
fn correct(edit all: [Traits], headings: [Heading?], is_shuffled: Bool) {
  for id, edit line in all {
    may_have_moved = match line.heading {
      some(inferred) => inferred.place is none
      none => is_shuffled and line.style != :plain
    }

    line.heading =
      headings[id].map(it => if may_have_moved { Heading { ..it, place: none } } else { it })
  }
}

fn Matcher.pair(edit self, old_id: Size, new_id: Size) {
  (@successors[old_id], @origins[new_id]) = (new_id, old_id)
}

fn unpaired(partners: [Size?]) -> List<Size> {
  List.filled_by(partners.size, id => Size(id)).filter(id => partners[id] is none)
}

// Pairing a heading gives surer evidence about its children, so this stops at the first success.
fn Matcher.pair_by_surest(edit self) -> Bool {
  for evidence in Evidence.all {
    if @pair_by(evidence) { return true }
  }

  false
}

fn Matcher.pair_by(edit self, evidence: Evidence) -> Bool {
  found = @find_pairs(evidence)
  pairs = if evidence == :leaves_under_parent { @without_moved(found) } else { found }
  for (old_id, new_id) in pairs { @pair(old_id, new_id) }
  not pairs.is_empty()
}

// Lines that the evidence can't tell apart are paired in order, if both texts have as many.
fn Matcher.find_pairs(self, evidence: Evidence) -> List<(Size, Size)> {
  var groups = Map<(Size?, (Str, Str)), (List<Size>, List<Size>)>()
  for id in unpaired(@successors) {
    sign = evidence.of(@before[id]) else continue
    parent = if evidence.needs_same_parent { @before[id].parent } else { none }
    groups.get_or_insert((parent, sign), ([], [])).0.push(id)
  }

  for id in unpaired(@origins) {
    sign = evidence.of(@after[id]) else continue
    var parent: Size? = none
    if evidence.needs_same_parent and @after[id].parent is some(above) {
      parent = @origins[above] else continue
    }

    if edit groups.get((parent, sign)) is some(group) { group.1.push(id) }
  }

  var pairs = List<(Size, Size)>()
  for _, (old_ids, new_ids) in groups {
    if old_ids.size != new_ids.size { continue }
    for index, id in old_ids { pairs.push((id, new_ids[index])) }
  }

  pairs
}

// A heading that's over the same lines is the same one, whatever its new words. Where several have
// the same lines, they're paired in order, unless they show signs of having changed places.
fn Matcher.without_moved(self, proposed: [(Size, Size)]) -> List<(Size, Size)> {
  proposed.filter(((old_id, new_id)) => {
    has_a_stranger = @origins[new_id + 1] is some(id) and not (old_id < id < @before[old_id].end)
    not has_a_stranger and not @are_crossed(old_id, new_id, proposed)
  })
}

// Says whether both headings are less like each other than like others over the same lines.
fn Matcher.are_crossed(self, old_id: Size, new_id: Size, proposed: [(Size, Size)]) -> Bool {
  (former, line) = (@before[old_id], @after[new_id])
  not is_retitled(former, line)
    and proposed.any(((_, id)) => is_retitled(former, @after[id]) and are_twins(line, @after[id]))
    and proposed.any(((id, _)) => is_retitled(@before[id], line) and are_twins(line, @before[id]))
}

fn are_twins(one: Traits, other: Traits) -> Bool { one.heading?.leaves == other.heading?.leaves }

fn is_retitled(former: Traits, line: Traits) -> Bool {
  line.words.contains(former.words) or former.words.contains(line.words)
}

// A heading that was only made longer or shorter is the same one, wherever it has gone.
fn Matcher.pair_retitled(edit self) {
  come = headings_only_in(@after, @before)
  for id in headings_only_in(@before, @after) {
    if @successors[id] is not none { continue }
    found =
      come.first_where(other => @origins[other] is none and is_retitled(@before[id], @after[other]))
    if found is some(other) { @pair(id, other) }
  }
}

fn headings_only_in(one: [Traits], other: [Traits]) -> List<Size> {
  known = Set.of(other.map(line => line.words))
  List
    .filled_by(one.size, id => Size(id))
    .filter(id => one[id].is_heading and not known.has(one[id].words))
}

type Token = paired(old_id: Size) | unpaired(words: Text)

// What's left of the repeated lines goes by its place among the lines that are paired.
fn Matcher.pair_in_order(edit self) {
  old_tokens: List<Token> = List.filled_by(@before.size, id => {
    if @successors[id] is none { :unpaired(@before[id].words) } else { :paired(id) }
  })

  new_tokens: List<Token> = List.filled_by(@after.size, id => {
    if @origins[id] is some(old_id) { :paired(old_id) } else { :unpaired(@after[id].words) }
  })

  for change in diff.items(old_tokens, new_tokens) {
    if change is :same(old_id, new_id) { @pair(old_id, new_id) }
  }
}

// An edited line is looked for beside the lines that it used to be between.
fn Matcher.pair_edited(edit self) {
  for id in 0..@before.size {
    if @successors[id] is not none or (id > 0 and @successors[id - 1] is none) { continue }
    gone = run_from(@successors, id, step: 1)
    start = if id == 0 { 0 } else { (@successors[id - 1] else continue) + 1 }
    end = if id + gone.size == @before.size {
      @after.size
    } else {
      @successors[id + gone.size] else continue
    }

    under_previous = run_from(@origins, start, step: 1)
    is_enclosed = start + under_previous.size == end
    over_next: List<Size> = if is_enclosed { [] } else { run_from(@origins, end - 1, step: -1) }
    @pair_alike(gone, under_previous + over_next, is_enclosed)
  }
}

// A heading that was rewritten is known by the lines that are still under it.
fn Matcher.pair_by_children(edit self) {
  for id in reverse 0..@after.size {
    old_heading = @before[@origins[id] else continue].parent else continue
    new_heading = @after[id].parent else continue
    if @successors[old_heading] is none and @origins[new_heading] is none {
      @pair(old_heading, new_heading)
    }
  }
}

fn run_from(partners: [Size?], start: Int, step: Int) -> List<Size> {
  var run = List<Size>(), id = start
  while 0 <= id < partners.size and partners[id] is none {
    run.push(id)
    id += step
  }

  run
}

// One line in the place of another is the same line, however much it was rewritten. If it isn't
// enclosed by the same two neighbors, it has to be under the same heading.
fn Matcher.pair_alike(edit self, gone: [Size], come: [Size], is_enclosed: Bool) {
  for id in gone {
    open = come.filter(
      other => @origins[other] is none and (is_enclosed or @are_placed_alike(id, other))
    )
    best = open.min_by(other => -resemblance(@before[id], @after[other])) else continue
    is_only_one = gone.size == 1 and open.size == 1
    if is_only_one or resemblance(@before[id], @after[best]) >= min_likeness { @pair(id, best) }
  }
}

fn Matcher.are_placed_alike(self, old_id: Size, new_id: Size) -> Bool {
  has_same_parent = match (@before[old_id].parent, @after[new_id].parent) {
    (some(old_parent), some(new_parent)) => @origins[new_parent] == some(old_parent)
    (old_parent, new_parent) => old_parent == new_parent
  }

  has_same_parent and @before[old_id].is_heading == @after[new_id].is_heading
}

// An item is the same one while it opens the same way, however the rest of it is rewritten.
fn resemblance(one: Traits, other: Traits) -> Int {
  opens_alike = one.opening is not none and one.opening == other.opening
  likeness(one.words, other.words) + if opens_alike { 100 } else { 0 }
}

pub fn are_alike(one: Str, other: Str) -> Bool { likeness(one, other) >= min_likeness }

fn likeness(one: Str, other: Str) -> Int {
  shared = one.common_prefix(other).size + one.common_suffix(other).size
  min(shared * 100 / max(min(one.size, other.size), 1), 100)
}

// A new line is a piece of the one above, if that one used to have its words and no longer does.
fn Matcher.with_pieces(self) -> List<Size?> {
  var origins = copy @origins
  for id in 1..origins.size {
    (none, some(whole)) = (origins[id], origins[id - 1]) else continue
    words = @after[id].words
    if @before[whole].words.count(words) > @after[id - 1].words.count(words) { origins[id] = whole }
  }

  origins
}
