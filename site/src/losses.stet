// Finds what an edit of the text may have cost the editor, for the four warnings after Edit text.
import ./folding { find_essential, is_essential_at }
import ./joining { Join }
import ./lines { Line }
import ./outline { Outline }
import ./revising { Revision }
import ./rewording
import ./splitting { is_later_piece }

// Each list has the titles of the lines that one warning is about.
pub data Losses {
  exposed: List<Text> = [],
  doubtful: List<Text> = [],
  dropped: List<Text> = [],
  unstarred: List<Text> = [],
}

pub fn find(revision: Revision) -> Losses {
  if not revision.before.lines.any(line => line.is_essential or line.is_pinned) { return Losses {} }
  Losses {
    exposed: titles(revision.after, find_exposed(revision)),
    doubtful: titles(revision.after, find_doubtful_stars(revision)),
    dropped: titles(revision.before, find_dropped(revision)),
    unstarred: titles(revision.after, find_unstarred(revision)),
  }
}

fn titles(shape: Outline, chosen: [Line]) -> List<Text> {
  chosen.map(line => Text(shape.title(line)))
}

// Returns the lines that were in an essential section, and are still there but no longer in one.
fn find_exposed(revision: Revision) -> List<Line> {
  // No line that's matched with an essential one, and has its words, is left out.
  claim every at, line in revision.after.lines {
    every was_at, former in revision.before.lines {
      if revision.lineage.origins.get(line.id) == some(some(former.id))
          and revision.after.title(line) == revision.before.title(former)
          and is_essential_at(revision.before.lines, was_at)
          and not is_essential_at(revision.after.lines, at) {
        result.has(line)
      }
    }
  }

  claim every line in result {
    any at, own in revision.after.lines {
      own == line and not is_essential_at(revision.after.lines, at)
    }
  }

  (was_essential, is_essential) =
    (find_essential(revision.before.lines), find_essential(revision.after.lines))
  is_heir = revision.after.lines.map(line => comes_from(revision, was_essential, line))
  hosts = Set.of(find_unstarred_joins(revision, was_essential, is_heir).map(join => join.host))
  var exposed = List<Line>()
  for at, line in revision.after.lines {
    invariant every done in 0..at {
      if is_heir[done] and not is_essential[done] { exposed.has(revision.after.lines[done]) }
    }

    if not is_essential[at] and (is_heir[at] or hosts.has(line.id)) { exposed.push(line) }
  }

  exposed
}

// Says whether a line is one of the chosen old ones, and doesn't merely stand where that was
// deleted.
fn comes_from(revision: Revision, is_chosen: [Bool], line: Line) -> Bool {
  require is_chosen.size == revision.before.lines.size
  claim every at, former in revision.before.lines {
    if revision.lineage.origins.get(line.id) == some(some(former.id))
        and revision.after.title(line) == revision.before.title(former) {
      result == is_chosen[at]
    }
  }

  at = revision.before.position_of(revision.lineage.origins[line.id] else return false)
    else return false
  (former, title) = (revision.before.title(revision.before.lines[at]), revision.after.title(line))
  is_chosen[at] and (former.contains(title) or rewording.are_alike(former, title))
}

// Finds where the lines of an essential section have been joined, if they have no heir. A starred
// one has passed its star on, so only the others can have been exposed that way.
fn find_unstarred_joins(revision: Revision, was_essential: [Bool], is_heir: [Bool]) -> List<Join> {
  Revision { before, edited, lineage, after } = revision
  var found = Set<Size?>(), gone = List<Line>()
  for at, line in after.lines {
    if is_heir[at] { found.add(lineage.origins[line.id]) }
  }

  for at, line in before.lines {
    if was_essential[at] and not line.is_essential and not found.has(line.id) { gone.push(line) }
  }

  joining.find_joins(before, edited, lineage.origins, gone)
}

// Returns the old lines whose star or fixed depth no line of the revision has taken on.
fn find_dropped(revision: Revision) -> List<Line> {
  joined = Set.of(revision.lineage.joins.map(join => join.old_id))
  revision.before.lines.filter(line => {
    // A join passes on a star, but not a fixed depth.
    has_a_mark_left = line.is_pinned or (line.is_essential and not joined.has(line.id))
    has_a_mark_left and not revision.lineage.origins.has(line.id)
  })
}

// Returns the unstarred lines that an edit has added directly above or below a starred one whose
// words it changed. Each may be the other half of what was starred, which only the editor can say.
fn find_unstarred(revision: Revision) -> List<Line> {
  Revision { before, after, lineage, .. } = revision
  old_lines = Map.of(before.lines, line => (line.id, line))
  var reworded = Set<Int>(), added = List<Line>()
  for at, line in after.lines {
    former = lineage.origins[line.id].map(id => old_lines[id])
    if line.is_essential {
      is_unchanged = former is some(it)
        and (before.words(it) == after.words(line)
          or before.entry(it).text == after.entry(line).text)
      if not is_unchanged { reworded.add(line.id) }
    } else {
      // A line that merely stands where another was deleted is new all the same, unless it's a
      // heading that's over the same lines.
      is_known = former is some(it)
        and (rewording.are_alike(before.title(it), after.title(line))
          or (lines.has_children(after.lines, at)
            and lineage.origins.get(line.id + 1) == some(some(it.id + 1))))
      if not is_known or is_later_piece(lineage.origins, line.id) { added.push(line) }
    }
  }

  added.filter(line => reworded.has(line.id - 1) or reworded.has(line.id + 1))
}

// Returns the starred lines that may not be the ones that the editor starred. A line that was
// plainly moved isn't among them.
fn find_doubtful_stars(revision: Revision) -> List<Line> {
  comparison = compare(revision)
  var doubtful = Set<Size>()
  for line in revision.before.lines {
    if not line.is_essential { continue }
    id = revision.lineage.origins.find(line.id) else continue
    is_doubtful = comparison.is_elsewhere_among_changes(line, id)
      or comparison.heads_only_strangers(line, id)
      or comparison.could_be_renamed_or_moved(line, id)
    if is_doubtful { doubtful.add(id) }
  }

  for join in revision.lineage.joins {
    if comparison.is_a_doubtful_join(join) { doubtful.add(join.host) }
  }

  revision.after.lines.filter(line => line.is_essential and doubtful.has(line.id))
}

// The line is under another heading, and other lines came or went there. Its words may then be
// another line's, as when two prices are raised.
fn Comparison.is_elsewhere_among_changes(self, former: Line, id: Size) -> Bool {
  (was, now) = (@old_footings[former.id], @new_footings[id])
  if now.under == was.under { return false }

  // A heading that still follows the same line was only nested another way.
  if was.is_heading and id > 0 and former.id > 0 and @origins[id - 1] == some(former.id - 1) {
    return false
  }

  // One of two prices may be over a note and the other not.
  is_comparable = now.is_heading == was.is_heading or @is_level_with(former, id)
  is_comparable and (@gained.has(was) or @lost.has(now))
}

// The heading has lost all of its lines, and has some of another's instead.
fn Comparison.heads_only_strangers(self, former: Line, id: Size) -> Bool {
  at = @after.position_of(id) else panic("every line is in the outline")
  section = @after.lines[at + 1..lines.section_end(@after.lines, at)]
  known = section.filter_map(line => @origins[line.id])
  @old_footings[former.id].is_heading
    and not known.is_empty()
    and not known.any(other => other == former.id or @old_footings[other].under == :line(former.id))
}

// The line was taken to be moved and renamed, but the edit may only have reworded lines in place.
fn Comparison.could_be_renamed_or_moved(self, former: Line, id: Size) -> Bool {
  id != former.id and @could_be_only_reworded and @is_renamed(former.id)
}

// The line was joined onto one that's neither its sibling nor its heading, or else the edit may
// only have reworded lines in place.
fn Comparison.is_a_doubtful_join(self, join: Join) -> Bool {
  was_under = @old_footings[join.old_id].under
  is_its_heading = @origins[join.host] is some(origin) and was_under == :line(origin)
  is_its_sibling = @new_footings[join.host].under == was_under
  @could_be_only_reworded or not (is_its_sibling or is_its_heading)
}

// Says whether a new line has an old one's words, at the same depth of its text.
fn Comparison.is_level_with(self, former: Line, id: Size) -> Bool {
  @after.reading.entries[id].words == @before.entry(former).words
    and @after.reading.guesses[id].depth == @before.guess(former).depth
}

// Says whether an old line, or a heading above it, now has other words.
fn Comparison.is_renamed(self, old_id: Size) -> Bool {
  var above: Under = :line(old_id)
  while above is :line(former) {
    id = @origins.find(former) else return true
    if @after.reading.entries[id].words != @before.reading.entries[former].words { return true }
    above = @old_footings[former].under
  }

  false
}

// A line is under a line of the old text, under one that's new, or at the top.
type Under = line(old_id: Size) | new_line | top

data Footing { under: Under, is_heading: Bool }

// This has each line's footing by its id, before and after an edit. `gained` has the footings that
// a line has come to, and `lost` has those that one has left.
data Comparison {
  before: read Outline,
  after: read Outline,
  origins: [Size?],
  old_footings: Map<Size, Footing>,
  new_footings: Map<Size, Footing>,
  gained: Set<Footing>,
  lost: Set<Footing>,
  could_be_only_reworded: Bool,
}

fn compare(revision: Revision) -> Comparison {
  origins = revision.lineage.origins[..]
  old_footings = find_footings(revision.before.lines, id => id)
  new_footings = find_footings(revision.after.lines, id => origins[id])
  var gained = Set<Footing>(), unmoved = Set<Size>(), at_a_note = Set<Text>()
  for id, now in new_footings {
    if origins[id] is some(origin) and old_footings[origin].under == now.under {
      unmoved.add(origin)
      if old_footings[origin].is_heading != now.is_heading {
        at_a_note.add(revision.after.reading.entries[id].words)
      }
    } else {
      gained.add(now)
    }
  }

  lost = Set.of(old_footings.keys().filter(id => not unmoved.has(id)).map(id => old_footings[id]))
  Comparison {
    before: revision.before,
    after: revision.after,
    origins,
    old_footings,
    new_footings,
    gained,
    lost,
    could_be_only_reworded: could_be_only_reworded(revision.before, revision.after, at_a_note),
  }
}

// Returns each line's footing, by its id.
fn find_footings(all: [Line], origin_of: pure fn(Size) -> Size?) -> Map<Size, Footing> {
  var footings = Map<Size, Footing>()
  for at, parent in lines.find_parents(all) {
    under: Under = match parent {
      some(above) => if origin_of(all[above].id) is some(id) { :line(id) } else { :new_line }
      none => :top
    }

    footings[all[at].id] = Footing { under, is_heading: lines.has_children(all, at) }
  }

  footings
}

// The text has kept its shape, and the lines under its headings haven't just changed places.
// `at_a_note` has the words of each line that has come to be over its own list's note, or has left
// it. Such a line counts in both texts.
fn could_be_only_reworded(before: Outline, after: Outline, at_a_note: Set<Text>) -> Bool {
  (one, other) = (leaves(before, at_a_note), leaves(after, at_a_note))
  before.reading.guesses.map(it => it.depth) == after.reading.guesses.map(it => it.depth)
    and (one == other or one.sorted() != other.sorted())
}

// Returns the words of the lines that have nothing under them or are in `also`, in the text's
// order.
fn leaves(shape: Outline, also: Set<Text>) -> List<Text> {
  ends = shape.find_section_ends()
  ids = List
    .filled_by(ends.size, id => Size(id))
    .filter(id => ends[id] == id + 1 or also.has(shape.reading.entries[id].words))
  ids.map(id => shape.reading.entries[id].words)
}
