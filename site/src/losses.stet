// Finds what an edit of the text may have cost the editor, for the four warnings after Edit text.
import ./folding { is_in_section }
import ./joining { Join }
import ./lines { Line }
import ./outline { Outline }
import ./revising { Revision }
import ./rewording
import ./splitting { is_later_piece }

// Each list has the titles of the lines that one warning is about.
pub data Losses {
  exposed: List<Text> = [],
  doubtful: List<Text> = [],
  dropped: List<Text> = [],
  unstarred: List<Text> = [],
}

pub fn find(revision: Revision) -> Losses {
  if not revision.before.lines.any(line => line.is_essential or line.is_pinned) { return Losses {} }
  Losses {
    exposed: titles(revision.after, find_exposed(revision)),
    doubtful: titles(revision.after, find_doubtful_stars(revision)),
    dropped: titles(revision.before, find_dropped(revision)),
    unstarred: titles(revision.after, find_unstarred(revision)),
  }
}

fn titles(shape: Outline, chosen: [Line]) -> List<Text> {
  chosen.map(line => Text(shape.title(line)))
}

spec fn is_essential_at(all: [Line], at: Int) -> Bool {
  any head in 0..all.size { all[head].is_essential and is_in_section(all, head, at) }
}

// Says for each line whether it's in an essential section.
fn find_essential(all: [Line]) -> List<Bool> {
  claim result.size == all.size
  claim every at in 0..all.size { result[at] == is_essential_at(all, at) }

  is_under = folding.find_under(all, line => line.is_essential)
  List.filled_by(all.size, at => all[at].is_essential or is_under[at])
}

// Returns the lines that were in an essential section, and are still there but no longer in one.
fn find_exposed(revision: Revision) -> List<Line> {
  // No line that's matched with an essential one, and has its words, is left out.
  claim every at, line in revision.after.lines {
    every was_at, former in revision.before.lines {
      if revision.lineage.origins.get(line.id) == some(some(former.id))
          and revision.after.title(line) == revision.before.title(former)
          and is_essential_at(revision.before.lines, was_at)
          and not is_essential_at(revision.after.lines, at) {
        result.has(line)
      }
    }
  }

  claim every line in result {
    any at, own in revision.after.lines {
      own == line and not is_essential_at(revision.after.lines, at)
    }
  }

  (was_essential, is_essential) =
    (find_essential(revision.before.lines), find_essential(revision.after.lines))
  is_heir = revision.after.lines.map(line => comes_from(revision, was_essential, line))
  hosts = Set.of(find_unstarred_joins(revision, was_essential, is_heir).map(join => join.host))
  var exposed = List<Line>()
  for at, line in revision.after.lines {
    invariant every done in 0..at {
      if is_heir[done] and not is_essential[done] { exposed.has(revision.after.lines[done]) }
    }

    if not is_essential[at] and (is_heir[at] or hosts.has(line.id)) { exposed.push(line) }
  }

  exposed
}

// Says whether a line is one of the chosen old ones, and doesn't merely stand where that was
// deleted.
fn comes_from(revision: Revision, is_chosen: [Bool], line: Line) -> Bool {
  require is_chosen.size == revision.before.lines.size
  claim every at, former in revision.before.lines {
    if revision.lineage.origins.get(line.id) == some(some(former.id))
        and revision.after.title(line) == revision.before.title(former) {
      result == is_chosen[at]
    }
  }

  at = revision.before.position_of(revision.lineage.origins[line.id] else return false)
    else return false
  (former, title) = (revision.before.title(revision.before.lines[at]), revision.after.title(line))
  is_chosen[at] and (former.contains(title) or rewording.are_alike(former, title))
}

// Finds where the lines of an essential section have been joined, if they have no heir. A starred
// one has passed its star on, so only the others can have been exposed that way.
fn find_unstarred_joins(revision: Revision, was_essential: [Bool], is_heir: [Bool]) -> List<Join> {
  Revision { before, edited, lineage, after } = revision
  var found = Set<Size?>(), gone = List<Line>()
  for at, line in after.lines {
    if is_heir[at] { found.add(lineage.origins[line.id]) }
  }

  for at, line in before.lines {
    if was_essential[at] and not line.is_essential and not found.has(line.id) { gone.push(line) }
  }

  joining.find_joins(before, edited, lineage.origins, gone)
}

// Returns the old lines whose star or fixed depth no line of the revision has taken on.
fn find_dropped(revision: Revision) -> List<Line> {
  joined = Set.of(revision.lineage.joins.map(join => join.old_id))
  revision.before.lines.filter(line => {
    // A join passes on a star, but not a fixed depth.
    has_a_mark_left = line.is_pinned or (line.is_essential and not joined.has(line.id))
    has_a_mark_left and not revision.lineage.origins.has(line.id)
  })
}

// Returns the unstarred lines that an edit has added directly above or below a starred one whose
// words it changed. Each may be the other half of what was starred, which only the editor can say.
fn find_unstarred(revision: Revision) -> List<Line> {
  Revision { before, after, lineage, .. } = revision
  old_lines = Map.of(before.lines, line => (line.id, line))
  var reworded = Set<Int>(), added = List<Line>()
  for at, line in after.lines {
    former = lineage.origins[line.id].map(id => old_lines[id])
    if line.is_essential {
      is_unchanged = former is some(it)
        and (before.words(it) == after.words(line)
          or before.entry(it).text == after.entry(line).text)
      if not is_unchanged { reworded.add(line.id) }
    } else {
      // A line that merely stands where another was deleted is new all the same, unless it's a
      // heading that's over the same lines.
      is_known = former is some(it)
        and (rewording.are_alike(before.title(it), after.title(line))
          or (lines.has_children(after.lines, at)
            and lineage.origins.get(line.id + 1) == some(some(it.id + 1))))
      if not is_known or is_later_piece(lineage.origins, line.id) { added.push(line) }
    }
  }

  added.filter(line => reworded.has(line.id - 1) or reworded.has(line.id + 1))
}

// Returns the starred lines that may not be the ones that the editor starred. A line that was
// plainly moved isn't among them.
fn find_doubtful_stars(revision: Revision) -> List<Line> {
  formers = find_places(revision.before.lines, id => id)
  places = find_places(revision.after.lines, id => revision.lineage.origins[id])
  (gained, lost) = compare(formers, places, revision.lineage.origins)
  is_reworded = could_be_only_reworded(revision, formers, places)
  var doubtful = Set<Size>()
  for line in revision.before.lines {
    if not line.is_essential { continue }
    former = formers[line.id]
    for join in revision.lineage.joins.filter(it => it.old_id == line.id) {
      id = join.host
      is_its_heading =
        revision.lineage.origins[id] is some(origin) and former.under == :line(origin)
      is_near = places[id].under == former.under or is_its_heading
      if is_reworded or not is_near { doubtful.add(id) }
    }

    // Its words may now be another line's, as when two prices are raised. One of them may be over a
    // note and the other not.
    id = revision.lineage.origins.find(line.id) else continue
    is_comparable = places[id].is_heading == former.is_heading or is_level_with(revision, id, line)
    is_elsewhere = is_comparable and places[id].under != former.under
    is_only_renested = former.is_heading
      and id > 0
      and line.id > 0
      and revision.lineage.origins[id - 1] == some(line.id - 1)
    has_a_rival =
      is_elsewhere and not is_only_renested and (gained.has(former) or lost.has(places[id]))
    is_renamed = is_reworded and id != line.id and is_renamed(revision, line.id, formers)
    if has_a_rival or is_renamed or heads_only_strangers(revision, id, formers) { doubtful.add(id) }
  }

  revision.after.lines.filter(line => line.is_essential and doubtful.has(line.id))
}

// A line is under a line of the old text, under one that's new, or at the top.
type Under = line(old_id: Size) | new_line | top

data Place { under: Under, is_heading: Bool }

// Returns each line's place, by its id.
fn find_places(all: [Line], origin_of: pure fn(Size) -> Size?) -> Map<Size, Place> {
  var places = Map<Size, Place>()
  for at, parent in lines.find_parents(all) {
    under: Under = match parent {
      some(above) => if origin_of(all[above].id) is some(id) { :line(id) } else { :new_line }
      none => :top
    }

    places[all[at].id] = Place { under, is_heading: lines.has_children(all, at) }
  }

  places
}

// Returns the places that have gained a line, and those that have lost one.
fn compare(
  formers: Map<Size, Place>,
  places: Map<Size, Place>,
  origins: [Size?],
) -> (Set<Place>, Set<Place>) {
  var gained = Set<Place>(), unmoved = Set<Size>()
  for id, place in places {
    if origins[id] is some(origin) and formers[origin].under == place.under {
      unmoved.add(origin)
    } else {
      gained.add(place)
    }
  }

  (gained, Set.of(formers.keys().filter(id => not unmoved.has(id)).map(id => formers[id])))
}

// Says whether a new line has an old one's words, at the same depth of its text.
fn is_level_with(revision: Revision, id: Size, former: Line) -> Bool {
  revision.after.reading.entries[id].words == revision.before.entry(former).words
    and revision.after.reading.guesses[id].depth == revision.before.guess(former).depth
}

// Says whether a heading has lost all of its lines, and has some of another's instead.
fn heads_only_strangers(revision: Revision, id: Size, formers: Map<Size, Place>) -> Bool {
  at = revision.after.position_of(id) else panic("every line is in the outline")
  origin = revision.lineage.origins[id] else return false
  section = revision.after.lines[at + 1..lines.section_end(revision.after.lines, at)]
  known = section.filter_map(line => revision.lineage.origins[line.id])
  formers[origin].is_heading
    and not known.is_empty()
    and not known.any(other => other == origin or formers[other].under == :line(origin))
}

// The text has kept its shape, and the lines under its headings haven't just changed places.
fn could_be_only_reworded(
  revision: Revision,
  formers: Map<Size, Place>,
  places: Map<Size, Place>,
) -> Bool {
  // A line that comes to be over its own list's note, or leaves it, counts in both texts.
  var at_a_note = Set<Text>()
  for id, place in places {
    former = formers[revision.lineage.origins[id] else continue]
    if former.under == place.under and former.is_heading != place.is_heading {
      at_a_note.add(revision.after.reading.entries[id].words)
    }
  }

  (one, other) = (leaves(revision.before, at_a_note), leaves(revision.after, at_a_note))
  revision.before.reading.guesses.map(it => it.depth)
      == revision.after.reading.guesses.map(it => it.depth)
    and (one == other or one.sorted() != other.sorted())
}

// Returns the words of the lines that have nothing under them or are in `also`, in the text's
// order.
fn leaves(shape: Outline, also: Set<Text>) -> List<Text> {
  ends = shape.find_section_ends()
  ids = List
    .filled_by(ends.size, id => Size(id))
    .filter(id => ends[id] == id + 1 or also.has(shape.reading.entries[id].words))
  ids.map(id => shape.reading.entries[id].words)
}

// Says whether an old line, or a heading above it, now has other words.
fn is_renamed(revision: Revision, old_id: Size, formers: Map<Size, Place>) -> Bool {
  var above: Under = :line(old_id)
  while above is :line(former) {
    id = revision.lineage.origins.find(former) else return true
    if revision.after.reading.entries[id].words != revision.before.reading.entries[former].words {
      return true
    }

    above = formers[former].under
  }

  false
}
