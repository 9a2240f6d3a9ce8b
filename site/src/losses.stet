// Finds where an edit of the text may have left a hazard to be folded away.
import ./folding { is_in_section }
import ./lines { Line }
import ./matching
import ./outline { Outline, Reading }
import ./rewording

// `edited` is the new text as the page reads it by itself, and `origins` has each line's old id.
pub data Edit { before: read Outline, after: read Outline, edited: read Reading, origins: [Size?] }

spec fn is_essential_at(all: [Line], at: Int) -> Bool {
  any head in 0..all.size { all[head].is_essential and is_in_section(all, head, at) }
}

// Says for each line whether it's in an essential section.
fn find_essential(all: [Line]) -> List<Bool> {
  claim result.size == all.size
  claim every at in 0..all.size { result[at] == is_essential_at(all, at) }

  is_under = folding.find_under(all, line => line.is_essential)
  List.filled_by(all.size, at => all[at].is_essential or is_under[at])
}

// Returns the lines that were in an essential section, and are still there but no longer in one.
pub fn Edit.find_exposed(self) -> List<Line> {
  // No line that's matched with an essential one, and has its words, is left out.
  claim every at, line in @after.lines {
    every was_at, former in @before.lines {
      if @origins.get(line.id) == some(some(former.id))
          and @after.title(line) == @before.title(former)
          and is_essential_at(@before.lines, was_at)
          and not is_essential_at(@after.lines, at) {
        result.has(line)
      }
    }
  }

  claim every line in result {
    any at, own in @after.lines { own == line and not is_essential_at(@after.lines, at) }
  }

  (was_essential, is_essential) = (find_essential(@before.lines), find_essential(@after.lines))
  is_heir = @after.lines.map(line => @comes_from(was_essential, line))
  hosts = @find_hosts(was_essential, is_heir)
  var exposed = List<Line>()
  for at, line in @after.lines {
    invariant every done in 0..at {
      if is_heir[done] and not is_essential[done] { exposed.has(@after.lines[done]) }
    }

    if not is_essential[at] and (is_heir[at] or hosts.has(line.id)) { exposed.push(line) }
  }

  exposed
}

// Says whether a line is one of the chosen old ones, and doesn't merely stand where that was
// deleted.
fn Edit.comes_from(self, is_chosen: [Bool], line: Line) -> Bool {
  require is_chosen.size == @before.lines.size
  claim every at, former in @before.lines {
    if @origins.get(line.id) == some(some(former.id))
        and @after.title(line) == @before.title(former) {
      result == is_chosen[at]
    }
  }

  at = @before.position_of(@origins[line.id] else return false) else return false
  (former, title) = (@before.title(@before.lines[at]), @after.title(line))
  is_chosen[at] and (former.contains(title) or rewording.are_alike(former, title))
}

// Returns the new lines that have gained the words of an essential one which has no heir.
fn Edit.find_hosts(self, was_essential: [Bool], is_heir: [Bool]) -> Set<Size> {
  var found = Set<Size?>(), hosts = Set<Size>()
  for at, line in @after.lines {
    if is_heir[at] { found.add(@origins[line.id]) }
  }

  for at, line in @before.lines {
    if not was_essential[at] or found.has(line.id) { continue }
    for id in matching.find_hosts(@before, @edited, @origins, line.id) { hosts.add(id) }
  }

  hosts
}

// Returns the starred lines that may not be the ones that the editor starred. A line that was
// plainly moved isn't among them.
pub fn Edit.find_doubtful_stars(self) -> List<Line> {
  formers = find_places(@before.lines, id => id)
  places = find_places(@after.lines, id => @origins[id])
  (gained, lost) = compare(formers, places, @origins)
  is_reworded = @could_be_only_reworded(formers, places)
  var doubtful = Set<Size>()
  for line in @before.lines {
    if not line.is_essential { continue }
    former = formers[line.id]
    for id in matching.find_hosts(@before, @edited, @origins, line.id) {
      is_its_heading = @origins[id] is some(origin) and former.under == :line(origin)
      is_near = places[id].under == former.under or is_its_heading
      if is_reworded or not is_near { doubtful.add(id) }
    }

    // Its words may now be another line's, as when two prices are raised. One of them may be over a
    // note and the other not.
    id = @origins.find(line.id) else continue
    is_comparable = places[id].is_heading == former.is_heading or @is_level_with(id, line)
    is_elsewhere = is_comparable and places[id].under != former.under
    is_only_renested =
      former.is_heading and id > 0 and line.id > 0 and @origins[id - 1] == some(line.id - 1)
    has_a_rival =
      is_elsewhere and not is_only_renested and (gained.has(former) or lost.has(places[id]))
    is_renamed = is_reworded and id != line.id and @is_renamed(line.id, formers)
    if has_a_rival or is_renamed or @heads_only_strangers(id, formers) { doubtful.add(id) }
  }

  @after.lines.filter(line => line.is_essential and doubtful.has(line.id))
}

// A line is under a line of the old text, under one that's new, or at the top.
type Under = line(old_id: Size) | new_line | top

data Place { under: Under, is_heading: Bool }

// Returns each line's place, by its id.
fn find_places(all: [Line], origin_of: pure fn(Size) -> Size?) -> Map<Size, Place> {
  var places = Map<Size, Place>()
  for at, parent in lines.find_parents(all) {
    under: Under = match parent {
      some(above) => if origin_of(all[above].id) is some(id) { :line(id) } else { :new_line }
      none => :top
    }

    places[all[at].id] = Place { under, is_heading: lines.has_children(all, at) }
  }

  places
}

// Returns the places that have gained a line, and those that have lost one.
fn compare(
  formers: Map<Size, Place>,
  places: Map<Size, Place>,
  origins: [Size?],
) -> (Set<Place>, Set<Place>) {
  var gained = Set<Place>(), unmoved = Set<Size>()
  for id, place in places {
    if origins[id] is some(origin) and formers[origin].under == place.under {
      unmoved.add(origin)
    } else {
      gained.add(place)
    }
  }

  (gained, Set.of(formers.keys().filter(id => not unmoved.has(id)).map(id => formers[id])))
}

// Says whether a new line has an old one's words, at the same depth of its text.
fn Edit.is_level_with(self, id: Size, former: Line) -> Bool {
  @after.reading.entries[id].words == @before.entry(former).words
    and @after.reading.guesses[id].depth == @before.guess(former).depth
}

// Says whether a heading has lost all of its lines, and has some of another's instead.
fn Edit.heads_only_strangers(self, id: Size, formers: Map<Size, Place>) -> Bool {
  at = @after.position_of(id) else panic("every line is in the outline")
  origin = @origins[id] else return false
  section = @after.lines[at + 1..lines.section_end(@after.lines, at)]
  known = section.filter_map(line => @origins[line.id])
  formers[origin].is_heading
    and not known.is_empty()
    and not known.any(other => other == origin or formers[other].under == :line(origin))
}

// The text has kept its shape, and the lines under its headings haven't just changed places.
fn Edit.could_be_only_reworded(self, formers: Map<Size, Place>, places: Map<Size, Place>) -> Bool {
  // A line that comes to be over its own list's note, or leaves it, counts in both texts.
  var at_a_note = Set<Text>()
  for id, place in places {
    former = formers[@origins[id] else continue]
    if former.under == place.under and former.is_heading != place.is_heading {
      at_a_note.add(@after.reading.entries[id].words)
    }
  }

  (one, other) = (leaves(@before, at_a_note), leaves(@after, at_a_note))
  @before.reading.guesses.map(it => it.depth) == @after.reading.guesses.map(it => it.depth)
    and (one == other or one.sorted() != other.sorted())
}

// Returns the words of the lines that have nothing under them or are in `also`, in the text's
// order.
fn leaves(shape: Outline, also: Set<Text>) -> List<Text> {
  ends = shape.find_section_ends()
  ids = List
    .filled_by(ends.size, id => Size(id))
    .filter(id => ends[id] == id + 1 or also.has(shape.reading.entries[id].words))
  ids.map(id => shape.reading.entries[id].words)
}

// Says whether an old line, or a heading above it, now has other words.
fn Edit.is_renamed(self, old_id: Size, formers: Map<Size, Place>) -> Bool {
  var above: Under = :line(old_id)
  while above is :line(former) {
    id = @origins.find(former) else return true
    if @after.reading.entries[id].words != @before.reading.entries[former].words { return true }
    above = formers[former].under
  }

  false
}
