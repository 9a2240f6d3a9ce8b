// Starts and ends holds. The page reads a line by those around it, so after a deletion it might
// read one that's left another way. A hold keeps that line's marker off, or in, as it was.
//
// Only a deletion starts a hold. Each edit carries it on or ends it, and entries.with_holds applies
// it whenever the text is read.
import ./deleting { Remainder }
import ./entries { Entry, Hold, Holds }
import ./openings
import ./outline { Reading }
import ./splitting { is_later_piece }
import ./units

// Holds each line that the page would read another way in `source`, which has only the `kept`
// lines. "Make item" comes on top of that.
pub fn start(before: Reading, kept: [Size], source: Str) -> Holds {
  claim every id, hold in result {
    id < kept.size and (hold == :stays_in or before.entries.get(kept[id])?.marker is not none)
  }

  formers = entries.with_holds(entries.read(before.source), before.holds)
  var holds: Holds = Map()
  for id, entry in entries.read(source) {
    invariant every done, hold in holds {
      done < kept.size and (hold == :stays_in or before.entries.get(kept[done])?.marker is not none)
    }

    had_marker = formers[kept[id]].marker is not none
    if had_marker != (entry.marker is not none) {
      holds[id] = if had_marker { :comes_off } else { :stays_in }
    }
  }

  holds
}

// Returns the holds of the edited text. A hold ends once the page agrees with it.
pub fn carry(remainder: Remainder, after: Reading) -> Holds {
  claim every id, hold in result { remainder.hold_of(id) == some(hold) }

  var holds: Holds = Map()
  for id, left_id in remainder.left_ids {
    former = left_id else continue
    hold = remainder.left.reading.holds.get(former) else continue
    entry = after.entries[id]
    is_needed = (hold == :comes_off) == (entry.marker is none)
    if not is_needed or is_later_piece(remainder.left_ids, id) { continue }
    if stays_held(hold, remainder.left.reading.entries[former].marked(), entry.marked()) {
      holds[id] = hold
    }
  }

  holds
}

// A held line may be renumbered or reworded, but mustn't come to lose a size or an amount.
fn stays_held(hold: Hold, former: Entry, entry: Entry) -> Bool {
  if former.text == entry.text { return true }
  if former.marker?.style() != entry.marker?.style() { return false }
  opens_alike = units.first_word_or_figure(former.words) == units.first_word_or_figure(entry.words)
  if hold == :stays_in { return opens_alike }
  counts_higher = (former.value(), entry.value()) is (some(was), some(now)) and now > was
  not counts_higher and (opens_alike or openings.read(entry.text) is not none)
}

// Which new lines are held isn't known until they're matched. So the matching takes a marker to
// come off if it always did in the old text. These holds are only for that, and are never kept.
pub fn presume(before: Reading, after: Reading) -> Holds {
  var always_came_off = Map<Text, Bool>(), holds: Holds = Map()
  for entry in before.entries {
    written = (entry.marked().marker else continue).text()
    always_came_off[written] =
      entry.marker is not none and always_came_off.get(written) != some(false)
  }

  for id, entry in after.entries {
    if entry.marker is not none { continue }
    written = (entry.marked().marker else continue).text()
    if always_came_off.get(written) == some(true) { holds[id] = :comes_off }
  }

  holds
}

// Says whether the old line that a new one comes from had its marker off.
pub spec fn came_off(id: Int, before: Reading, origins: [Size?]) -> Bool {
  some(some(origin)) = origins.get(id) else return false
  before.holds.get(origin) == some(:comes_off) or before.entries.get(origin)?.marker is not none
}
