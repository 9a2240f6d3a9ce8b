// Knows a line whose words were changed, by its neighbors and by what's left of those words.
import ./pairing { Pairing }
import ./traits { Traits }

// An edited line is still the same line if this percentage of it is left at its two ends.
const min_likeness = 50

// An edited line is looked for beside the lines that it used to be between.
pub fn pair_by_neighbors(edit pairing: Pairing) {
  for id in 0..pairing.before.size {
    if pairing.successors[id] is not none or (id > 0 and pairing.successors[id - 1] is none) {
      continue
    }

    gone = run_from(pairing.successors, id, step: 1)
    start = if id == 0 { 0 } else { (pairing.successors[id - 1] else continue) + 1 }
    end = if id + gone.size == pairing.before.size {
      pairing.after.size
    } else {
      pairing.successors[id + gone.size] else continue
    }

    under_previous = run_from(pairing.origins, start, step: 1)
    is_enclosed = start + under_previous.size == end
    over_next: List<Size> = if is_enclosed {
      []
    } else {
      run_from(pairing.origins, end - 1, step: -1)
    }

    pair_alike(edit pairing, gone, under_previous + over_next, is_enclosed)
  }
}

fn run_from(partners: [Size?], start: Int, step: Int) -> List<Size> {
  var run = List<Size>(), id = start
  while 0 <= id < partners.size and partners[id] is none {
    run.push(id)
    id += step
  }

  run
}

// One line in the place of another is the same line, however much it was rewritten. If it isn't
// enclosed by the same two neighbors, it has to be under the same heading.
fn pair_alike(edit pairing: Pairing, gone: [Size], come: [Size], is_enclosed: Bool) {
  for id in gone {
    open = come.filter(
      other => pairing.origins[other] is none
        and (is_enclosed or are_placed_alike(pairing, id, other))
    )
    best =
      open.min_by(other => -resemblance(pairing.before[id], pairing.after[other])) else continue
    is_only_one = gone.size == 1 and open.size == 1
    if is_only_one or resemblance(pairing.before[id], pairing.after[best]) >= min_likeness {
      pairing.pair(id, best)
    }
  }
}

fn are_placed_alike(pairing: Pairing, old_id: Size, new_id: Size) -> Bool {
  has_same_parent = match (pairing.before[old_id].parent, pairing.after[new_id].parent) {
    (some(old_parent), some(new_parent)) => pairing.origins[new_parent] == some(old_parent)
    (old_parent, new_parent) => old_parent == new_parent
  }

  has_same_parent and pairing.before[old_id].is_heading == pairing.after[new_id].is_heading
}

// An item is the same one while it opens the same way, however the rest of it is rewritten.
fn resemblance(one: Traits, other: Traits) -> Int {
  opens_alike = one.opening is not none and one.opening == other.opening
  likeness(one.words, other.words) + if opens_alike { 100 } else { 0 }
}

pub fn are_alike(one: Str, other: Str) -> Bool { likeness(one, other) >= min_likeness }

fn likeness(one: Str, other: Str) -> Int {
  shared = one.common_prefix(other).size + one.common_suffix(other).size
  min(shared * 100 / max(min(one.size, other.size), 1), 100)
}
