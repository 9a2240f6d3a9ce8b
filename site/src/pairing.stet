// What the matching has settled so far. Each of its passes pairs some of the lines that are left.
import ./traits { Traits }

// `successors` has a new id for each old line, and `origins` has an old id for each new one.
pub type Pairing {
  pub readonly before: [Traits],
  pub readonly after: [Traits],
  pub readonly successors: List<Size?>,
  pub readonly origins: List<Size?>,
}

// This is an old line's id, and then a new line's.
pub type Pair = (Size, Size)

// A pass takes two lines to be the same if they have the same sign.
pub type Sign = (Str, Str)

pub fn Pairing.new(before: [Traits], after: [Traits]) -> Pairing {
  Pairing {
    before,
    after,
    successors: List.filled(before.size, none),
    origins: List.filled(after.size, none),
  }
}

pub fn Pairing.pair(edit self, old_id: Size, new_id: Size) {
  (@successors[old_id], @origins[new_id]) = (new_id, old_id)
}

pub fn Pairing.pair_all(edit self, pairs: [Pair]) {
  for (old_id, new_id) in pairs { @pair(old_id, new_id) }
}

// Finds the unpaired lines that have the same sign in both texts. Lines that it can't tell apart go
// in order, if both texts have as many.
pub fn Pairing.find_pairs(
  self,
  sign_of: pure fn(Traits) -> Sign?,
  needs_same_parent: Bool = false,
) -> List<Pair> {
  var groups = Map<(Size?, Sign), (List<Size>, List<Size>)>()
  for id in unpaired(@successors) {
    sign = sign_of(@before[id]) else continue
    parent = if needs_same_parent { @before[id].parent } else { none }
    groups.get_or_insert((parent, sign), ([], [])).0.push(id)
  }

  for id in unpaired(@origins) {
    sign = sign_of(@after[id]) else continue
    var parent: Size? = none
    if needs_same_parent and @after[id].parent is some(above) {
      parent = @origins[above] else continue
    }

    if edit groups.get((parent, sign)) is some(group) { group.1.push(id) }
  }

  var pairs = List<Pair>()
  for _, (old_ids, new_ids) in groups {
    if old_ids.size != new_ids.size { continue }
    for index, id in old_ids { pairs.push((id, new_ids[index])) }
  }

  pairs
}

fn unpaired(partners: [Size?]) -> List<Size> {
  List.filled_by(partners.size, id => Size(id)).filter(id => partners[id] is none)
}
