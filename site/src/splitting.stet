// A line that an edit has cut in two or more is the origin of each of its pieces.
import ./pairing { Pairing }

// Returns the origins, with those of the pieces. A new line is a piece of the one above, if that
// one used to have its words and no longer does.
pub fn with_pieces(pairing: Pairing) -> List<Size?> {
  var origins = copy pairing.origins
  for id in 1..origins.size {
    (none, some(whole)) = (origins[id], origins[id - 1]) else continue
    words = pairing.after[id].words
    if pairing.before[whole].words.count(words) > pairing.after[id - 1].words.count(words) {
      origins[id] = whole
    }
  }

  origins
}

pub fn is_later_piece(origins: [Size?], id: Size) -> Bool {
  id > 0 and origins[id] == origins[id - 1]
}

// Of a line's pieces, only the first takes its place.
pub fn first_pieces(origins: [Size?]) -> List<Size?> {
  List.filled_by(origins.size, id => if is_later_piece(origins, id) { none } else { origins[id] })
}
