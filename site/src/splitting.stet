// A line that an edit has cut in two or more is the origin of each of its pieces.

pub fn is_later_piece(origins: [Size?], id: Size) -> Bool {
  id > 0 and origins[id] == origins[id - 1]
}

// Of a line's pieces, only the first takes its place.
pub fn first_pieces(origins: [Size?]) -> List<Size?> {
  List.filled_by(origins.size, id => if is_later_piece(origins, id) { none } else { origins[id] })
}
