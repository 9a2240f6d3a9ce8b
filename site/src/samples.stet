// An invented listing, with the slips that real ones have: a skipped number, two items run
// together, notes at the wrong depth, and the facts that matter at the very end.

pub const korean: Str = embed "samples/korean.txt"
pub const english: Str = embed "samples/english.txt"

// The first screen shows what becomes of this until something has been pasted.
pub const teaser = """
  1. What's in the box
  ★ Pork dumplings
  1.5kg (about 22 pieces)
  ① Mild enough for children
  ② Won't burst in a soup
  ★ Kimchi dumplings
  2. Storage
  -18℃ or colder
  ① Don't refreeze
  """
