// Tells apart the lines whose words are on other lines too, by what's around them.
import diff
import ./pairing { Pairing, Sign }
import ./traits { Traits }

// The surest evidence comes first.
table Evidence          | needs_same_parent: Bool {
  landmark_and_contents | true
  contents_under_parent | true
  words_under_parent    | true
  landmark_and_words    | false
  words                 | false
  text                  | false
}

fn Evidence.of(self, line: Traits) -> Sign {
  match self {
    :landmark_and_contents => (line.landmark, line.contents)
    :contents_under_parent => ("", line.contents)
    :landmark_and_words => (line.landmark, line.words)
    :words_under_parent | :words => ("", line.words)
    :text => ("", line.text)
  }
}

// Pairing a heading gives surer evidence about its children, so this stops at the first row that
// pairs any lines. It returns false if none does.
pub fn pair_by_surest(edit pairing: Pairing) -> Bool {
  for evidence in Evidence.all {
    pairs =
      pairing.find_pairs(line => evidence.of(line), needs_same_parent: evidence.needs_same_parent)
    pairing.pair_all(pairs)
    if not pairs.is_empty() { return true }
  }

  false
}

type Token = paired(old_id: Size) | unpaired(words: Text)

// What's left of the repeated lines goes by its place among the lines that are paired.
pub fn pair_in_order(edit pairing: Pairing) {
  old_tokens: List<Token> = List.filled_by(pairing.before.size, id => {
    if pairing.successors[id] is none { :unpaired(pairing.before[id].words) } else { :paired(id) }
  })

  new_tokens: List<Token> = List.filled_by(pairing.after.size, id => {
    if pairing.origins[id] is some(old_id) {
      :paired(old_id)
    } else {
      :unpaired(pairing.after[id].words)
    }
  })

  for change in diff.items(old_tokens, new_tokens) {
    if change is :same(old_id, new_id) { pairing.pair(old_id, new_id) }
  }
}
