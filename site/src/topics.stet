// Suggests essential lines, by the words that shoppers usually look for.
import ./folding
import ./outline { Outline }

pub table Topic | title: Str     | clues: Str {
  allergens     | "Allergens"    | "알레르기,알러지,allerg"
  returns       | "Returns"      | "반품,환불,returns,refund"
  delivery      | "Delivery fee" | "배송비,택배비,delivery fee,shipping fee"
  expiry        | "Use by"       | "소비기한,유통기한,use by,best before,expir"
  origin        | "Origin"       | "원산지,제조국,country of origin"
  safety        | "Safety"       | "경고,질식,화재,감전,warning,hazard"
  warranty      | "Warranty"     | "보증,a/s,warranty"
}

pub data Suggestion { key topic: Topic, id: Size }

// Suggests one line for each topic that the description mentions and no essential section covers.
pub fn suggest(current: Outline) -> List<Suggestion> {
  is_essential = folding.find_essential(current.lines)
  texts = current.lines.map(line => current.words(line).lower_ascii())
  var found = List<Suggestion>()
  for topic in Topic.all {
    clues = topic.clues.split(',').list()
    mentions =
      List.filled_by(texts.size, at => at).filter(at => clues.any(clue => texts[at].contains(clue)))
    if mentions.any(at => is_essential[at]) { continue }

    // A whole top-level section is too much to keep open, if a smaller part of it will do.
    at = mentions.first_where(at => current.lines[at].depth > 0) else mentions.first() else continue
    found.push(Suggestion { topic, id: current.lines[at].id })
  }

  found
}
