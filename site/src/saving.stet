// Keeps the description in the browser. Each tab has its own copy, so that two descriptions can be
// worked on side by side, and a new tab starts from whichever was changed last.
import json { Json }
import storage
import ./lines { Line }
import ./outline { Outline }

data Saved { source: Text = "", lines: List<Line> = [] }
Saved is Json

live in_this_tab = storage.slot("listing", Saved {}, area: :session)
live latest = storage.slot("latest-listing", Saved {})

// If the saved lines don't fit the text, the text alone is opened.
pub fn load() -> Outline {
  saved = @in_this_tab.found else @latest.value
  var loaded = outline.read(saved.source)
  _ = loaded.adopt(saved.lines)
  loaded
}

pub fn save(current: Outline) {
  saved = Saved { source: current.reading.source, lines: current.lines }
  @in_this_tab.set(saved)
  @latest.set(saved)
}
