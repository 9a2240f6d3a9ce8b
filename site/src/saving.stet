// Keeps the description in the browser. Each tab has its own copy, so that two descriptions can be
// worked on side by side, and a new tab starts from whichever was changed last.
import json { Json }
import storage
import ./lines { Line }
import ./outline { Outline }

data Saved { source: Text = "", lines: List<Line> = [] }
Saved is Json

live in_this_tab = storage.slot("listing", Saved {}, area: :session)
live latest = storage.slot("latest-listing", Saved {})

pub fn load() -> Outline {
  saved = @in_this_tab.found else @latest.value
  outline.restore(saved.source, saved.lines)
}

pub fn save(current: Outline) {
  saved = Saved { source: current.reading.source, lines: current.lines }
  @in_this_tab.set(saved)
  @latest.set(saved)
}
