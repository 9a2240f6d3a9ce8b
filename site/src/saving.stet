// Keeps the description in the browser. Each tab has its own copy, so that two descriptions can be
// worked on side by side, and a new tab starts from whichever was changed last.
import json { Json }
import storage
import ./outline { Outline, Saved }

live in_this_tab = storage.slot("listing", Saved {}, area: :session)
live latest = storage.slot("latest-listing", Saved {})

// `pasted` is the first screen's text, and `edited` is that of Edit text while it's open.
data Drafts { pasted: Text = "", edited: Text? = none }
Drafts is Json

live drafts = storage.slot("drafts", Drafts {}, area: :session)

pub live pasted = @drafts.value.pasted
pub live edited = @drafts.value.edited

pub fn set_pasted(text: Text) { @drafts.change(it => it.pasted = text) }

pub fn set_edited(text: Text?) { @drafts.change(it => it.edited = text) }

// Another tab may replace the latest work before this one has changed anything.
task take_own_copy {
  if @in_this_tab.found is none { @in_this_tab.set(@latest.value) }
}

pub fn load() -> Outline { outline.restore(@in_this_tab.found else @latest.value) }

// This tab's work becomes the latest only by a change that the editor can see.
pub fn save(before: Outline, current: Outline) {
  saved = current.to_saved()
  @in_this_tab.set(saved)
  if not current.looks_like(before) { @latest.set(saved) }
}
