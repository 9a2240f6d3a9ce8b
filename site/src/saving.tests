import random
import test_tabs { BrowserTab, css, open_blank_tab, open_tab }
import ./browsing { copied_lines, drawn_levels, drawn_words, open_listing }

with test_tabs

test "depths, order, folds, stars and settings outlast a reload" {
  tab = open_listing("1. a|- b|2. c|- d|- e")
  tab.click(css("#line-4"))
  for key in ["right", "e", "up", "up", "alt+up"] { tab.press(key) }
  tab.click("Fold all")
  tab.click("Large")
  tab.reload()
  expect drawn_words(tab) == "c d e a" and drawn_levels(tab) == "1123"
  expect tab.count(css(".pin")) == 1 and tab.attribute("Large", "aria-pressed") == "true"
}

test "a kept marker outlasts a reload" {
  tab = open_listing("1. a|* b")
  tab.click(css("#line-1"))
  tab.click("Keep marker")
  tab.reload()
  expect drawn_words(tab) == "a * b"
}

test "what was undone stays undone after a reload" {
  tab = open_listing("1. a|- b")
  tab.click("Fold all")
  tab.click("Undo")
  tab.reload()
  expect drawn_words(tab) == "a b"
}

test "a new tab starts from the latest work, and two tabs don't overwrite each other" {
  first = open_listing("1. a")
  second = open_tab("/")
  expect drawn_words(second) == "a"
  second.click("New description")
  second.paste("The seller's description", "1. b")
  second.click("Find the outline")
  expect drawn_words(first) == "a"
  first.reload()
  expect drawn_words(first) == "a"
}

test "saved lines that would lose or repeat words are ignored" {
  tab = open_blank_tab()
  line = `{"id":1,"depth":0,"base":0}`
  tab.store(:local, "latest-listing", `{"source":"1. a\n2. b","lines":[` + "{line},{line}]}")
  tab.visit("/")
  expect drawn_words(tab) == "a b"
}

test "work goes on when the browser's storage is full" {
  tab = open_listing("1. a|- b")
  tab.set_storage_full(true)
  tab.click("Fold all")
  expect drawn_words(tab) == "a"
}

test "a tab that has only been read keeps its description when another tab starts a new one" {
  open_listing("1. a").close()
  first = open_tab("/")
  open_tab("/").click("New description")
  first.reload()
  expect drawn_words(first) == "a"
}

test "text that's being typed outlasts a reload" {
  tab = open_tab("/")
  tab.type("The seller's description", "1. a")
  tab.reload()
  expect tab.value("The seller's description") == "1. a"
  tab.click("Find the outline")
  tab.click("Edit text")
  tab.type("Text", "1. b")
  tab.reload()
  expect tab.value("Text") == "1. b"
}

test "text that's being typed outlasts a look at a sample" {
  tab = open_tab("/")
  tab.type("The seller's description", "1. a")
  tab.click("Try it in English")
  tab.click("Undo")
  expect tab.value("The seller's description") == "1. a"
}

type Step = write | apply | try_a_sample | start_another | edit_text | star | undo

fn take_step(tab: BrowserTab, step: Step, text: Str) {
  is_editing = tab.count(css("dialog")) == 1
  is_starting = tab.count(css(".start")) == 1
  match step {
    :write if is_editing => tab.type("Text", text)
    :apply if is_editing => tab.click("Apply")
    _ if is_editing => tab.press("escape")
    :undo => tab.press("ctrl+z")
    :try_a_sample if is_starting => tab.click("Try it in English")
    :apply if is_starting and not tab.is_disabled("Find the outline") => {
      tab.click("Find the outline")
    }
    _ if is_starting => tab.type("The seller's description", text)
    :start_another => tab.click("New description")
    :star => tab.click("Mark line 1 essential")
    else => tab.click("Edit text")
  }
}

fn work_in(tab: BrowserTab) -> (List<Text>, Text) {
  draft = if tab.count(css("textarea")) == 1 { tab.value(css("textarea")) } else { "" }
  (tab.texts(css(".tree #line-0 .words")) + tab.texts(css(".fact-words")), draft)
}

test "whatever two tabs do in turn, each has the same work after a reload" {
  set_time_limit(120s)
  var dice = random.new(each(1, 2, 3))
  open_listing("1. a").close()
  tabs = [open_tab("/"), open_tab("/")]
  for round in 0..6 {
    busy = dice.below(2)
    for turn in 0..4 {
      take_step(tabs[busy], Step.all[dice.below(Step.all.size)], "1. draft {round}-{turn}")
    }

    for tab in tabs {
      before = work_in(tab)
      tab.reload()
      expect work_in(tab) == before
    }
  }
}

test "work that was saved before labels were read keeps its order and marks, and gains its lists" {
  tab = open_blank_tab()
  source = `1. a\nPOINT 1. b\n- c\nPOINT 2. d\n- e\n2. f\n- g`
  saved = [
    `{"id":5,"depth":0,"base":0,"is_folded":true}`,
    `{"id":6,"depth":1,"base":1}`,
    `{"id":0,"depth":0,"base":0}`,
    `{"id":1,"depth":1,"base":1}`,
    `{"id":2,"depth":1,"base":1}`,
    `{"id":3,"depth":2,"base":2,"is_essential":true}`,
    `{"id":4,"depth":1,"base":1,"is_pinned":true}`,
  ]
  tab.store(
    :local,
    "latest-listing",
    `{"source":"` + source + `","lines":[` + saved.join(",") + "]}",
  )
  tab.visit("/")
  for _ in 0..2 {
    expect drawn_words(tab) == "f a b c d e" and drawn_levels(tab) == "123221"
    expect tab.texts(css(".fact-words")) == ["d"] and tab.count(css("#line-4 .pin")) == 1

    // This saves it afresh, after which it mustn't be nested a second time.
    for _ in 0..2 { tab.click("Mark line 1 essential") }
    tab.reload()
  }
}

test "an item outlasts a reload, and an edit that leaves its opening as it was" {
  tab = open_listing("1. 구성|-본체|-500ml 물통")
  tab.click(css("#line-2"))
  tab.click("Make item")
  tab.reload()
  expect copied_lines(tab) == "1. 구성|(1) 본체|(2) 500ml 물통"
  for (edited, expected) in [
    ("-500ml 물병", "(2) 500ml 물병"), ("-5℃ 보냉 물병", "-5℃ 보냉 물병"),
  ] {
    tab.click("Edit text")
    tab.type("Text", "1. 구성\n-본체\n{edited}")
    tab.click("Apply")
    expect copied_lines(tab) == "1. 구성|(1) 본체|{expected}"
  }

  expect tab.count(css(".made")) == 0
}

test "labels that were corrected and moved are as they were after a reload" {
  tab = open_listing("1. a|- b|① c|TIP 1 d|• e|TIP 2 f")
  tab.click(css("#line-2"))
  for key in ["left", "left", "alt+up"] { tab.press(key) }
  expect drawn_levels(tab) == "121232"
  tab.reload()
  expect drawn_levels(tab) == "121232"
}

test "the cut outlasts a reload on its own line, even while it has no effect" {
  tab = open_listing("1. a|- b|2. c|3. d")
  tab.click(css("#line-3"))
  for key in ["r", "alt+up", "alt+up"] {
    tab.press_in("Outline", key)
    tab.reload()
    expect tab.texts(css(".cut + .line .words")) == ["d"]
    tab.click(css("#line-3"))
  }

  expect drawn_words(tab) == "d a b c"
}

test "work that was saved before there were cuts opens with its marks, and with no cut" {
  tab = open_blank_tab()
  saved = `[{"id":2,"depth":0,"base":0},{"id":0,"depth":0,"base":0,"is_folded":true},`
    + `{"id":1,"depth":1,"base":1}]`
  rest = `,"items":[],"knows_labels":true}`
  tab.store(:local, "latest-listing", `{"source":"1. a\n- b\n2. c","lines":` + saved + rest)
  tab.visit("/")
  expect drawn_words(tab) == "c a" and tab.count(css(".cut")) == 0
}

test "work that was saved with an item, a cut and a hold opens with them all" {
  tab = open_blank_tab()
  saved = [
    `{"id":0,"depth":0,"base":0}`,
    `{"id":1,"depth":1,"base":1}`,
    `{"id":2,"depth":2,"base":2,"is_essential":true}`,
    `{"id":3,"depth":0,"base":0}`,
    `{"id":4,"depth":1,"base":1}`,
  ]
  source = `{"source":"1. a\nPOINT 2. c\n-500ml\n2. d\n- e","lines":[`
  rest = `],"items":[2],"knows_labels":true,"cut_id":3,"holds":[[1,"comes_off"]]}`
  tab.store(:local, "latest-listing", source + saved.join(",") + rest)
  tab.visit("/")
  expect copied_lines(tab) == "1. a|POINT 1. c|① 500ml|2. d|(1) e" and drawn_levels(tab) == "12312"
  expect tab.texts(css(".fact-words")) == ["500ml"]
    and tab.texts(css(".cut + .line .words")) == ["d"]
}
