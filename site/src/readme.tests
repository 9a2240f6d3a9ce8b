// This follows the worked example, and takes its two texts from README.md so that they stay true.
import test_tabs { css }
import ./browsing { drawn_levels, drawn_stars, open_listing, phone_rows }

const readme: Str = embed "../../README.md"

test "the example in README.md runs as shown" with test_tabs {
  set_time_limit(120s)
  [_, pasted, _, copied, _] =
    readme.replace("```text", "```").split_text("```\n").list() else panic("it has two texts")
  tab = open_listing(pasted)
  tab.click(css("#line-7"))
  expect drawn_levels(tab) == "12212323"
  for key in ["left", "e"] { tab.press(key) }
  expect drawn_levels(tab) == "12212322" and drawn_stars(tab) == ["새우 함유"]

  tab.click("Arrange")
  tab.drag(css(".title", text: "2. 보관"), css(".title", text: "1. 구성"))
  tab.click("Fold all")
  expect phone_rows(tab) == "1. 보관|(3) 새우 함유|2. 구성"
  expect tab.texts(css(".distance b")) == ["0.0 screens before it"]

  tab.click("Copy")
  tab.click("Copy text")
  expect tab.copied() == copied
}
