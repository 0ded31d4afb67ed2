import test_tabs { BrowserTab, css, open_tab }
import ./organizer { open_with }
import ./rules/fixtures { block, survey_of }

with test_tabs

const all_clear = "Both sides checked. No piece has answers for two custodians."
const wrong_edge = "What if the printer flips on the wrong edge?"

fn backs(tab: BrowserTab) -> List<Text> { tab.texts(css(".lit-sheet li span")) }

test "each part has only itself behind it, on either edge" {
  tab = open_tab("/")
  tab.click("Against the light")
  tab.click("Print")
  for sides in ["Both sides, flipped on the short edge", "Both sides, flipped on the long edge"] {
    tab.type("Sides", sides)
    expect backs(tab) == ["Behind it: Part A", "Behind it: Part B", "Behind it: Part C"]
    expect tab.is_visible(all_clear) and tab.count(css(".clashes rect")) == 0
  }

  expect tab.texts(css(".lit-sheet li b"))[1] == "Part B: Kāhui kaumātua"
}

// The parts are 77, 110 and 110 mm high, so from the bottom up they begin at 0, 110 and 220.
test "a wrong flip shows where the custodians would be mixed" {
  tab = open_tab("/")
  tab.click("Against the light")
  expect tab.attribute(css(".through"), "data-flip") == "long_edge"
  tab.click(wrong_edge)
  expect tab.attribute(css(".through"), "data-flip") == "short_edge"
  expect tab.is_visible("That would mix custodians on 1 sheet, so print a sample first.")
  expect backs(tab)
    == ["Behind it: Part C", "Behind it: Part B, Part C", "Behind it: Part A, Part B"]
  spans = [1, 2, 3, 4].map(n => css(".clashes rect:nth-of-type({n})"))
  expect spans.map(span => tab.attribute(span, "y") else "") == ["0", "77", "220", "187"]
  expect spans.map(span => tab.attribute(span, "height") else "") == ["77", "33", "77", "33"]
}

test "fronts only, and whole sheets, are safe even on the wrong edge" {
  tab = open_tab("/")
  tab.click("Against the light")
  tab.click(wrong_edge)
  tab.click("Print")
  tab.type("Sides", "Fronts only")
  expect tab.is_visible(all_clear) and backs(tab) == List.filled(3, "Behind it: no answers")
  tab.type("Sides", "Both sides, flipped on the long edge")
  tab.click("Give each part whole sheets, with no cutting")
  expect tab.is_visible(all_clear)
}

test "a wrong flip that would put one custodian's label behind another's answers isn't all clear" {
  tab = open_with(survey_of([block(1, 1, 1), block(2, 1, 2)]))
  tab.click("Against the light")
  expect tab.texts(css(".through .pointer")) == List.filled(2, "Nothing goes on this side")
  expect tab.is_visible(all_clear)
  tab.click(wrong_edge)
  expect tab.is_visible("That would mix custodians on 1 sheet, so print a sample first.")
  expect backs(tab) == ["Behind it: Part B", "Behind it: Part A, Part B"]
}
