import test_tabs { BrowserTab, css, open_tab, role }
import ./reading { consent_choices, on_sheet }

with test_tabs

// Leaves only the example's last block, which has one question, and opens it.
fn open_lone_block() -> BrowserTab {
  tab = open_tab("/")
  for _ in 0..3 {
    tab.click(css(".blocks > li:first-child .summary"))
    tab.click("Remove this block")
  }

  tab.click("Edit Using the river")
  tab
}

fn add(tab: BrowserTab, starter: Str) {
  tab.click("Add a question")
  tab.click(role(:menuitem, starter))
}

fn prompts(tab: BrowserTab) -> List<Text> { tab.texts(on_sheet(2, "front", "[data-style=strong]")) }

test "a new question takes the focus, and gets the lines that were chosen" {
  tab = open_lone_block()
  add(tab, "Long answer")
  expect tab.is_focused("Question 2") and tab.is_visible("Needs words for each question")
  tab.type("Question 2", "Why?")
  expect prompts(tab) == ["How often do you go to the awa?", "Why?"]
  expect tab.count(on_sheet(2, "front", "line.rule")) == 4
  tab.type("Room for question 2", "7 lines")
  expect tab.count(on_sheet(2, "front", "line.rule")) == 7
}

test "each option gets a box, and trying another kind doesn't lose them" {
  tab = open_lone_block()
  tab.type("Options for question 1", "Āe\n\nKāo\n")
  tab.type("Kind of question 1", "Space to draw")
  expect tab.count(on_sheet(2, "front", ".tick-box")) == 0
  tab.type("Kind of question 1", "Tick any")
  expect tab.texts(on_sheet(2, "front", ".tick-box + text")) == ["Āe", "Kāo"]
  expect tab.has_text(on_sheet(2, "front", ".face"), "Tick all that apply.")
}

test "questions can be put in another order" {
  tab = open_lone_block()
  add(tab, "Yes or no")
  tab.type("Question 2", "Do you swim?")
  tab.press_in(css(".questions > li:nth-child(2) > button"), "space")
  tab.press("up")
  tab.press("space")
  expect prompts(tab) == ["Do you swim?", "How often do you go to the awa?"]
  expect tab.value("Question 1") == "Do you swim?"
}

test "a purpose leaves the consent page with its last question" {
  tab = open_lone_block()
  expect consent_choices(tab).size == 1
  tab.click("Remove question 1")
  expect consent_choices(tab).is_empty() and tab.is_visible("Needs a question")
}
