import test_tabs { css, open_tab, role }
import ./reading { consent_choices, figures, labels_on, letters }

with test_tabs

test "each block says which part it's in, who keeps it and for how long" {
  tab = open_tab("/")
  expect letters(tab) == ["A", "B", "C", "C"]
  expect tab.texts(css(".about small"))[3] == "1 question · The river project team · Five years"
}

test "another custodian or keeping period gives a block a part of its own" {
  tab = open_tab("/")
  tab.click("Edit Using the river")
  tab.type("For how long?", "A year")
  expect letters(tab) == ["A", "B", "C", "D"]
  tab.type("Who keeps the answers?", "The marae office")
  expect labels_on(tab, 3, "front") == ["D Kept by: The marae office How long: A year"]
  tab.type("For how long?", "Until")
  tab.click(role(:option, "Until the results hui, then shredded"))
  expect letters(tab) == ["A", "B", "C", "A"]
}

test "a purpose leaves the consent page with its last block, and Undo brings both back" {
  tab = open_tab("/")
  tab.click("Edit Ko wai koe? About you")
  tab.click("Remove this block")
  expect consent_choices(tab) == [
    "To pass on whānau knowledge of the awa to our mokopuna",
    "To decide which parts of the awa to restore first",
    "To report totals, with no names, to the regional council",
  ]
  tab.press("ctrl+z")
  expect consent_choices(tab).size == 4 and letters(tab).size == 4
  tab.click("Redo")
  expect consent_choices(tab).size == 3
}

test "a block with no purpose comes off the paper, and says why" {
  tab = open_tab("/")
  tab.click("Edit Kōrero tuku iho: what your whānau knows")
  tab.type("Why is it asked?", "Choose a purpose…")
  expect letters(tab) == ["A", "?", "B", "B"] and tab.is_visible("Needs a purpose")
  expect figures(tab) == "2 parts · 3 consent choices · 3 sheets · 1 cut"
  expect not tab.has_text(css(".mat"), "Who may hear this kōrero?")
}

test "moving a block reorders the parts and the consent choices" {
  tab = open_tab("/")
  tab.press_in(css(".blocks > li:nth-child(1) > button"), "space")
  tab.press("down")
  tab.press("space")
  expect labels_on(tab, 2, "front")[0].starts_with("A Kept by: Kāhui kaumātua")
  expect consent_choices(tab)[1] == "To send you the results, and invite you to the hui"
}

test "typing is undone in one step, and is still there after a reload" {
  tab = open_tab("/")
  tab.click("Add a block")
  expect tab.is_focused("Block title")
  tab.type("Block title", "Kai")
  tab.click("Undo")
  expect tab.is_visible("Edit Untitled block")
  tab.click("Redo")
  tab.reload()
  expect tab.is_visible("Edit Kai") and tab.is_disabled("Undo")
}

test "Undo doesn't erase what another tab has done" {
  (first, second) = (open_tab("/"), open_tab("/"))
  first.click("Add a block")
  second.click("Add a block")
  expect letters(first).size == 6 and first.is_disabled("Undo")
}
