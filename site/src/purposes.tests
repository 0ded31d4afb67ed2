import test_tabs { css, open_tab }
import ./reading { consent_choices }

with test_tabs

test "a purpose only reaches the consent page once a block is asked for it" {
  tab = open_tab("/")
  tab.click("Purposes")
  tab.click("Add a purpose")
  expect tab.is_focused("Purpose 5")
  tab.type("Purpose 5", "To teach at the kura")
  expect consent_choices(tab).size == 4
  expect tab.texts(css(".entry small"))[4].starts_with("Not on the consent page")

  tab.click("Questions")
  tab.click("Edit Te awa: the river today")
  tab.type("Why is it asked?", "To teach at the kura")
  expect consent_choices(tab)[2] == "To teach at the kura" and consent_choices(tab).size == 4
  tab.click("Purposes")
  notes = tab.texts(css(".entry small"))
  expect notes[2].starts_with("Not on the consent page")
  expect notes[4] == "Consent choice 3, for Te awa: the river today"
}

test "a block can be given a new purpose without leaving it" {
  tab = open_tab("/")
  tab.click("Edit Using the river")
  tab.click("New purpose")
  tab.type("What will the answers be used for?", " ? ")
  expect tab.is_disabled("Add")
  tab.type("What will the answers be used for?", "To plan a swimming hole")
  tab.press("enter")
  expect consent_choices(tab)[3] == "To plan a swimming hole"
  tab.click("Undo")
  expect consent_choices(tab)[3] == "To report totals, with no names, to the regional council"
}

test "a block doesn't take on the purpose that's added after its own was removed" {
  tab = open_tab("/")
  tab.click("Purposes")
  tab.click("Remove purpose 4")
  expect tab.is_visible("1 block needs another purpose.")
  tab.click("Add a purpose")
  tab.type("Purpose 4", "To sell")
  expect consent_choices(tab).size == 3
}
