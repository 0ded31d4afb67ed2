import test_tabs { css, open_tab }
import ./reading { labels_on, on_sheet }

with test_tabs

test "a custodian's name and contact go on the paper, and their card says what they keep" {
  tab = open_tab("/")
  tab.click("Custodians")
  tab.type("Name of custodian 2", "Ngā kuia")
  tab.type("How to reach custodian 2", "Ask Mere")
  tab.type("Who keeps the consent page?", "Ngā kuia")
  expect labels_on(tab, 2, "back")[1].starts_with("B Kept by: Ngā kuia")
  expect tab.texts(on_sheet(1, "front", ".detail")) == ["Kept by: Ngā kuia"]
  expect tab.has_text(on_sheet(3, "front", ".face"), "Ask Mere")
  expect tab.texts(css(".entry small"))
    == ["Keeps: Part A", "Keeps: Part B, Consent page", "Keeps: Part C"]
}

test "answers don't pass to the custodian who's added after theirs was removed" {
  tab = open_tab("/")
  tab.click("Custodians")
  tab.click("Remove custodian 3")
  expect tab.is_visible("2 blocks need another custodian.")
  tab.click("Add a custodian")
  tab.type("Name of custodian 3", "The council")
  expect labels_on(tab, 2, "front").size == 2 and tab.is_visible("Keeps nothing yet.")
}

test "a block can be given a new custodian, and canceling adds nobody" {
  tab = open_tab("/")
  tab.click("Edit Using the river")
  tab.click("New custodian")
  tab.type("What is the person or group called?", "The kura")
  tab.click("Cancel")
  expect not tab.has_text(css(".mat"), "The kura")
  tab.click("New custodian")
  tab.click("Add")
  expect labels_on(tab, 3, "front") == ["D Kept by: The kura How long: Five years"]
}
