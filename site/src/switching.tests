import test_tabs { BrowserTab, css, open_tab, role }
import ./reading { consent_choices, figures, labels_on }

with test_tabs

fn choose(tab: BrowserTab, item: Str) {
  tab.click("Survey")
  tab.click(role(:menuitem, item))
}

fn add_new(tab: BrowserTab, button: Str, words: Str) {
  tab.click(button)
  tab.type(css("dialog input"), words)
  tab.click("Add")
}

test "a survey can be built from nothing and printed" {
  tab = open_tab("/")
  tab.click("Start your own")
  expect figures(tab) == "0 parts · 0 consent choices · 2 sheets · 0 cuts"
  tab.type("Survey title", "Māra kai")
  tab.click("Add a block")
  tab.type("Block title", "Seeds")
  add_new(tab, "New purpose", "To share seed")
  add_new(tab, "New custodian", "The gardeners")
  tab.type("For how long?", "Two harvests")
  tab.type("Question 1", "What do you grow?")
  tab.click("Print")
  tab.click("Choose who keeps the consent page.")
  tab.type("Who keeps the consent page?", "The gardeners")
  tab.click("Print")
  tab.click("“The gardeners” needs contact details.")
  tab.type("How to reach custodian 1", "At the māra on Saturdays")
  tab.click("Print")
  tab.click("Print forms")
  expect consent_choices(tab) == ["To share seed"]
  expect labels_on(tab, 2, "front") == ["A Kept by: The gardeners How long: Two harvests"]
  expect tab.count(css(".printed-page")) == 60
}

test "your own work is only replaced once you agree, and Undo brings it back" {
  tab = open_tab("/")
  tab.type("Survey title", "Mine")
  choose(tab, "Start a new survey")
  tab.click("Cancel")
  expect tab.value("Survey title") == "Mine"
  choose(tab, "Show the example")
  tab.click("Replace")
  expect tab.value("Survey title") == "Our awa, our whānau"
  tab.click("Undo")
  expect tab.value("Survey title") == "Mine"
}

test "a saved file opens in another browser" {
  tab = open_tab("/")
  tab.type("Survey title", "Te whānau / 2027?")
  choose(tab, "Save to a file")
  saved = tab.downloads()[0]
  expect saved.name == "Te-whānau-2027.json"

  other = open_tab("/", browser: "laptop")
  other.add_file(saved.name, "application/json", saved.body)
  other.type(css("input[type=file]"), saved.name)
  expect other.value("Survey title") == "Te whānau / 2027?" and figures(other) == figures(tab)
}

test "a file that isn't a survey changes nothing" {
  tab = open_tab("/")
  tab.add_file("other.json", "application/json", `{"title": "Other"}`.bytes)
  tab.type(css("input[type=file]"), "other.json")
  expect tab.is_visible("That file isn't a survey that this page can open.")
  expect tab.value("Survey title") == "Our awa, our whānau"
}

test "a survey's file opens at 1,000,000 bytes, and is refused at one more" {
  set_time_limit(2m)
  (size, is_refused) = each((1_000_000, false), (1_000_001, true))
  sound = file_text(Survey { ..example, title: "Padded" })
  tab = open_tab("/")
  tab.add_file("padded.json", "application/json", (sound + " ".repeat(size - sound.size)).bytes)
  tab.type(css("input[type=file]"), "padded.json")
  expect tab.is_visible("That file isn't a survey that this page can open.") == is_refused
  expect tab.value("Survey title") == if is_refused { example.title } else { "Padded" }
}

test "a saved survey that can't be read is reported" {
  tab = open_tab("/")
  tab.store(:unsent, "survey", `{"blocks": [{"id": 1}, {"id": 1}]}`)
  tab.reload()
  expect tab.is_visible("The survey that this browser saved can't be read, so here is the example.")
}

test "work that the browser has no room for can still be saved to a file" {
  tab = open_tab("/")
  tab.set_storage_full(true)
  tab.type("Survey title", "Mine")
  choose(tab, "Save to a file")
  expect tab.downloads()[0].name == "Mine.json"
}

test "a survey with a long title is saved under a name that a disk accepts" {
  tab = open_tab("/")
  tab.type("Survey title", "")
  tab.paste("Survey title", "whānau ".repeat(40))
  choose(tab, "Save to a file")
  name = tab.downloads()[0].name
  expect name.size <= 200 and name.starts_with("whānau-whānau") and name.ends_with(".json")
}
