import csv
import test_tabs { BrowserTab, css, open_tab }
import ./keeper {
  added, all_rows, ask_to_remove, backup_of, counts, latest_download, list_button, list_headings,
  look_up, marae, marks_of, open_in, record, remove, rows_for, team,
}
import ./organizer { on_paper, print, print_with_purpose }

with test_tabs

const title = "Our awa, our whānau"
const warning = "Removing it erases its choices and takes its forms off every list. Only a backup can bring it back."

test "a run is only removed after asking, and then neither Undo nor a reload brings it back" {
  set_time_limit(3m)
  tab = open_tab("/")
  _ = print(tab, 3)
  _ = print_with_purpose(tab, 2, "To send you the results")
  saved = tab.stored(:unsent, "records")
  expect ask_to_remove(tab, 1)
    == "Remove this run of “{title}”, version 1? It was printed on Mar 1, 2027, and has 3 forms, none with choices recorded. {warning}"
  tab.click("Cancel")
  _ = ask_to_remove(tab, 1)
  tab.press("escape")
  expect counts(tab) == ["0 of 2", "0 of 3"] and tab.count(css(".handout")) == 6
  expect tab.stored(:unsent, "records") == saved

  remove(tab, 1)
  for step in ["look", "undo", "reload"] {
    if step == "undo" { tab.click("Undo") }
    if step == "reload" { tab.reload() }
    expect counts(tab) == ["0 of 2"] and tab.count(css(".handout")) == 3
    expect list_headings(tab) == [title]
  }
}

test "a removed run's forms are on no list and take no choices, and another run is as it was" {
  set_time_limit(3m)
  tab = open_tab("/")
  w = print(tab, 2)[0]
  [y, z] = print(tab, 2) else panic("two forms weren't printed")
  record(tab, y, "YNYN")
  record(tab, w, "YYYY")
  expect tab.is_visible("The choices for {w} are saved.")
  expect ask_to_remove(tab, 1).contains("has 2 forms, 1 with choices recorded.")
  tab.click(css("dialog button", text: "Remove"))
  expect not tab.is_visible("The choices for {w} are saved.")

  expect counts(tab) == ["1 of 2"]
  tab.click("Download the codes of run 1")
  expect latest_download(tab) == "{y}\n{z}\n"
  row = "{y} C Use C1–C3; don't use C4"
  expect rows_for(tab, team) == [row]
  tab.click(list_button("Download", team))
  lines = csv.rows(latest_download(tab), ',').map(cells => cells.join(" "))
  expect lines[7..] == ["Code Part Answers", row]
  tab.click(list_button("Print", team))
  expect on_paper(tab, ".entries > tbody > tr") == [row]

  look_up(tab, w)
  expect tab.texts(css(".finding p"))
    == ["{w} belongs to no run that's listed here. Its run was removed."]
  expect tab.count(css(".choices, .withdrawals")) == 0
  expect marks_of(tab, y) == "YNYN"
}

test "the versions that are left are numbered anew, and a list that's open stays the same list" {
  set_time_limit(3m)
  tab = open_tab("/")
  for words in ["To write", "To call", "To visit"] { _ = print_with_purpose(tab, 1, words) }
  tab.click("Codes")
  tab.click(list_button("View", marae, edition: 2))
  remove(tab, 1)
  expect list_headings(tab) == ["{title}, version 1", "{title}, version 2"]
  expect tab.texts(css(".listing ul + ul")) == ["Purpose 1. To call (A1–A3)"]
}

test "a removal that can't be saved says so, and isn't saved with a later change" {
  set_time_limit(3m)
  tab = open_tab("/")
  record(tab, print(tab, 2)[0], "YNYN")
  before = all_rows(tab)
  tab.set_storage_full(true)
  remove(tab, 1)
  expect tab.is_visible("That run wasn't removed, since this browser couldn't save the change.")
  expect counts(tab) == ["1 of 2"] and all_rows(tab) == before
  tab.set_storage_full(false)
  _ = print(tab, 1)
  expect counts(tab) == ["0 of 1", "1 of 2"] and all_rows(tab) == before
  tab.reload()
  expect counts(tab) == ["0 of 1", "1 of 2"] and all_rows(tab) == before
}

test "another tab stops offering a removed form's choices, and its print brings nothing back" {
  set_time_limit(3m)
  (first, second) = (open_tab("/"), open_tab("/"))
  look_up(second, print(first, 2)[0])
  expect second.is_visible("Save choices")
  remove(first, 1)
  expect not second.is_visible("Save choices")
  _ = print(second, 1)
  expect counts(first) == ["0 of 1"] and counts(second) == ["0 of 1"]
}

test "the run that was asked about is the one removed, whatever another tab does meanwhile" {
  set_time_limit(3m)
  (first, second) = (open_tab("/"), open_tab("/"))
  codes = [1, 2, 3].map(count => print(first, count)[0])
  _ = ask_to_remove(first, 2)
  taken = each(1, 2)
  remove(second, taken)
  record(second, codes[2], "YNYN")
  first.click(css("dialog button", text: "Remove"))
  left: List<Text> = if taken == 1 { ["1 of 3"] } else { ["1 of 3", "0 of 1"] }
  expect counts(first) == left and counts(second) == left
}

test "if another tab records forms while the question is open, it's asked again with that count" {
  set_time_limit(3m)
  (first, second) = (open_tab("/"), open_tab("/"))
  codes = print(first, 2)
  expect ask_to_remove(first, 1).contains("has 2 forms, none with choices recorded.")
  for code in codes { record(second, code, "YYYY") }
  first.click(css("dialog button", text: "Remove"))
  expect counts(second) == ["2 of 2"]
  expect first.has_text(css("dialog"), "has 2 forms, 2 with choices recorded.")
  answer = each("Cancel", "Remove")
  first.click(css("dialog button", text: answer))
  left: List<Text> = if answer == "Cancel" { ["2 of 2"] } else { [] }
  expect counts(first) == left and counts(second) == left
}

test "a double click doesn't accept the second question, though this tab missed the change" {
  set_time_limit(3m)
  (tab, other) = (open_tab("/"), open_tab("/", browser: "laptop"))
  codes = print(tab, 2)
  expect open_in(other, backup_of(tab)) == added
  record(other, codes[0], "YNYN")
  _ = ask_to_remove(tab, 1)
  tab.store(:unsent, "records", other.stored(:unsent, "records") else "", is_heard: false)
  tab.double_click(css("dialog button", text: "Remove"))
  expect tab.texts(css("dialog p")) == [
    "Another tab has changed this run, so it hasn't been removed. It was printed on Mar 1, 2027, and has 2 forms, 1 with choices recorded. {warning}",
  ]
}

test "a tab that missed a removal doesn't bring the run back" {
  set_time_limit(3m)
  (tab, other) = (open_tab("/"), open_tab("/", browser: "laptop"))
  code = print(tab, 2)[0]
  expect open_in(other, backup_of(tab)) == added
  remove(other, 1)
  look_up(tab, code)
  tab.store(:unsent, "records", other.stored(:unsent, "records") else "", is_heard: false)
  tab.click(each("Save choices", "Remove run 1"))
  expect counts(tab).is_empty() and tab.count(css("dialog, .choices")) == 0
  _ = print(tab, 1)
  expect counts(tab) == ["0 of 1"] and not backup_of(tab).contains("\"{code}\":")
}

test "a run can be removed on a phone by keyboard alone, however long its title" {
  set_time_limit(2m)
  tab = open_tab("/")
  tab.resize(360, 740)
  tab.paste("Survey title", each("", "Whakawhanaungatanga".repeat(5)))
  _ = print(tab, 1)
  tab.press_in("Print", "right")
  for _ in 0..8 {
    if not tab.is_focused("Remove run 1") { tab.press("tab") }
  }

  expect not tab.overflows_horizontally(css("html, .editor-panel, .editor-panel > *"))
  tab.press("enter")
  question = tab.bounding_box(css("dialog"))
  expect question.x >= 0.0 and question.x + question.width <= 360.0
  expect not tab.overflows_horizontally(css("dialog")) and tab.is_focused("Cancel")
  for key in ["tab", "enter"] { tab.press(key) }
  expect tab.is_visible("No forms have been printed yet.") and tab.is_focused(css("#print-runs"))
}
