import test_tabs { BrowserTab, css, open_tab }
import ./keeper {
  added, all_rows, backup_of, counts, look_up, marks_of, open_in, record, record_three_of_four,
  remove, rows_for, team, withdraw, withdrawn_from,
}
import ./organizer { print }

with test_tabs

const not_recorded = "This form isn't recorded yet. Anything that you don't mark counts as No."

fn standing(tab: BrowserTab) -> Text { tab.texts(css(".choices .standing")).join("") }

test "a recorded form says so and shows its choices, and saving again corrects them" {
  set_time_limit(2m)
  tab = open_tab("/")
  (w, x, _, z) = record_three_of_four(tab)
  tab.reload()
  expect counts(tab) == ["3 of 4"]
  expect marks_of(tab, w) == "YNYN"
  expect standing(tab)
    == "This form is already recorded, as Yes, No, Yes, No. Saving again corrects its choices."
  expect marks_of(tab, x) == "NNNN" and standing(tab).starts_with("This form is already recorded")
  expect marks_of(tab, z) == "NNNN" and standing(tab) == not_recorded
  record(tab, w, "NYYN")
  expect marks_of(tab, w) == "NYYN" and counts(tab) == ["3 of 4"]
}

test "a pile can be entered by keyboard alone, and no mark carries over to the next form" {
  set_time_limit(2m)
  tab = open_tab("/")
  codes = print(tab, 3)
  look_up(tab, codes[2])
  tab.click(css("#purpose-4"))
  for (code, keys) in [(codes[0], "tab space tab tab space enter"), (codes[1], "enter enter")] {
    tab.type("Look up a code", code)
    for key in keys.split(' ') { tab.press(key) }
    expect tab.value("Look up a code") == "" and tab.is_focused("Look up a code")
    expect tab.texts(css(".finding p")) == ["The choices for {code} are saved."]
  }

  expect codes.map(code => marks_of(tab, code)) == ["YNYN", "NNNN", "NNNN"]
  expect counts(tab) == ["2 of 3"]
}

test "choices that can't be saved are never shown as recorded" {
  set_time_limit(3m)
  tab = open_tab("/")
  (_, _, _, z) = record_three_of_four(tab)
  before = all_rows(tab)
  tab.set_storage_full(true)
  record(tab, z, "YYYY")
  expect tab.is_visible("These choices weren't saved, since this browser couldn't store them.")
  expect tab.value("Look up a code") == z and standing(tab) == not_recorded
  tab.set_storage_full(false)
  _ = print(tab, 1)
  expect counts(tab) == ["0 of 1", "3 of 4"] and all_rows(tab) == before
  tab.reload()
  expect counts(tab) == ["0 of 1", "3 of 4"] and all_rows(tab) == before
  expect marks_of(tab, z) == "NNNN"
}

test "two tabs that are used in turn keep each other's records" {
  set_time_limit(2m)
  first = open_tab("/")
  codes = print(first, 2)
  second = open_tab("/")
  record(first, codes[0], "YNNN")
  look_up(first, codes[1])
  record(second, codes[1], "NYNN")
  expect first.is_checked(css("#purpose-2"))
  _ = print(first, 1)
  for tab in [first, second] {
    expect codes.map(code => marks_of(tab, code)) == ["YNNN", "NYNN"]
    expect counts(tab) == ["0 of 1", "2 of 2"]
  }
}

test "a tab that missed another's save doesn't write over it" {
  set_time_limit(2m)
  tab = open_tab("/")
  codes = print(tab, 2)
  stored = tab.stored(:unsent, "records") else panic("nothing was saved")
  missed = stored.replace(`"choices":{}`, "\"choices\":\{\"{codes[0]}\":[4]}")
  tab.store(:unsent, "records", missed, is_heard: false)
  record(tab, codes[1], "YNNN")
  tab.reload()
  expect codes.map(code => marks_of(tab, code)) == ["NNNY", "YNNN"]
}

test "a withdrawal is asked about first, and neither a later Yes nor Undo brings it back" {
  set_time_limit(2m)
  tab = open_tab("/")
  codes = print(tab, 3)
  tab.type("Paper", "US Letter")
  look_up(tab, codes[0])
  tab.click("Withdraw part B")
  expect tab.is_visible("Withdraw part B of {codes[0]}?")
  tab.click("Cancel")
  expect withdrawn_from(tab, codes[0]) == ""

  withdraw(tab, codes[0], "part B")
  withdraw(tab, codes[1], "the whole form")
  expect counts(tab) == ["0 of 3"]
  record(tab, codes[0], "YYYY")
  tab.click("Undo")
  expect codes.map(code => withdrawn_from(tab, code)) == ["B", "ABC", ""]
  tab.reload()
  expect codes.map(code => withdrawn_from(tab, code)) == ["B", "ABC", ""]
}

test "withdrawing the whole form takes the parts that are left, and records no choices" {
  set_time_limit(2m)
  tab = open_tab("/")
  code = print(tab, 1)[0]
  withdraw(tab, code, "part B")
  tab.click("Withdraw the whole form")
  expect tab.texts(css("dialog h2")) == ["Withdraw all of {code}?"]
  tab.click("Withdraw")
  expect withdrawn_from(tab, code) == "ABC" and tab.count(css(".withdrawals button")) == 0
  expect counts(tab) == ["0 of 1"] and rows_for(tab, team) == ["{code} C Withdrawn"]
}

test "a withdrawal that can't be saved is never shown as made" {
  set_time_limit(2m)
  tab = open_tab("/")
  code = print(tab, 1)[0]
  tab.set_storage_full(true)
  withdraw(tab, code, "part A")
  expect tab.is_visible("That withdrawal wasn't saved, since this browser couldn't store it.")
  expect withdrawn_from(tab, code) == ""
  tab.set_storage_full(false)
  withdraw(tab, code, "part C")
  expect withdrawn_from(tab, code) == "C"
}

test "what another tab records while a withdrawal is being asked about is kept" {
  set_time_limit(2m)
  (first, second) = (open_tab("/"), open_tab("/"))
  code = print(first, 1)[0]
  look_up(first, code)
  first.click("Withdraw part A")
  withdraw(second, code, "part B")
  record(second, code, "NNYN")
  first.click("Withdraw")
  for tab in [first, second] {
    expect withdrawn_from(tab, code) == "AB" and marks_of(tab, code) == "NNYN"
  }
}

test "a withdrawal is saved though another tab has just removed its run" {
  set_time_limit(3m)
  (what, answer, [a, b, c]) = each(
    ("part B", "Withdraw", ["Use A1–A3", "Withdrawn", "Use C1–C4"]),
    ("the whole form", "Withdraw", ["Withdrawn", "Withdrawn", "Withdrawn"]),
    ("the whole form", "Cancel", ["Use A1–A3", "Use B1–B3", "Use C1–C4"]),
  )

  (first, second) = (open_tab("/"), open_tab("/"))
  code = print(first, 1)[0]
  record(first, code, "YYYY")
  backup = backup_of(first)
  look_up(first, code)
  first.click("Withdraw {what}")
  remove(second, 1)
  first.click(answer)
  expect counts(first).is_empty() and counts(second).is_empty()
  first.reload()
  expect counts(first).is_empty() and open_in(first, backup) == added
  expect all_rows(first) == [["{code} A {a}"], ["{code} B {b}"], ["{code} C {c}"]]
}

// All that can become of a form's record while a question about it is open.
type Meanwhile =
  | nothing
  | corrected
  | removed
  | brought_back
  | records_damaged
  | records_cleared
  | all_cleared

test "whatever becomes of its form, a confirmed withdrawal is saved, or the page says it wasn't" {
  set_time_limit(4m)
  (meanwhile, is_full) = (each(Meanwhile.all), each(false, true))
  (first, second) = (open_tab("/"), open_tab("/"))
  code = print(first, 1)[0]
  backup = backup_of(first)
  look_up(first, code)
  first.click("Withdraw part B")
  match meanwhile {
    :nothing => {}
    :corrected => record(second, code, "YYYY")
    :removed => remove(second, 1)
    :brought_back => {
      remove(second, 1)
      expect open_in(second, backup) == added
    }
    :records_damaged => first.store(:unsent, "records", "oops")
    :records_cleared => first.store(:unsent, "records", `{}`)
    :all_cleared => for key in ["records", "register"] { first.store(:unsent, key, `{}`) }
  }

  first.set_storage_full(is_full)
  first.click("Withdraw")
  is_told = first.is_visible("That withdrawal wasn't saved, since this browser couldn't store it.")
  first.set_storage_full(false)
  first.reload()
  expect open_in(first, backup) == added
  expect withdrawn_from(first, code) == if is_told { "" } else { "B" }
  expect is_told == (is_full or meanwhile is :records_cleared | :all_cleared)
}
