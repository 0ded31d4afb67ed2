import csv
import test_tabs { BrowserTab, css, open_tab, role, wait }
import ./example { example }
import ./keeper {
  all_rows, counts, elders, list_button, look_up, marae, print_in_first_build, read_list, record,
  record_three_of_four, rows_for, team, withdraw,
}
import ./organizer { open_with, print }
import ./rules/survey { Block }

with test_tabs

const opening = ":is(h4, p, li)"

test "each custodian's list says which of their answers they may use" {
  set_time_limit(3m)
  tab = open_tab("/")
  (w, x, y, _) = record_three_of_four(tab)
  expected: List<List<Text>> = [
    ["{w} A Use A1–A3", "{x} A Don't use A1–A3", "{y} A Use A1–A3"],
    ["{w} B Don't use B1–B3", "{x} B Don't use B1–B3", "{y} B Use B1–B3"],
    ["{w} C Use C1–C3; don't use C4", "{x} C Don't use C1–C4", "{y} C Use C1–C4"],
  ]
  expect all_rows(tab) == expected
  tab.reload()
  expect all_rows(tab) == expected
  expect read_list(tab, team, opening) == [
    "Our awa, our whānau",
    "List for The river project team, Mar 1, 2027",
    "Part C. How long: Five years",
    "Purpose 3. To decide which parts of the awa to restore first (C1–C3)",
    "Purpose 4. To report totals, with no names, to the regional council (C4)",
    "A part that isn't listed here must not be used.",
  ]

  tab.click(list_button("Download", team))
  file = tab.downloads()[0]
  expect file.name == "Our awa, our whānau - The river project team - 2027-03-01.csv"
  expect csv.rows(file.text(), ',').map(cells => cells.join(" "))
    == [
      "Survey Our awa, our whānau",
      "Custodian The river project team",
      "Date Mar 1, 2027",
      "Part C Five years",
      "Purpose 3 To decide which parts of the awa to restore first C1–C3",
      "Purpose 4 To report totals, with no names, to the regional council C4",
      "A part that isn't listed here must not be used.",
      "Code Part Answers",
    ] + expected[2]
}

test "a withdrawal shows only on the list of whoever keeps that part" {
  set_time_limit(3m)
  tab = open_tab("/")
  (w, x, y, z) = record_three_of_four(tab)
  before = rows_for(tab, team)
  for code in [y, z] { withdraw(tab, code, "part B") }
  expect rows_for(tab, elders)[2..] == ["{y} B Withdrawn", "{z} B Withdrawn"]
  expect rows_for(tab, team) == before

  record(tab, z, "YYYY")
  withdraw(tab, w, "the whole form")
  tab.press("ctrl+z")
  expect all_rows(tab) == [
    ["{w} A Withdrawn", "{x} A Don't use A1–A3", "{y} A Use A1–A3", "{z} A Use A1–A3"],
    ["{w} B Withdrawn", "{x} B Don't use B1–B3", "{y} B Withdrawn", "{z} B Withdrawn"],
    ["{w} C Withdrawn", "{x} C Don't use C1–C4", "{y} C Use C1–C4", "{z} C Use C1–C4"],
  ]
}

const council = "To report totals, with no names, to the regional council"

fn purposes_of(tab: BrowserTab, code: Str) -> List<Text> {
  look_up(tab, code)
  tab.texts(css(".choices label"))
}

test "alike runs share lists, a changed survey gets its own, and no later edit changes them" {
  set_time_limit(3m)
  tab = open_tab("/")
  (w, _, _, _) = record_three_of_four(tab)
  before = rows_for(tab, team)
  later = print(tab, 2)[0]
  record(tab, later, "NNNY")
  expect tab.count(css(".handout")) == 3
  shared = all_rows(tab)
  expect shared.all(rows => rows.size == 4)
  expect shared[2] == (before + ["{later} C Use C4; don't use C1–C3"]).sorted()

  tab.click("Questions")
  tab.press_in(css(".blocks > li:nth-child(4) > button"), "space")
  for key in ["up", "up", "up", "space"] { tab.press(key) }
  v = print(tab, 1)[0]
  expect purposes_of(tab, v)[0] == "1. {council}" and purposes_of(tab, w)[3] == "4. {council}"
  record(tab, v, "YNNN")

  tab.click("Survey")
  tab.click(role(:menuitem, "Start a new survey"))
  tab.click("Replace")
  expect rows_for(tab, team, edition: 2) == ["{v} A Use A1; don't use A2–A4"]
  expect all_rows(tab) == shared and counts(tab) == ["1 of 1", "1 of 2", "3 of 4"]
  expect tab.texts(css(".edition > :is(h3, small)")) == [
    "Our awa, our whānau, version 1",
    "2 runs, first printed on Mar 1, 2027",
    "Our awa, our whānau, version 2",
    "1 run, first printed on Mar 1, 2027",
  ]
}

test "a custodian with two parts has one list, and each part is withdrawn by itself" {
  set_time_limit(3m)
  tab = open_tab("/")
  tab.click("Edit Using the river")
  tab.type("For how long?", "One year")
  tab.type("Why is it asked?", "To pass on whānau knowledge of the awa to our mokopuna")
  code = print(tab, 1)[0]
  record(tab, code, "NYN")
  expect tab.count(css(".handout")) == 3
  (first, second) = ("{code} A Don't use A1–A3", "{code} B Use B1–B3")
  expect all_rows(tab) == [[first], [second], ["{code} C Don't use C1–C3", "{code} D Use D1"]]
  expect read_list(tab, team, "li") == [
    "Part C. How long: Five years",
    "Part D. How long: One year",
    "Purpose 2. To pass on whānau knowledge of the awa to our mokopuna (D1)",
    "Purpose 3. To decide which parts of the awa to restore first (C1–C3)",
  ]
  withdraw(tab, code, "part D")
  expect all_rows(tab) == [[first], [second], ["{code} C Don't use C1–C3", "{code} D Withdrawn"]]
}

test "the part after Z is AA, and withdrawing it leaves parts A and Z alone" {
  set_time_limit(3m)
  var survey = copy example
  for at in 1..=24 {
    survey.blocks.push(Block { ..example.blocks[3], id: 4 + at, keeping: "{at} months" })
  }

  tab = open_with(survey)
  code = print(tab, 1)[0]
  record(tab, code, "YYYY")
  rows = rows_for(tab, team)
  expect rows.size == 25 and rows[23..] == ["{code} Z Use Z1", "{code} AA Use AA1"]
  withdraw(tab, code, "part AA")
  expect rows_for(tab, team) == rows[..24] + ["{code} AA Withdrawn"]
  expect tab.is_enabled("Withdraw part A")
}

test "an earlier run has no list, and an empty list says so and keeps today's date" {
  set_time_limit(3m)
  tab = open_tab("/")
  _ = print_in_first_build(tab)
  tab.click("Codes")
  expect tab.count(css(".handout")) == 0
  _ = print(tab, 1)
  tab.click("Codes")
  tab.click(list_button("View", marae))
  expect tab.is_visible("Nothing is recorded for these parts yet.")
  tab.hide()
  wait(16h)
  tab.show()
  expect tab.is_visible("List for The marae office, Mar 2, 2027")
}

test "a list is printed with the rows that it has on screen, and with no form or other list" {
  set_time_limit(3m)
  tab = open_tab("/")
  (w, _, _, _) = record_three_of_four(tab)
  withdraw(tab, w, "part C")
  (rows, words) = (rows_for(tab, team), read_list(tab, team, opening))

  // This browser never says that these two have been printed.
  tab.click("Print")
  tab.click("Print forms")
  tab.click("Codes")
  tab.click(list_button("Print", elders))
  tab.click(list_button("Print", team))
  tab.set_printing(true)
  expect tab.texts(css(".entries > tbody > tr")) == rows and rows.size == 3
  expect tab.texts(css(".paper-list .opening {opening}")) == words
  expect tab.texts(css(".running-head p")) == ["Our awa, our whānau", team]
  expect tab.count(css(".printed-page")) == 0 and not tab.screen().contains(elders)
}
