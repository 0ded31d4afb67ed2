// Wherever a run or a list is named, it can be told from the other versions of its title.
import csv
import test_tabs { BrowserTab, css, open_tab }
import ./keeper {
  ask_to_remove, list_button, look_up, print, read_list, record, remove, rows_for, team,
}

with test_tabs

const title = "Our awa, our whānau"
const alone = "A part that isn't listed here must not be used."
const among_others = "A part that isn't listed here must not be used unless this custodian's list for another version allows it."

// Returns the form's code.
fn print_with_purpose(tab: BrowserTab, count: Int, words: Str) -> Text {
  tab.click("Purposes")
  tab.type("Purpose 1", words)
  print(tab, count)[0]
}

// Its row, its Remove question and a lookup. `version` is as in ", version 2".
fn expect_run_named(tab: BrowserTab, run: Int, code: Str, own_title: Str, version: Str) {
  expect ask_to_remove(tab, run).starts_with("Remove this run of “{own_title}”{version}? ")
  tab.click("Cancel")
  expect tab.texts(css("tr:has([aria-label='Remove run {run}']) > :first-child"))
    == ["{own_title}{version}"]
  look_up(tab, code)
  expect tab.texts(css(".finding p"))
    == ["{code} is a form of “{own_title}”{version}, printed on Mar 1, 2027."]
}

// The river team's list, on screen, on paper and in a download.
fn expect_list_named(tab: BrowserTab, edition: Int, name: Str, warning: Str) {
  words = ".opening > :is(h4, p:last-child)"
  expect read_list(tab, team, words, edition) == [name, warning]
  tab.click(list_button("Download", team, edition))
  file = tab.downloads().last() else panic("nothing was downloaded")
  lines = csv.rows(file.text(), ',')
  expect file.name == "{name} - {team} - 2027-03-01.csv"
  expect lines[0] == ["Survey", name] and lines[6] == [warning]
  tab.click(list_button("Print", team, edition))
  tab.set_printing(true)
  expect tab.texts(css(".paper-list {words}")) == [name, warning]
  expect tab.texts(css(".running-head p")).join("") == "{name}{team}"
  tab.set_printing(false)
}

test "two versions of a title are told apart, and one that's left reads as it did alone" {
  set_time_limit(4m)
  tab = open_tab("/")
  codes = [print(tab, 2)[0], print_with_purpose(tab, 2, "To send you the results")]
  for at, code in codes {
    record(tab, code, "YYYY")
    expect_run_named(tab, at + 1, code, title, ", version {at + 1}")
    expect_list_named(tab, at + 1, "{title}, version {at + 1}", among_others)
  }

  for at, code in codes { expect rows_for(tab, team, at + 1) == ["{code} C Use C1–C4"] }
  remove(tab, 1)
  expect_run_named(tab, 1, codes[1], title, "")
  expect_list_named(tab, 1, title, alone)
  expect not tab.screen().contains("version")
}

test "each run has the version of the lists that it's on, as runs are printed and removed" {
  set_time_limit(4m)
  tab = open_tab("/")
  var codes = List<Text>()
  for (name, words) in [
    ("Awa", "To write"), ("Awa", "To call"), ("Roto", "To call"), ("Awa", "To write"),
  ] {
    tab.click("Questions")
    tab.type("Survey title", name)
    codes.push(print_with_purpose(tab, 1, words))
  }

  stages: List<List<(Text, Text)>> = [
    [("Awa", ", version 1"), ("Awa", ", version 2"), ("Roto", ""), ("Awa", ", version 1")],
    [("Awa", ", version 1"), ("Roto", ""), ("Awa", ", version 2")],
    [("Roto", ""), ("Awa", "")],
  ]
  for code in codes { record(tab, code, "YYYY") }
  for runs in stages {
    for at, (name, version) in runs {
      expect_run_named(tab, at + 1, codes[at], name, version)
      edition =
        tab.texts(css(".edition > h3")).find("{name}{version}") else panic("it has no lists")
      expect rows_for(tab, team, edition + 1).has("{codes[at]} C Use C1–C4")
    }

    remove(tab, 1)
    _ = codes.remove(0)
  }
}
