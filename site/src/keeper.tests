// What the consent page's keeper does, for the page's tests.
import json { Json }
import test_tabs { BrowserTab, css }
import time
import ./organizer { print }

// The register as the page's first build knows it (older_builds.stet).
data OldRun is Json { title: Text, day: time.Date, holders: List<Text> }
data OldRegister is Json { runs: List<OldRun> = [], issued: Map<Text, Int> = Map() }

pub const old_code = "34222-22227"

// Saves a run as another tab would that still runs that build. Returns the codes that it knew.
pub fn print_in_first_build(tab: BrowserTab, is_heard: Bool = true) -> List<Text> {
  var register = json.decode<OldRegister>(tab.stored(:unsent, "register") else `{}`)
  known = register.issued.keys().sorted()
  day = time.Date.of(2026, 12, 1) else panic("that's a date")
  register.issued[old_code] = register.runs.size
  register.runs.push(OldRun { title: "Old survey", day, holders: ["Part A: The office (A year)"] })
  tab.store(:unsent, "register", json.encode(register), is_heard: is_heard)
  known
}

pub fn look_up(tab: BrowserTab, code: Str) {
  tab.click("Codes")
  tab.type("Look up a code", "")
  tab.paste("Look up a code", code)
}

// Choices are written in the order of the consent page, as in "YNYN".
pub fn marks_of(tab: BrowserTab, code: Str) -> Text {
  look_up(tab, code)
  count = tab.count(css(".choices input"))
  List.filled_by(count, at => if tab.is_checked(box(at)) { "Y" } else { "N" }).join("")
}

fn box(index: Int) -> Text { css("#purpose-{index + 1}") }

pub fn record(tab: BrowserTab, code: Str, choices: Str) {
  marks = marks_of(tab, code)
  expect marks.size == choices.size
  for at in 0..marks.size {
    if marks[at] != choices[at] { tab.click(box(at)) }
  }

  tab.click("Save choices")
}

// `what` is "part B", say, or "the whole form".
pub fn withdraw(tab: BrowserTab, code: Str, what: Str) {
  look_up(tab, code)
  tab.click("Withdraw {what}")
  tab.click("Withdraw")
}

// The letters of a form's parts that the page shows as withdrawn.
pub fn withdrawn_from(tab: BrowserTab, code: Str) -> Text {
  look_up(tab, code)
  parts = tab.texts(css(".withdrawals li")).filter(part => part.ends_with("Withdrawn"))
  parts.map(part => Text(part[5..6])).join("")
}

// The whole text of each row of Print runs, newest first.
pub fn run_rows(tab: BrowserTab) -> List<Text> {
  tab.click("Codes")
  tab.texts(css("tbody tr:has(button)"))
}

pub table RunColumn | place: Int {
  forms             | 3
  recorded          | 4
}

// A column of Print runs, newest first.
pub fn counts(tab: BrowserTab, column: RunColumn = :recorded) -> List<Text> {
  tab.click("Codes")
  tab.texts(css("tbody tr:has(button) > :nth-child({column.place})"))
}

// Prints four forms, and returns their codes in sorted order, as W, X, Y and Z. W is recorded as
// Yes, No, Yes, No, X as all No, and Y as all Yes. Z isn't recorded.
pub fn record_three_of_four(tab: BrowserTab) -> (Text, Text, Text, Text) {
  [w, x, y, z] = print(tab, 4) else panic("four forms weren't printed")
  record(tab, y, "YYYY")
  record(tab, w, "YNYN")
  record(tab, x, "NNNN")
  (w, x, y, z)
}

pub const marae = "The marae office"
pub const elders = "Kāhui kaumātua"
pub const team = "The river project team"

// The title and any version of each set of lists.
pub fn list_headings(tab: BrowserTab) -> List<Text> {
  tab.click("Codes")
  tab.texts(css(".edition > h3"))
}

// `action` is "View", "Print" or "Download". Editions are counted from 1.
pub fn list_button(action: Str, custodian: Str, edition: Int = 1) -> Text {
  css(":nth-child({edition} of .edition) [aria-label='{action} the list for {custodian}']")
}

// The text of what matches in a list on screen, which is closed again afterward.
pub fn read_list(tab: BrowserTab, custodian: Str, selector: Str, edition: Int = 1) -> List<Text> {
  tab.click("Codes")
  tab.click(list_button("View", custodian, edition))
  found = tab.texts(css(".listing {selector}"))
  tab.click(list_button("View", custodian, edition))
  found
}

pub fn rows_for(tab: BrowserTab, custodian: Str, edition: Int = 1) -> List<Text> {
  read_list(tab, custodian, "tbody tr:has(:nth-child(3))", edition)
}

pub fn all_rows(tab: BrowserTab) -> List<List<Text>> {
  [marae, elders, team].map(custodian => rows_for(tab, custodian))
}

pub fn latest_download(tab: BrowserTab) -> Text { tab.downloads().last()?.text() else "" }

pub fn backup_of(tab: BrowserTab) -> Text {
  tab.click("Codes")
  tab.click("Save a backup")
  latest_download(tab)
}

// Returns what the page says.
pub fn open_in(tab: BrowserTab, contents: [u8]) -> Text {
  tab.click("Codes")
  tab.add_file("backup.json", "application/json", contents)
  tab.type(css(".editor input[type=file]"), "backup.json")
  tab.texts(css(".outcome")).join("")
}

pub fn to_check(tab: BrowserTab) -> List<Text> { tab.texts(css(".disputed button")) }

pub const added = "The backup has been added to what was here."

// Runs are numbered from 1, in the order that this browser got them. Returns the page's question.
pub fn ask_to_remove(tab: BrowserTab, run: Int) -> Text {
  tab.click("Codes")
  tab.click("Remove run {run}")
  tab.texts(css("dialog :is(h2, p)")).join(" ")
}

pub fn remove(tab: BrowserTab, run: Int) {
  _ = ask_to_remove(tab, run)
  tab.click(css("dialog button", text: "Remove"))
}
