// Wherever a run or a list is named, it can be told from the other versions of its title.
import csv
import test_tabs { BrowserTab, css, open_tab }
import ./keeper {
  added, all_rows, ask_to_remove, list_button, list_headings, look_up, open_in, read_list, record,
  remove, rows_for, team,
}
import ./organizer { print, print_with_purpose }

with test_tabs

const title = "Our awa, our whānau"
const alone = "A part that isn't listed here must not be used."
const among_others = "A part that isn't listed here must not be used unless this custodian's list for another version allows it."

// Its row, its Remove question and a lookup. `version` is as in ", version 2".
fn expect_run_named(tab: BrowserTab, run: Int, code: Str, own_title: Str, version: Str) {
  expect ask_to_remove(tab, run).starts_with("Remove this run of “{own_title}”{version}? ")
  tab.click("Cancel")
  expect tab.texts(css("tr:has([aria-label='Remove run {run}']) > :first-child"))
    == ["{own_title}{version}"]
  look_up(tab, code)
  expect tab.texts(css(".finding p"))
    == ["{code} is a form of “{own_title}”{version}, printed on Mar 1, 2027."]
}

// The river team's list, on screen, on paper and in a download.
fn expect_list_named(tab: BrowserTab, edition: Int, name: Str, warning: Str) {
  words = ".opening > :is(h4, p:last-child)"
  expect read_list(tab, team, words, edition) == [name, warning]
  tab.click(list_button("Download", team, edition))
  file = tab.downloads().last() else panic("nothing was downloaded")
  lines = csv.rows(file.text(), ',')
  expect file.name == "{name} - {team} - 2027-03-01.csv"
  expect lines[0] == ["Survey", name] and lines[6] == [warning]
  tab.click(list_button("Print", team, edition))
  tab.set_printing(true)
  expect tab.texts(css(".paper-list {words}")) == [name, warning]
  expect tab.texts(css(".running-head p")).join("") == "{name}{team}"
  tab.set_printing(false)
}

test "two versions of a title are told apart, and one that's left reads as it did alone" {
  set_time_limit(4m)
  tab = open_tab("/")
  codes = [print(tab, 2)[0], print_with_purpose(tab, 2, "To send you the results")[0]]
  for at, code in codes {
    record(tab, code, "YYYY")
    expect_run_named(tab, at + 1, code, title, ", version {at + 1}")
    expect_list_named(tab, at + 1, "{title}, version {at + 1}", among_others)
  }

  for at, code in codes { expect rows_for(tab, team, at + 1) == ["{code} C Use C1–C4"] }
  remove(tab, 1)
  expect_run_named(tab, 1, codes[1], title, "")
  expect_list_named(tab, 1, title, alone)
  expect not tab.screen().contains("version")
}

test "each run has the version of the lists that it's on, as runs are printed and removed" {
  set_time_limit(4m)
  tab = open_tab("/")
  var codes = List<Text>()
  for (name, words) in [
    ("Awa", "To write"), ("Awa", "To call"), ("Roto", "To call"), ("Awa", "To write"),
  ] {
    tab.click("Questions")
    tab.type("Survey title", name)
    codes.push(print_with_purpose(tab, 1, words)[0])
  }

  stages: List<List<(Text, Text)>> = [
    [("Awa", ", version 1"), ("Awa", ", version 2"), ("Roto", ""), ("Awa", ", version 1")],
    [("Awa", ", version 1"), ("Roto", ""), ("Awa", ", version 2")],
    [("Roto", ""), ("Awa", "")],
  ]
  for code in codes { record(tab, code, "YYYY") }
  for runs in stages {
    for at, (name, version) in runs {
      expect_run_named(tab, at + 1, codes[at], name, version)
      edition = list_headings(tab).find("{name}{version}") else panic("it has no lists")
      expect rows_for(tab, team, edition + 1).has("{codes[at]} C Use C1–C4")
    }

    remove(tab, 1)
    _ = codes.remove(0)
  }
}

const spellings: List<Text> = [title, "Our awa, our wha\u{304}nau", "{title}\u{200b}"]

// The page saved a run like this for each spelling, while it took them for different titles.
const older_run = `{"title":"TITLE","day":"2027-03-01","holders":["Consent page: The marae office","Part A: The marae office (Until the results hui, then shredded)","Part B: Kāhui kaumātua (For as long as your whānau wishes)","Part C: The river project team (Five years)"],"edition":{"title":"TITLE","purposes":["To send you the results, and invite you to the hui","To pass on whānau knowledge of the awa to our mokopuna","To decide which parts of the awa to restore first","To report totals, with no names, to the regional council"],"parts":[{"custodian":"The marae office","keeping":"Until the results hui, then shredded","questions":[1,1,1]},{"custodian":"Kāhui kaumātua","keeping":"For as long as your whānau wishes","questions":[2,2,2]},{"custodian":"The river project team","keeping":"Five years","questions":[3,3,3,4]}]}}`

fn older_records() -> Text {
  runs = spellings.map(it => older_run.replace("TITLE", it)).join(",")
  `{"runs":[`
    + runs
    + `],"issued":{"H7QS2-CY6JZ":0,"92YGY-FRPVR":1,"6CQ29-8SE6K":2},"choices":{"H7QS2-CY6JZ":[1,2,3,4],"92YGY-FRPVR":[1,2,3,4],"6CQ29-8SE6K":[1,2,3,4]},"withdrawals":[],"removed":[]}`
}

fn print_with_title(tab: BrowserTab, words: Str) -> Text {
  tab.click("Questions")
  tab.type("Survey title", words)
  print(tab, 1)[0]
}

type Source = printed_now | saved_before | older_backup

test "runs whose titles read the same share lists, wherever they came from" {
  set_time_limit(4m)
  tab = open_tab("/")
  match each(Source.all) {
    :printed_now => for it in spellings { record(tab, print_with_title(tab, it), "YYYY") }
    :saved_before => tab.store(:unsent, "records", older_records())
    :older_backup => {
      head = `{"format":"forms-that-come-apart-backup","checksum":3003563658,"register":`
      expect open_in(tab, head + older_records() + "}") == added
    }
  }

  expect list_headings(tab) == [title] and not tab.screen().contains("version")
  expect tab.texts(css(".edition > small")) == ["3 runs, first printed on Mar 1, 2027"]
  expect all_rows(tab).map(rows => rows.size) == [3, 3, 3]
  expect_list_named(tab, 1, title, alone)
}

test "a title in capitals is a version of the same survey, and one without its macron is another" {
  set_time_limit(3m)
  tab = open_tab("/")
  tab.store(:unsent, "records", older_records())
  (capitals, plain) = ("OUR AWA, OUR WHĀNAU", "Our awa, our whanau")
  tab.type("Survey title", capitals)
  codes = [print_with_purpose(tab, 1, "To send you the results")[0], print_with_title(tab, plain)]
  expect list_headings(tab) == ["{title}, version 1", "{capitals}, version 2", plain]
  expect_run_named(tab, 2, "92YGY-FRPVR", spellings[1], ", version 1")
  expect_run_named(tab, 4, codes[0], capitals, ", version 2")
  expect_run_named(tab, 5, codes[1], plain, "")
}
