import test_tabs { BrowserTab, css, open_tab, role, wait }
import ./keeper {
  added, all_rows, backup_of, counts, latest_download, list_button, look_up, marks_of, old_code,
  open_in, print_in_first_build, record, record_three_of_four, remove, rows_for, run_rows, team,
  to_check, withdraw, withdrawn_from,
}
import ./organizer { print, print_with_purpose }

with test_tabs

test "a backup adds to another browser's records, and choices that differ are named" {
  set_time_limit(4m)
  (first, second) = (open_tab("/"), open_tab("/", browser: "laptop"))
  (w, _, y, _) = record_three_of_four(first)
  earliest = backup_of(first)
  second.type("Survey title", "Theirs")
  for _ in 0..2 {
    expect open_in(second, earliest) == added and to_check(second).is_empty()
  }

  expect counts(second) == ["3 of 4"] and all_rows(second) == all_rows(first)

  record(second, w, "YYNN")
  withdraw(second, y, "part C")
  _ = print(second, 2)
  expect open_in(first, backup_of(second)) == added and to_check(first) == [w]
  first.click(role(:button, w))
  expect first.value("Look up a code") == w
  expect counts(first) == ["0 of 2", "3 of 4"]
  expect withdrawn_from(first, y) == "C" and marks_of(first, w) == "YNNN"

  merged = backup_of(first)
  expect open_in(first, earliest) == added and backup_of(first) == merged
  for (tab, title) in [(first, "Our awa, our whānau"), (second, "Theirs")] {
    tab.click("Questions")
    expect tab.value("Survey title") == title
  }
}

test "a file that's refused, or can't be saved, says why and changes nothing" {
  set_time_limit(4m)
  tab = open_tab("/")
  (w, _, _, _) = record_three_of_four(tab)
  sound = backup_of(tab)
  tab.click("Survey")
  tab.click(role(:menuitem, "Save to a file"))
  survey = latest_download(tab)
  expect not survey.contains(w)

  expect open_in(tab, survey) == explain(:refused(:survey_file))
  expect open_in(tab, sound.bytes[..sound.size / 2]) == explain(:refused(:damaged))
  expect open_in(tab, [255, 216, 255]) == explain(:unreadable)
  expect open_in(tab, sound.replace("Our awa", "Our roto"))
    .ends_with("to a different run. Nothing has changed.")
  expect backup_of(tab) == sound

  other = open_tab("/", browser: "laptop")
  other.set_storage_full(true)
  expect open_in(other, sound) == explain(:unsaved) and counts(other).is_empty()
  other.set_storage_full(false)
  _ = print(other, 1)
  expect counts(other) == ["0 of 1"]
}

test "an earlier run comes through a backup, and the first build learns the backup's codes" {
  set_time_limit(2m)
  (first, second) = (open_tab("/"), open_tab("/", browser: "laptop"))
  _ = print_in_first_build(first)
  own = print(second, 1)
  expect open_in(second, backup_of(first)) == added
  expect counts(second) == ["0 of 1", "Earlier run"]
  look_up(second, old_code)
  expect second.has_text(css(".finding"), "is a form of “Old survey”")
  expect print_in_first_build(second) == (own + [old_code]).sorted()
}

test "a backup brings back records that couldn't be read" {
  set_time_limit(2m)
  tab = open_tab("/")
  code = print(tab, 1)[0]
  withdraw(tab, code, "part B")
  sound = backup_of(tab)
  tab.store(:unsent, "records", "oops")
  tab.reload()
  expect open_in(tab, sound) == added and backup_of(tab) == sound
}

test "a form's record, its lists and a backup's report all fit a phone" {
  set_time_limit(2m)
  tab = open_tab("/")
  tab.resize(360, 740)
  code = print(tab, 1)[0]
  record(tab, code, "YYYY")
  earlier = backup_of(tab)
  record(tab, code, "YNYN")
  withdraw(tab, code, "part B")
  expect open_in(tab, earlier) == added
  tab.click(list_button("View", team))
  expect not tab.overflows_horizontally(css("html, .editor-panel, .editor-panel > *, .listing > *"))

  // No line of a row begins with the "use" of "don't use".
  (clause, row) = (tab.bounding_box(css(".clause")), tab.bounding_box(css("td:has(.clause)")))
  expect tab.texts(css(".clause")) == ["don't use C4"] and clause.height < row.height * 0.6
}

test "a removed run stays gone in a later backup, and an earlier backup brings it back" {
  set_time_limit(4m)
  (first, second) = (open_tab("/"), open_tab("/", browser: "laptop"))
  (w, y) = (print(first, 2)[0], print(first, 2)[0])
  record(first, w, "YYYY")
  record(first, y, "YNYN")
  (earlier, both) = (backup_of(first), all_rows(first))
  remove(first, 1)
  later = backup_of(first)
  expect earlier.contains("\"{w}\":[") and not later.contains("\"{w}\":")
  expect open_in(second, later) == added
  expect counts(second) == ["1 of 2"] and all_rows(second) == all_rows(first)

  for backup in [earlier, later] {
    expect open_in(first, backup) == added
    expect to_check(first) == if backup == earlier { [w] } else { [] }
    expect counts(first) == ["1 of 2", "1 of 2"] and marks_of(first, w) == "YYYY"
    expect all_rows(first) == both and both.all(rows => rows.size == 2)
  }

  first.reload()
  expect counts(first) == ["1 of 2", "1 of 2"]
}

test "removing a run and bringing it back undoes no withdrawal, here or in a new browser" {
  set_time_limit(3m)
  (first, second) = (open_tab("/"), open_tab("/", browser: "laptop"))
  code = print(first, 1)[0]
  record(first, code, "YYYY")
  earlier = backup_of(first)
  withdraw(first, code, "part C")
  remove(first, 1)
  expect open_in(second, backup_of(first)) == added and counts(second).is_empty()
  for tab in [first, second] {
    expect open_in(tab, earlier) == added
    expect withdrawn_from(tab, code) == "C" and rows_for(tab, team) == ["{code} C Withdrawn"]
  }
}

fn runs_brought_back(tab: BrowserTab) -> List<Text> { tab.texts(css(".brought-back li")) }

test "a removed run that comes back is announced, and its forms that have a Yes are named" {
  set_time_limit(4m)
  (first, second) = (open_tab("/"), open_tab("/", browser: "laptop"))
  [w, x, y, _] = print(first, 4) else panic("four forms weren't printed")
  for (code, choices) in [(w, "YYYY"), (x, "YNYN"), (y, "NNNN")] { record(first, code, choices) }
  backup = backup_of(first)
  record(first, w, "NNNN")
  remove(first, 1)
  first.reload()
  expect open_in(first, backup) == added and to_check(first) == [w, x]
  expect runs_brought_back(first) == [
    "The run of “Our awa, our whānau” from Mar 1, 2027 had been removed. It has come back without any later corrections.",
  ]
  expect marks_of(first, w) == "YYYY"

  expect open_in(second, backup) == added
  expect to_check(second).is_empty() and runs_brought_back(second).is_empty()
  remove(first, 1)
  expect to_check(first).is_empty() and runs_brought_back(first).is_empty()
}

test "a form is named if one backup brings its run back, and another gives it a Yes" {
  set_time_limit(3m)
  tab = open_tab("/")
  code = print(tab, 1)[0]
  unrecorded = backup_of(tab)
  record(tab, code, "YYYY")
  recorded = backup_of(tab)
  record(tab, code, "NNNN")
  remove(tab, 1)
  expect open_in(tab, unrecorded) == added and to_check(tab).is_empty()
  tab.reload()
  expect open_in(tab, recorded) == added and to_check(tab) == [code]
  expect runs_brought_back(tab).is_empty()
}

test "one backup can bring a run back and dispute another's choices, and each has its warning" {
  set_time_limit(3m)
  tab = open_tab("/")
  (w, x) = (print(tab, 1)[0], print_with_purpose(tab, 1, "To send you the results")[0])
  for code in [w, x] { record(tab, code, "YYYY") }
  backup = backup_of(tab)
  record(tab, x, "YNYN")
  remove(tab, 1)
  expect open_in(tab, backup) == added
  check = "Check them against the paper before you close this page or open another backup."
  expect tab.texts(css(".brought-back li, .disputed :is(p, button)")) == [
    "The run of “Our awa, our whānau”, version 2 from Mar 1, 2027 had been removed. It has come back without any later corrections.",
    "These forms have a Yes from the backup. Their run had been removed, so any later correction is missing. {check}",
    w,
    "The backup had different choices for these forms, so a purpose kept its Yes only if both said Yes. {check}",
    x,
  ]
  expect marks_of(tab, x) == "YNYN"
  expect tab.texts(css(".finding p"))
    == ["{x} is a form of “Our awa, our whānau”, version 1, printed on Mar 1, 2027."]
}

test "a browser that learns of a removal while it lists the run names only a later Yes" {
  set_time_limit(3m)
  (first, second) = (open_tab("/"), open_tab("/", browser: "laptop"))
  [w, x] = print(first, 2) else panic("two forms weren't printed")
  unrecorded = backup_of(first)
  for code in [w, x] { record(first, code, "YYYY") }
  recorded = backup_of(first)
  remove(first, 1)

  expect open_in(second, unrecorded) == added
  record(second, w, "YYYY")
  expect open_in(second, backup_of(first)) == added and counts(second) == ["1 of 2"]
  expect runs_brought_back(second).is_empty() and to_check(second).is_empty()
  second.reload()
  expect open_in(second, recorded) == added and counts(second) == ["2 of 2"]
  expect runs_brought_back(second).is_empty() and to_check(second) == [x]
}

test "an older run from a backup is listed below this browser's own, but numbered after it" {
  set_time_limit(3m)
  first = open_tab("/")
  older = print(first, 1)[0]
  record(first, older, "YYYY")
  backup = backup_of(first)
  first.close()
  wait(24h)

  tab = open_tab("/", browser: "laptop")
  own = print_with_purpose(tab, 2, "To send you the results")
  expect open_in(tab, backup) == added
  expect run_rows(tab) == [
    "Our awa, our whānau, version 1 Mar 2, 2027 2 0 of 2 Download Remove",
    "Our awa, our whānau, version 2 Mar 1, 2027 1 1 of 1 Download Remove",
  ]
  for row in 1..=2 {
    tab.click(css(".runs tbody tr:nth-child({row}) button", text: "Download"))
  }

  expect tab.downloads().map(file => (file.name, file.text()))
    == [("codes-1.txt", "{own[0]}\n{own[1]}\n"), ("codes-2.txt", "{older}\n")]

  tab.click(css(".runs tbody tr:nth-child(2) button", text: "Remove"))
  expect tab.has_text(css("dialog"), "has 1 form, 1 with choices recorded.")
  tab.click(css("dialog button", text: "Remove"))
  expect run_rows(tab) == ["Our awa, our whānau Mar 2, 2027 2 0 of 2 Download Remove"]
}

test "a code is no longer named for checking once its run is removed" {
  set_time_limit(3m)
  tab = open_tab("/")
  codes = [print(tab, 1)[0], print(tab, 1)[0]]
  for code in codes { record(tab, code, "YYYY") }
  earlier = backup_of(tab)
  for code in codes { record(tab, code, "YNYN") }
  expect open_in(tab, earlier) == added and to_check(tab) == codes.sorted()
  remove(tab, 1)
  expect to_check(tab) == [codes[1]]
}

// The page saved this before runs could be removed.
const older_backup = `{"format":"forms-that-come-apart-backup","checksum":311380740,"register":{"runs":[{"title":"Our awa, our whānau","day":"2027-01-09","holders":["Consent page: The marae office","Part A: The marae office (Until the results hui, then shredded)","Part B: Kāhui kaumātua (For as long as your whānau wishes)","Part C: The river project team (Five years)"],"edition":{"title":"Our awa, our whānau","purposes":["To send you the results, and invite you to the hui","To pass on whānau knowledge of the awa to our mokopuna","To decide which parts of the awa to restore first","To report totals, with no names, to the regional council"],"parts":[{"custodian":"The marae office","keeping":"Until the results hui, then shredded","questions":[1,1,1]},{"custodian":"Kāhui kaumātua","keeping":"For as long as your whānau wishes","questions":[2,2,2]},{"custodian":"The river project team","keeping":"Five years","questions":[3,3,3,4]}]}}],"issued":{"B47C7-R9TAD":0,"FE3DC-ZWQPG":0},"choices":{"B47C7-R9TAD":[1,3]},"withdrawals":[]}}`

test "a backup from before runs could be removed opens, and an earlier run can be removed" {
  set_time_limit(3m)
  tab = open_tab("/")
  _ = print_in_first_build(tab)
  expect open_in(tab, older_backup) == added and counts(tab) == ["1 of 2", "Earlier run"]
  expect rows_for(tab, team) == ["B47C7-R9TAD C Use C1–C3; don't use C4"]
  for _ in 0..2 { remove(tab, 1) }
  expect counts(tab).is_empty() and tab.count(css(".handout")) == 0
  _ = print(tab, 1)
  tab.reload()
  expect counts(tab) == ["0 of 1"]
}
