// Blocks share a part if their keeping periods read the same.
import test_tabs { BrowserTab, open_tab }
import ./keeper { list_headings, record, rows_for, team }
import ./organizer { print }
import ./reading { figures, labels_on, letters, on_sheet }

with test_tabs

fn set_period(tab: BrowserTab, block: Str, words: Str) {
  tab.click("Edit {block}")
  tab.type("For how long?", words)
}

test "a period that reads the same adds no part, and the part has its first block's words" {
  set_time_limit(3m)
  tab = open_tab("/")
  set_period(tab, "Using the river", each("five years", "Five  years", "Five\u{a0}years"))
  expect letters(tab).join("") == "ABCC" and figures(tab).contains("3 sheets")
  labels = labels_on(tab, 2, "front") + labels_on(tab, 2, "back")
  expect labels.has("C Kept by: {team} How long: Five years")
  periods = tab.texts(on_sheet(1, "front", "text")).filter(line => line.starts_with("How long"))
  expect periods[2..] == ["How long: Five years", "How long: Five years"]
  code = print(tab, 1)[0]
  record(tab, code, "YYYY")
  expect rows_for(tab, team) == ["{code} C Use C1–C4"]
}

test "other words add a part, and so does a missing macron, but not how a macron was typed" {
  set_time_limit(3m)
  (first, second, parts, sheets) = each(
    ("Five years", "Six years", "ABCD", 4),
    ("Mō āke", "Mo\u{304} a\u{304}ke", "ABCC", 3),
    ("Mō āke", "Mo ake", "ABCD", 4),
  )

  tab = open_tab("/")
  set_period(tab, "Te awa: the river today", first)
  set_period(tab, "Using the river", second)
  expect letters(tab).join("") == parts and figures(tab).contains("{sheets} sheets")
}

// The page saved this while "five years" made a part of its own.
const four_parts = `{"runs":[{"title":"Our awa, our whānau","day":"2027-03-01","holders":["Consent page: The marae office","Part A: The marae office (Until the results hui, then shredded)","Part B: Kāhui kaumātua (For as long as your whānau wishes)","Part C: The river project team (Five years)","Part D: The river project team (five years)"],"edition":{"title":"Our awa, our whānau","purposes":["To send you the results, and invite you to the hui","To pass on whānau knowledge of the awa to our mokopuna","To decide which parts of the awa to restore first","To report totals, with no names, to the regional council"],"parts":[{"custodian":"The marae office","keeping":"Until the results hui, then shredded","questions":[1,1,1]},{"custodian":"Kāhui kaumātua","keeping":"For as long as your whānau wishes","questions":[2,2,2]},{"custodian":"The river project team","keeping":"Five years","questions":[3,3,3]},{"custodian":"The river project team","keeping":"five years","questions":[4]}]}}],"issued":{"B47C7-R9TAD":0},"choices":{"B47C7-R9TAD":[1,2,3,4]},"withdrawals":[{"code":"B47C7-R9TAD","part":3}],"removed":[]}`

test "a run keeps the parts that it was printed with, and the next print is another version" {
  set_time_limit(3m)
  tab = open_tab("/")
  tab.store(:unsent, "records", four_parts)
  set_period(tab, "Using the river", "five years")
  code = print(tab, 1)[0]
  record(tab, code, "YYYY")
  expect rows_for(tab, team) == ["B47C7-R9TAD C Use C1–C3", "B47C7-R9TAD D Withdrawn"]
  expect list_headings(tab) == ["Our awa, our whānau, version 1", "Our awa, our whānau, version 2"]
  expect rows_for(tab, team, edition: 2) == ["{code} C Use C1–C4"]
}
