import test_tabs { BrowserTab, css, open_tab }
import ./keeper { old_code, print_in_first_build, run_rows }
import ./organizer { print }

with test_tabs

fn finding(tab: BrowserTab, typed: Str) -> List<Text> {
  tab.type("Look up a code", typed)
  tab.texts(css(".finding :is(p, li)"))
}

test "a code says who had each part when it was printed, though the survey has changed since" {
  tab = open_tab("/")
  code = print(tab, 2)[1]
  tab.click("Custodians")
  tab.type("Name of custodian 3", "The council")
  _ = print(tab, 1)
  tab.click("Undo")
  tab.click("Codes")
  expect finding(tab, code.lower_ascii()) == [
    "{code} is a form of “Our awa, our whānau”, version 1, printed on Mar 1, 2027.",
    "Consent page: The marae office",
    "Part A: The marae office (Until the results hui, then shredded)",
    "Part B: Kāhui kaumātua (For as long as your whānau wishes)",
    "Part C: The river project team (Five years)",
  ]
}

test "a code that's mistyped or unknown gets its own explanation" {
  tab = open_tab("/")
  tab.click("Codes")
  expect tab.is_visible("No forms have been printed yet.")
  expect finding(tab, "34222") == ["A code has ten letters and digits."]
  expect finding(tab, "3422O") == ["No code has “O” in it."]
  expect finding(tab, "43222-22227")[0].starts_with("That isn't a real code.")
  expect finding(tab, "34222-22227")[0].ends_with("this browser has no record of printing it.")
}

test "a run that the first build printed is listed and found, and says why it takes no choices" {
  tab = open_tab("/")
  _ = print_in_first_build(tab)
  expect run_rows(tab) == ["Old survey Dec 1, 2026 1 Earlier run Download Remove"]
  expect tab.is_visible(why_earlier_runs_differ)
  expect finding(tab, old_code) == [
    "{old_code} is a form of “Old survey”, printed on Dec 1, 2026.",
    "Part A: The office (A year)",
    why_earlier_runs_differ,
  ]
  expect tab.count(css(".choices, .withdrawals")) == 0
}

test "a register that can't be read is reported" {
  tab = open_tab("/")
  tab.store(:unsent, "register", "oops")
  tab.click("Codes")
  expect tab.is_visible("The codes that this browser saved earlier can't be read.")
}
