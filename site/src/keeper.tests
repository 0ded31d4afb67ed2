// What the consent page's keeper does, for the page's tests.
import json { Json }
import time
import test_tabs { BrowserTab, css }

// Returns the codes that are on the paper, in sorted order.
pub fn print(tab: BrowserTab, count: Int) -> List<Text> {
  tab.click("Print")
  tab.type("How many forms?", "{count}")
  tab.click("Print forms")
  tab.set_printing(true)
  codes = tab.texts(css(".printed-page:first-child .code"))
  tab.set_printing(false)
  codes.sorted()
}

// The register as the earlier version of the page knows it.
data OldRun is Json { title: Text, day: time.Date, holders: List<Text> }
data OldRegister is Json { runs: List<OldRun> = [], issued: Map<Text, Int> = Map() }

pub const old_code = "34222-22227"

// Saves a run as another tab would that still runs that version. Returns the codes that it knew.
pub fn print_in_old_version(tab: BrowserTab, is_heard: Bool = true) -> List<Text> {
  var register = json.decode<OldRegister>(tab.stored(:unsent, "register") else `{}`)
  known = register.issued.keys().sorted()
  day = time.Date.of(2026, 12, 1) else panic("that's a date")
  register.issued[old_code] = register.runs.size
  register.runs.push(OldRun { title: "Old survey", day, holders: ["Part A: The office (A year)"] })
  tab.store(:unsent, "register", json.encode(register), is_heard: is_heard)
  known
}
