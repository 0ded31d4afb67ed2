// What an organizer does, for the page's tests.
import json
import test_tabs { BrowserTab, css, open_tab }
import ./rules/survey { Survey }

// Opens the page on this survey, in place of the example.
pub fn open_with(survey: Survey) -> BrowserTab {
  tab = open_tab("/")
  tab.store(:unsent, "survey", json.encode(survey))
  tab
}

// Asks for forms, and doesn't look at what comes out.
pub fn order(tab: BrowserTab, count: Int) {
  tab.click("Print")
  tab.type("How many forms?", "{count}")
  tab.click("Print forms")
}

// The text of what matches in the printout. The page forgets a printout once it's been printed.
pub fn on_paper(tab: BrowserTab, selector: Str) -> List<Text> {
  tab.set_printing(true)
  found = tab.texts(css(".printout {selector}"))
  tab.set_printing(false)
  found
}

// Returns the codes that are on the paper, in sorted order.
pub fn print(tab: BrowserTab, count: Int) -> List<Text> {
  order(tab, count)
  on_paper(tab, ".printed-page:first-child .code").sorted()
}

// Rewords the first purpose before it prints, which makes another version.
pub fn print_with_purpose(tab: BrowserTab, count: Int, words: Str) -> List<Text> {
  tab.click("Purposes")
  tab.type("Purpose 1", words)
  print(tab, count)
}
