// Reads the preview and the list of blocks, for the page's tests.
import test_tabs { BrowserTab, css }

pub fn figures(tab: BrowserTab) -> Text { tab.texts(css(".figures")).join("") }

pub fn on_sheet(sheet: Int, side: Str, selector: Str) -> Text {
  css(".mat [aria-label='Sheet {sheet}, {side}'] {selector}")
}

// For a sheet of parts, each part's letter, custodian and keeping period.
pub fn labels_on(tab: BrowserTab, sheet: Int, side: Str) -> List<Text> {
  tab.texts(on_sheet(sheet, side, ".label text")).chunks(3).map(label => label.join(" "))
}

// The first line of each purpose that has boxes to tick on the consent page.
pub fn consent_choices(tab: BrowserTab) -> List<Text> {
  tab.texts(on_sheet(1, "front", ".line:has(.tick-box) > text:last-child"))
}

// The letter of each block's part, in the editor's order.
pub fn letters(tab: BrowserTab) -> List<Text> { tab.texts(css(".blocks .part-letter")) }
