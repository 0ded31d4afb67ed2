import test_tabs { BrowserTab, css, open_tab }
import ./reading { on_sheet }

with test_tabs

// The top of each match, in millimetres down one side of the example's sheet of answers.
fn tops(tab: BrowserTab, side: Str, selector: Str) -> List<Int> {
  page = tab.bounding_box(on_sheet(2, side, ""))
  tab.bounding_boxes(on_sheet(2, side, selector))
    .map(box => ((box.y - page.y) * 297.0 / page.height).round().to_int() else 0)
}

// The parts are 77, 110 and 110 mm high. On the back, they begin with questions A2, B2 and C3.
test "the cuts are at the same place on both sides, and the first rows are just below the labels" {
  tab = open_tab("/")
  for side in ["front", "back"] {
    expect tops(tab, side, ".cut") == [77, 187]
    expect tops(tab, side, ".code-box") == [9, 86, 196]
  }

  expect tops(tab, "back", ".line:nth-of-type(2) .ring") == [27, 104, 214]
}

test "a back for the short edge is the same drawing, turned upside down" {
  tab = open_tab("/")
  tab.click("Print")
  tab.type("Sides", "Both sides, flipped on the short edge")
  expect tops(tab, "back", ".cut") == [297 - 77, 297 - 187]
  expect tops(tab, "back", ".code-box") == [297 - 22, 297 - 99, 297 - 209]
}

test "headings and questions have the numbers that their purposes have on the consent page" {
  tab = open_tab("/")
  expect tab.texts(on_sheet(1, "front", ".purpose-number")).join("") == "1234"
  expect tab.texts(on_sheet(2, "front", ".purpose-number")).join("") == "1122333"
  expect tab.texts(on_sheet(2, "back", ".purpose-number")).join("") == "1122344"
}

test "a part that runs on to another sheet says so, and only where it does" {
  tab = open_tab("/")
  tab.click("Edit Te awa: the river today")
  tab.paste("Options for question 2", "Tuna\n".repeat(40))
  tab.click("Print")
  tab.type("Sides", "Fronts only")
  expect tab.texts(css("figcaption"))[2..]
    == ["Sheet 3 Part C", "Sheet 4 Part C", "Sheet 5 Part C", "Sheet 6 Participant's copy"]
  continues = "Continues on the next sheet"
  expect [3, 4, 5].map(sheet => tab.texts(on_sheet(sheet, "front", ".pointer")).join(""))
    == [continues, continues, ""]
}

test "the consent page names each purpose's questions as the parts do" {
  tab = open_tab("/")
  expect tab.texts(on_sheet(1, "front", ".words")).filter(line => line.starts_with("Part ")) == [
    "Part A: Ko wai koe? About you (A1–A3)",
    "Part B: Kōrero tuku iho: what your whānau knows (B1–B3)",
    "Part C: Te awa: the river today (C1–C3)",
    "Part C: Using the river (C4)",
  ]

  names = ".line:has([data-style=strong]) > [data-style=note]"
  expect tab.texts(on_sheet(2, "front", names)) == ["A1", "B1", "C1", "C2"]
  expect tab.texts(on_sheet(2, "back", names)) == ["A2", "A3", "B2", "B3", "C3", "C4"]
}
