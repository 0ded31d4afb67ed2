import test_tabs { css, open_tab }
import ./navigation { Step }

with test_tabs

test "the page opens on the example, laid out on sheets" {
  tab = open_tab("/")
  expect tab.texts(css(".figures")) == ["3 parts · 4 consent choices · 3 sheets · 2 cuts"]
  expect tab.texts(css("figcaption"))
    == ["Sheet 1 Consent page", "Sheet 2 Part A, Part B, Part C", "Sheet 3 Participant's copy"]
}

test "both sides of a shared sheet name the same custodians, in the same order" {
  tab = open_tab("/")
  for side in ["front", "back"] {
    expect tab.texts(css("[aria-label='Sheet 2, {side}'] .label text")) == [
      "A",
      "Kept by: The marae office",
      "How long: Until the results hui, then shredded",
      "B",
      "Kept by: Kāhui kaumātua",
      "How long: For as long as your whānau wishes",
      "C",
      "Kept by: The river project team",
      "How long: Five years",
    ]
  }

  expect tab.texts(css("[aria-label='Sheet 2, front'] .pointer"))
    == List.filled(3, "Please turn over")
}

test "every screen fits a phone" {
  tab = open_tab("/")
  tab.resize(360, 740)
  tab.click("Edit Te awa: the river today")
  for name in Step.all.map(step => step.label) + ["Against the light", "Taken apart"] {
    tab.click(name)
    expect not tab.overflows_horizontally(css("html, .editor-panel, .spread, [role=tablist]"))
  }
}

test "the six tabs share one line on a phone, even while Print shows a count of problems" {
  set_time_limit(2m)
  tab = open_tab("/")
  tab.resize(360, 740)
  problems = each(0, 10)
  for _ in 0..problems { tab.click("Add a block") }
  expect tab.texts(css("[role=tab] .badge")).join("").size == if problems == 0 { 0 } else { 2 }
  for step in ["first", "last"] {
    tab.click(css(".editor [role=tab]:{step}-child"))
    boxes = tab.bounding_boxes(css(".editor [role=tab]"))
    expect boxes.size == 6 and boxes.all(box => box.y == boxes[0].y)
    expect not tab.overflows_horizontally(css("html, [role=tablist], [role=tab]"))
  }
}

test "long words stay inside the paper's margins, in the font that the browser really uses" {
  tab = open_tab("/")
  tab.click("Edit Ko wai koe? About you")
  tab.paste("Question 1", "Whakawhanaungatanga īīī WWW “mmm” 家族 ".repeat(8) + "W".repeat(90))
  paper = tab.bounding_box(css("[aria-label='Sheet 2, front']"))
  lines = tab.bounding_boxes(css("[aria-label='Sheet 2, front'] .words"))
  expect tab.has_text(css("[aria-label='Sheet 2, front']"), "WWWWWWWWWW")
  for line in lines {
    expect line.x + line.width <= paper.x + paper.width * 196.0 / 210.0
  }
}

test "nothing that's clicked or typed at random breaks the page" {
  set_time_limit(3m)
  open_tab("/").run_random_steps(80)
}

test "a new purpose that's half typed is still there when a tablet is turned" {
  tab = open_tab("/")
  tab.resize(1180, 820)
  tab.click("Edit Using the river")
  tab.click("New purpose")
  tab.type("What will the answers be used for?", "To teach at the")
  tab.resize(820, 1180)
  expect tab.value("What will the answers be used for?") == "To teach at the"
}

test "turning a tablet either way keeps every field, the focus and the preview as they were" {
  tab = open_tab("/")
  tab.click("Against the light")
  tab.click("What if the printer flips on the wrong edge?")
  for (step, field) in [("Questions", "Survey title"), ("Codes", "Look up a code")] {
    tab.click(step)
    tab.type(field, "34222")
    for width in [820, 1180, 360, 896, 895, 1400] {
      tab.resize(width, 800)
      expect tab.value(field) == "34222" and tab.is_focused(field)
      expect tab.is_checked("What if the printer flips on the wrong edge?")
      expect not tab.overflows_horizontally(css("html, main, .editor, .mat"))
    }
  }
}
