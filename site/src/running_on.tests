// What's drawn where a question runs on to another side.
import test_tabs { BrowserTab, css, open_tab }
import ./example { example }
import ./organizer { open_with }
import ./reading { figures, on_sheet }
import ./rules/paper { Paper, Sides }
import ./rules/survey { Survey }

with test_tabs

const asked = "Who may hear this kōrero?"
const iwi = List.filled_by(130, at => "Iwi and hapū number {at + 1}")

fn open_long_list(prompt: Str, paper: Paper = :a4, sides: Sides = :long_edge) -> BrowserTab {
  var survey = Survey { ..example, paper, sides }
  survey.blocks[1].questions[1].prompt = prompt
  survey.blocks[1].questions[1].options = iwi.join("\n")
  open_with(survey)
}

// Each sheet and side of the preview that has some of the list.
fn sides_with_iwi(tab: BrowserTab) -> List<(Int, Text)> {
  var found = List<(Int, Text)>()
  for sheet in 1..=tab.count(css("figure.sheet")) {
    for side in ["front", "back"] {
      if tab.texts(on_sheet(sheet, side, ".words")).any(it => iwi.has(it)) {
        found.push((sheet, side))
      }
    }
  }

  found
}

// Kāhui kaumātua has the second color.
const part_b = ".face[data-hue='2']"

test "every side of a long list says what was asked, and for which purpose, above its first box" {
  set_time_limit(2m)
  tab = open_long_list(asked, paper: each(Paper.all), sides: each(Sides.all))
  sides = sides_with_iwi(tab)
  expect sides.size >= 4
  for (sheet, side) in sides {
    texts = tab.texts(on_sheet(sheet, side, "{part_b} .line text"))
    above = texts[..texts.find_where(it => iwi.has(it)) else 0]
    expect above == ["B2", "2", asked] or above == ["B2", "2", asked, "Tick one."]
  }

  expect tab.texts(css(".mat {part_b} .tick-box + text")) == iwi
  expect tab.count(css(".mat {part_b} .tick-box")) == 130
  names = tab.texts(css(".mat {part_b} .line:has([data-style=strong]) > [data-style=note]"))
  expect names == ["B1", "B2", "B3"]
  expect tab.texts(on_sheet(1, "front", ".words")).any(it => it.ends_with("(B1–B3)"))
}

test "long words are in full where a question begins, and later take one line that covers nothing" {
  prompt = List.filled(20, asked).join(" ")
  tab = open_long_list(prompt)
  sides = sides_with_iwi(tab)
  expect sides.size >= 4
  expect tab.texts(on_sheet(sides[0].0, sides[0].1, "{part_b} [data-style=strong]")).join(" ")
    == prompt
  for (sheet, side) in sides[1..] {
    texts = tab.texts(on_sheet(sheet, side, "{part_b} .line text"))
    expect texts[..2] == ["B2", "2"] and iwi.has(texts[3])
    expect prompt.starts_with(texts[2].strip_suffix("…") else "no ellipsis") and texts[2].size > 75

    words = tab.bounding_boxes(on_sheet(sheet, side, "{part_b} .words"))
    ring = tab.bounding_boxes(on_sheet(sheet, side, "{part_b} .ring"))[0]
    label = tab.bounding_box(on_sheet(sheet, side, "{part_b} .label"))
    code = tab.bounding_box(on_sheet(sheet, side, "{part_b} .code-box"))
    expect words[0].x + words[0].width < words[1].x and words[1].x + words[1].width < ring.x
    expect label.y + label.height < words[1].y and code.y + code.height < ring.y
    expect words[1].y + words[1].height < words[2].y
  }
}

test "the sample and the forms have the same lines as the preview" {
  tab = open_long_list(asked)
  previewed = tab.texts(css(".mat .line text"))
  expect previewed.count(it => it == asked) == 4
  tab.click("Print")
  tab.type("How many forms?", "1")
  tab.click(each("Print a sample", "Print forms"))
  tab.set_printing(true)
  expect tab.texts(css(".printout .line text")) == previewed
}

test "the example has no problems, takes three sheets, and has each question's words once" {
  tab = open_tab("/")
  drawn = tab.texts(css(".mat .words"))
  for question in example.blocks.flat_map(block => block.questions) {
    expect drawn.count(it => it == question.prompt) == 1
  }

  tab.click("Print")
  expect tab.count(css(".problems")) == 0 and figures(tab).contains("3 sheets")
}
