import test_tabs { BrowserTab, css }
import ./organizer { open_with }
import ./reading { on_sheet }
import ./rules/fixtures { block, survey_of }
import ./rules/survey { Block, Question }

with test_tabs

// The second of two parts has this custodian and this keeping period, and takes several sheets.
// That custodian keeps the consent page too.
fn open_long_part(name: Str, keeping: Str) -> BrowserTab {
  questions = List.filled_by(5, id => Question { id, prompt: "Where?", kind: :drawing, lines: 12 })
  var survey = survey_of([block(1, 1, 2), Block { ..block(2, 1, 1, keeping: keeping), questions }])
  survey.custodians[0].name = name
  open_with(survey)
}

test "a part's second sheet says in full who keeps it, and for how long" {
  name = "Te Komiti Kaitiaki o ngā Kōrero Tuku Iho o Te Rūnanga, northern branch"
  keeping =
    "Until the whānau have heard the results at the yearly hui and agreed to them, then shredded"
  tab = open_long_part(name, keeping)
  expect tab.texts(on_sheet(4, "front", ".label text")).join(" ")
    == "B Kept by: {name} How long: {keeping}"
}

// Two hundred of the widest letter are still far more than a name or a period needs.
type Length = Int where 0 <= it <= 200

fn words_of(length: Length, has_spaces: Bool, ending: Str) -> Text {
  "{(if has_spaces { "Whānau " } else { "W" }).repeat(length).first_bytes(length)}{ending}"
}

test "every side of every piece has its whole label" (lengths: (Length, Length), has_spaces: Bool) {
  set_time_limit(2m)
  name = words_of(lengths.0, has_spaces, "north")
  keeping = words_of(lengths.1, has_spaces, "shredded")
  tab = open_long_part(name, keeping)
  sides_of_b = tab.texts(css(".letter")).count(letter => letter == "B")
  whole = "Consent page Kept by: {name}".repeat(2)
    + "A Kept by: Custodian 2 How long: A year".repeat(2)
    + "B Kept by: {name} How long: {keeping}".repeat(sides_of_b)
    + "Your copy Take this page home with you".repeat(2)
  expect sides_of_b >= 4
  expect tab.texts(css(".label text")).join("").replace(" ", "") == whole.replace(" ", "")
}

test "a label stays clear of the code and of the first row, even one that has to be cut short" {
  tab = open_long_part("Whānau ".repeat(each(1, 30, 200)), "Always ".repeat(each(1, 30, 200)))
  for sheet in 1..=3 {
    label = tab.bounding_boxes(on_sheet(sheet, "front", ".label"))[0]
    code = tab.bounding_boxes(on_sheet(sheet, "front", ".code-box"))[0]
    row = tab.bounding_boxes(on_sheet(sheet, "front", ".words"))[0]
    expect label.x + label.width < code.x and label.y + label.height < row.y
  }
}
