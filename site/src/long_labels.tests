import json
import test_tabs { BrowserTab, open_tab }
import ./reading { on_sheet }
import ./rules/fixtures { block, survey_of }
import ./rules/survey { Block, Question }

with test_tabs

// The second of two parts has this custodian and this keeping period, and takes several sheets.
// That custodian keeps the consent page too.
fn open_long_part(name: Str, keeping: Str) -> BrowserTab {
  questions = List.filled_by(5, id => Question { id, prompt: "Where?", kind: :drawing, lines: 12 })
  var survey = survey_of([block(1, 1, 2), Block { ..block(2, 1, 1, keeping: keeping), questions }])
  survey.custodians[0].name = name
  tab = open_tab("/")
  tab.store(:unsent, "survey", json.encode(survey))
  tab
}

test "a part's second sheet says in full who keeps it, and for how long" {
  name = "Te Komiti Kaitiaki o ngā Kōrero Tuku Iho o Te Rūnanga, northern branch"
  keeping =
    "Until the whānau have heard the results at the yearly hui and agreed to them, then shredded"
  tab = open_long_part(name, keeping)
  expect tab.texts(on_sheet(4, "front", ".label text")).join(" ")
    == "B Kept by: {name} How long: {keeping}"
}
