import test_tabs { css, open_tab }
import ./organizer { open_with }
import ./reading { on_sheet }
import ./rules/fixtures { block, survey_of }
import ./rules/survey { Block, Question }

with test_tabs

test "the title and the introduction go on the consent page and on the participant's copy" {
  tab = open_tab("/")
  tab.type("Survey title", "Ngā māra kai")
  tab.click("Wording")
  tab.type("Introduction", "Kia ora.")
  for sheet in [1, 3] {
    expect tab.texts(on_sheet(sheet, "front", ".words"))[..2] == ["Ngā māra kai", "Kia ora."]
  }
}

test "the form's fixed words can be replaced, and come back when they're cleared" {
  tab = open_tab("/")
  tab.click("Wording")
  tab.type("Yes", "Āe")
  tab.type("No", "Kāo")
  tab.reload()
  expect tab.texts(on_sheet(1, "front", ".tick-box + text"))[..2] == ["Āe", "Kāo"]
  tab.click("Wording")
  tab.type("No", "")
  expect tab.texts(on_sheet(1, "front", ".tick-box + text"))[..2] == ["Āe", "No"]
}

test "once every phrase is replaced, each is on the form, and none of the English is" {
  // The second part runs on to another sheet, and the third shares that with it.
  questions = List.filled_by(4, id => Question { id, prompt: "Hea?", lines: 12 }) + [
    Question { id: 4, prompt: "Tēhea?", kind: :tick_one, options: "Tuna\n".repeat(9) },
    Question { id: 5, prompt: "Ēhea?", kind: :tick_any, options: "Tuna" },
  ]
  var survey = survey_of([block(1, 1, 1), Block { ..block(2, 1, 2), questions }, block(3, 1, 3)])
  for phrase in Phrase.all { survey.own_wording[phrase] = "Kupu {Int(phrase)}." }
  tab = open_with(survey)

  printed = tab.texts(css(".page text")).join(" ")
  for phrase in Phrase.all {
    expect printed.contains("Kupu {Int(phrase)}.") and not printed.contains(phrase.usual)
  }
}
