import test_tabs { open_tab }
import ./reading { on_sheet }

with test_tabs

test "the title and the introduction go on the consent page and on the participant's copy" {
  tab = open_tab("/")
  tab.type("Survey title", "Ngā māra kai")
  tab.click("Wording")
  tab.type("Introduction", "Kia ora.")
  for sheet in [1, 3] {
    expect tab.texts(on_sheet(sheet, "front", ".words"))[..2] == ["Ngā māra kai", "Kia ora."]
  }
}

test "the form's fixed words can be replaced, and come back when they're cleared" {
  tab = open_tab("/")
  tab.click("Wording")
  tab.type("Yes", "Āe")
  tab.type("No", "Kāo")
  tab.reload()
  expect tab.texts(on_sheet(1, "front", ".tick-box + text"))[..2] == ["Āe", "Kāo"]
  tab.click("Wording")
  tab.type("No", "")
  expect tab.texts(on_sheet(1, "front", ".tick-box + text"))[..2] == ["Āe", "No"]
}
