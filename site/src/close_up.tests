import test_tabs { css, open_tab }

with test_tabs

test "a page opens large, and the others follow it in the printer's order" {
  tab = open_tab("/")
  tab.click("Enlarge sheet 2, back")
  expect tab.has_text(css("dialog .page"), "How can we reach you?")
  tab.click("Next page")
  expect tab.texts(css("dialog h2")) == ["Sheet 3, front"]
  expect tab.has_text(css("dialog .page"), "Who has your answers")
  tab.click("Next page")
  expect tab.is_disabled("Next page")
  tab.click("Close")
  expect tab.is_focused("Enlarge sheet 2, back")
}
