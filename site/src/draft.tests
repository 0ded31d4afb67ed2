import test_tabs { BrowserTab, css, open_tab }

with test_tabs

test "the browser asks before work that it couldn't save is left" {
  tab = open_tab("/")
  tab.set_storage_full(true)
  tab.type("Survey title", "Mine")
  tab.reload()
  expect tab.browser_messages() == ["Leave site?"]
}

const not_saved = "This browser couldn't save your latest changes. Save the survey to a file."

type Change = typing | new_block | undoing | redoing

fn work_in(tab: BrowserTab) -> (Text, Int) {
  (tab.value("Survey title"), tab.count(css(".blocks > li")))
}

test "after any change, the work outlasts a reload, or else the page says so and asks first" {
  set_time_limit(3m)
  (last_change, was_full, is_full) = (each(Change.all), each(false, true), each(false, true))
  tab = open_tab("/")
  tab.set_storage_full(was_full)
  for _ in 0..2 { tab.click("Add a block") }
  tab.click("Undo")

  tab.set_storage_full(is_full)
  match last_change {
    :typing => tab.type("Survey title", "Mine")
    :new_block => tab.click("Add a block")
    :undoing => tab.click("Undo")
    :redoing => tab.click("Redo")
  }

  work = work_in(tab)
  tab.hide()
  tab.show()
  expect work_in(tab) == work
  was_warned = tab.is_visible(not_saved)
  tab.reload()
  expect was_warned or work_in(tab) == work
  expect is_full or not was_warned
  expect tab.browser_messages().size == if was_warned { 1 } else { 0 }
}
