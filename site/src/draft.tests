import test_tabs { open_tab }

with test_tabs

test "the browser asks before work that it couldn't save is left" {
  tab = open_tab("/")
  tab.set_storage_full(true)
  tab.type("Survey title", "Mine")
  tab.reload()
  expect tab.browser_messages() == ["Leave site?"]
}
