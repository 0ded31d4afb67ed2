import test_tabs { css, open_tab }

with test_tabs

test "each envelope has its custodian's pieces, and both sides of each name that custodian" {
  tab = open_tab("/")
  tab.click("Taken apart")
  expect tab.texts(css(".pocket")) == [
    "The marae office Consent page and Part A",
    "Kāhui kaumātua Part B",
    "The river project team Part C",
    "The participant Participant's copy",
  ]

  elders = "[aria-label='Envelope for Kāhui kaumātua']"
  expect tab.texts(css("{elders} .tinted")) == List.filled(2, "Kept by: Kāhui kaumātua")
  expect tab.texts(css("{elders} [data-side=back] [data-style=strong]"))
    == ["Who may hear this kōrero?", "Draw the places that you'd like to be remembered."]
}

test "a piece turns over, and back again" {
  tab = open_tab("/")
  tab.click("Taken apart")
  for pressed in ["true", "false"] {
    tab.click("Turn over Part B, from sheet 2")
    expect tab.attribute("Turn over Part B, from sheet 2", "aria-pressed") == pressed
  }
}
