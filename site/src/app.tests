import test_tabs { css, open_tab }

with test_tabs

test "the page opens on the example, laid out on sheets" {
  tab = open_tab("/")
  expect tab.texts(css(".figures")) == ["3 parts · 4 consent choices · 3 sheets · 2 cuts"]
  expect tab.texts(css("figcaption"))
    == ["Sheet 1 Consent page", "Sheet 2 Part A, Part B, Part C", "Sheet 3 Participant's copy"]
}

test "both sides of a shared sheet name the same custodians, in the same order" {
  tab = open_tab("/")
  for side in ["front", "back"] {
    expect tab.texts(css("[aria-label='Sheet 2, {side}'] .label text")) == [
      "A",
      "Kept by: The marae office",
      "How long: Until the results hui, then shredded",
      "B",
      "Kept by: Kāhui kaumātua",
      "How long: For as long as your whānau wishes",
      "C",
      "Kept by: The river project team",
      "How long: Five years",
    ]
  }

  expect tab.texts(css("[aria-label='Sheet 2, front'] .pointer"))
    == List.filled(3, "Please turn over")
}
