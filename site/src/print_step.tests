import test_tabs { BrowserTab, css, open_tab }
import ./organizer { on_paper, order }
import ./reading { figures }

with test_tabs

test "an unfinished survey can't be printed, and each problem leads to its field" {
  tab = open_tab("/")
  tab.click("Edit Using the river")
  tab.type("Why is it asked?", "Choose a purpose…")
  tab.type("Survey title", "")
  tab.press("ctrl+p")
  expect tab.texts(css(".problems li"))
    == ["The survey needs a title.", "“Using the river” needs a purpose."]
  tab.press_in("How many forms?", "enter")
  expect tab.is_disabled("Print forms") and tab.count(css(".printed-page")) == 0

  tab.click("The survey needs a title.")
  expect tab.is_focused("Survey title")
  tab.type("Survey title", "Awa")
  tab.click("Print")
  tab.click("“Using the river” needs a purpose.")
  tab.type("Why is it asked?", "To decide which parts of the awa to restore first")
  tab.click("Print")
  expect tab.is_enabled("Print forms")
}

test "the paper that's needed follows the count and the layout" {
  tab = open_tab("/")
  tab.click("Print")
  tab.type("How many forms?", "7")
  expect tab.is_visible("That's 21 sheets of A4, with a new code for each form.")
  tab.click("Give each part whole sheets, with no cutting")
  tab.type("Paper", "US Letter")
  expect figures(tab) == "3 parts · 4 consent choices · 5 sheets · 0 cuts"
  expect tab.is_visible("That's 35 sheets of US Letter, with a new code for each form.")
}

test "a count that's out of range prints nothing" {
  tab = open_tab("/")
  tab.click("Print")
  for typed in ["", "0", "101", "ten"] {
    tab.type("How many forms?", typed)
    expect tab.is_disabled("Print forms")
  }
}

test "an unfinished survey prints only a sample, even if the order gets past the disabled button" {
  tab = open_tab("/")
  tab.type("Survey title", "")
  tab.click("Print")
  tab.fire_event(css("form.order"), "submit")
  expect tab.count(css(".printed-page")) == 0 and tab.stored(:unsent, "register") is none

  tab.click("Print a sample")
  expect tab.count(css(".printout article")) == 1
  expect tab.count(css(".printout .code")) == 10 and tab.count(css(".printout .sample")) == 1

  // The same event does print, once the survey is finished.
  tab.click("Undo")
  tab.fire_event(css("form.order"), "submit")
  expect tab.count(css(".printout article:not(.sample)")) == 10
  expect tab.stored(:unsent, "register") is not none
}

test "forms whose Yes and No read the same can't be printed, and the problem leads to the wording" {
  tab = open_tab("/")
  tab.click("Wording")
  tab.type("Yes", "Āe")
  tab.type("No", "Āe")
  tab.click("Print")
  expect tab.is_disabled("Print forms")

  tab.click("The boxes for Yes and No both say “Āe”.")
  expect tab.is_focused("No")
  tab.type("No", "Kāo")
  tab.click("Print")
  expect tab.is_enabled("Print forms")
}

test "two custodians or two purposes that read the same are each one problem, and lead to their tab" {
  tab = open_tab("/")
  restoring = "To decide which parts of the awa to restore first"
  tab.click("Custodians")
  tab.type("Name of custodian 3", "KĀHUI KAUMĀTUA")
  tab.click("Purposes")
  tab.type("Purpose 4", restoring)
  tab.click("Print")
  problems: List<Text> = [
    "Two custodians are both called “KĀHUI KAUMĀTUA”.",
    "Two purposes both say “{restoring}”.",
  ]
  expect tab.texts(css(".problems li")) == problems
  tab.click(problems[0])
  expect tab.is_focused("Add a custodian")
  tab.click("Print")
  tab.click(problems[1])
  expect tab.is_focused("Add a purpose")
}

test "the printer's setting that's asked for is the one that the sheets are laid out for" {
  tab = open_tab("/")
  tab.click("Print")
  for edge in ["short", "long"] {
    tab.type("Sides", "Both sides, flipped on the {edge} edge")
    expect tab.texts(css(".checklist li"))[0]
      == "Set the printer to two-sided, flipped on the {edge} edge."
  }
}

test "a custodian who can't be reached stops forms but not a sample, and leads to the contact" {
  tab = open_tab("/")
  tab.click("Custodians")
  tab.type("How to reach custodian 2", "?")
  tab.reload()
  tab.click("Print")
  expect tab.texts(css(".problems li")) == ["“Kāhui kaumātua” needs contact details."]
  expect tab.is_disabled("Print forms")
  expect words_on_sample(tab, ".letter") == ["A", "B", "C", "A", "B", "C"]

  tab.click("“Kāhui kaumātua” needs contact details.")
  expect tab.is_focused("How to reach custodian 2")
  tab.type("How to reach custodian 2", "Come to the hui")
  expect words_on_real_form(tab, ".printed-page:nth-child(5) .words").has("Come to the hui")
}

fn words_on_sample(tab: BrowserTab, selector: Str) -> List<Text> {
  tab.click("Print a sample")
  on_paper(tab, ".sample {selector}")
}

fn words_on_real_form(tab: BrowserTab, selector: Str) -> List<Text> {
  order(tab, 1)
  expect tab.count(css(".problems")) == 0
  on_paper(tab, "article:not(.sample) {selector}")
}

test "a custodian needs no contact until they keep something, if only the consent page" {
  tab = open_tab("/")
  tab.click("Custodians")
  tab.click("Add a custodian")
  tab.type("Name of custodian 4", "The trust")
  tab.click("Print")
  expect tab.count(css(".problems")) == 0

  tab.click("Custodians")
  tab.type("Who keeps the consent page?", "The trust")
  tab.click("Print")
  expect tab.texts(css(".problems li")) == ["“The trust” needs contact details."]
}

test "wording that has no words stops forms and leads to its field, and a sample has the English" {
  tab = open_tab("/")
  tab.click("Wording")
  tab.type("Yes", "👍")
  tab.type("Cut here", "…")
  tab.reload()
  tab.click("Print")
  problems: List<Text> = [
    "The wording for “Yes” needs words.",
    "The wording for “Cut here” needs words.",
  ]
  expect tab.texts(css(".problems li")) == problems and tab.is_disabled("Print forms")
  phrases = ":is(.tick-box + text, .cut-name)"
  sample = words_on_sample(tab, phrases)
  expect sample[0] == "Yes" and sample.has("✂ Cut here")

  tab.click(problems[0])
  expect tab.is_focused("Yes")
  tab.type("Yes", "Āe 👍")
  tab.click("Print")
  tab.click(problems[1])
  expect tab.is_focused("Cut here")
  tab.type("Cut here", "   ")
  printed = words_on_real_form(tab, phrases)
  expect printed[0] == "Āe 👍" and printed.has("✂ Cut here")
}

test "a Yes or a No that's the English opposite stops forms, and leads to its field" {
  tab = open_tab("/")
  for (yes, no, field, said) in [(" NO ", "Kāo", "Yes", "NO"), ("Āe", "yes", "No", "yes")] {
    tab.click("Wording")
    tab.type("Yes", yes)
    tab.type("No", no)
    tab.click("Print")
    expect tab.is_disabled("Print forms")
    tab.click("The box for {field} says “{said}”, which is the opposite.")
    expect tab.is_focused(field)
  }

  tab.type("Yes", "Yes, no worries")
  tab.type("No", "Kāo")
  expect words_on_real_form(tab, ".tick-box + text")[..2] == ["Yes, no worries", "Kāo"]
}
