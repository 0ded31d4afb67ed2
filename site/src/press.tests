import test_tabs { BrowserTab, css, open_tab, role }
import ./keeper { added, backup_of, open_in, remove }
import ./navigation { Step }
import ./organizer { order, print }
import ./rules/codes { read_code }
import ./rules/plan { distinct }

with test_tabs

fn open_print_tab() -> BrowserTab {
  tab = open_tab("/")
  tab.click("Print")
  tab
}

// Prints some forms, and returns the code on each side of each piece of each one.
fn codes_on_each_form(tab: BrowserTab, count: Int) -> List<List<Text>> {
  order(tab, count)
  tab.set_printing(true)
  expect tab.count(css(".printout article")) == count
  codes = List.filled_by(count, at => tab.texts(css("article:nth-of-type({at + 1}) .code")))
  tab.set_printing(false)
  codes
}

test "all the parts of a form have one code, and no other form has it" {
  (first, second) = (open_tab("/"), open_tab("/"))
  var forms = codes_on_each_form(first, 3) + codes_on_each_form(second, 2)
  first.reload()
  forms.append(codes_on_each_form(first, 2))

  // The example has five pieces, with two sides each.
  for codes in forms { expect codes == List.filled(10, read_code(codes[0])) }
  expect distinct(forms.map(codes => codes[0])).size == 7
}

// Gives every page the same seed, so that they all draw the same numbers.
type SameSeed {}

SameSeed is Random {
  fn below(self, _n: Int) -> Int { 0 }
  fn bytes(self, n: Int) -> List<u8> { List.filled(n, u8(7)) }
}

// Prints two forms in a new browser that has this register. Returns their codes, and the register.
fn print_after(stored: Str, browser: Str) -> (List<Text>, Text) {
  tab = open_tab("/", browser: browser)
  tab.store(:unsent, "register", stored)
  codes = codes_on_each_form(tab, 2).map(form => form[0])
  (codes, tab.stored(:unsent, "register") else "")
}

test "a page that draws codes that the register already has draws again" {
  with Random = SameSeed {} {
    (codes, stored) = print_after(`{}`, "first")

    // If the register has only other codes, the same two come out, so the draws do repeat.
    expect print_after(stored.replace(codes[0], "a").replace(codes[1], "b"), "second").0 == codes

    (again, _) = print_after(stored.replace(codes[0], "a"), "third")
    expect distinct(codes + again).size == 4
  }
}

test "a removed run's codes aren't printed again, even in a browser that only has its backup" {
  set_time_limit(2m)
  with Random = SameSeed {} {
    first = open_tab("/", browser: "first")
    codes = print(first, 2)
    remove(first, 1)
    expect print(open_tab("/", browser: "second"), 2) == codes

    third = open_tab("/", browser: "third")
    expect open_in(third, backup_of(first)) == added
    expect distinct(codes + print(third, 2)).size == 4
  }
}

// A fair place shows about 30 of the 31 symbols in 100 codes, and under 24 about once in a million.
test "printed codes vary in every place" {
  codes = print(open_tab("/"), 100).map(code => code.replace("-", ""))
  expect distinct(codes).size == 100
  for place in 0..10 { expect distinct(codes.map(code => code[place])).size >= 24 }
}

test "the browser's own Print command can't print the same codes again" {
  tab = open_tab("/")
  expect print(tab, 1).size == 1
  tab.set_printing(true)
  expect tab.count(css(".printout .code")) == 0
  expect tab.screen().contains("use the builder's Print tab") and not tab.is_visible("Print forms")
}

test "on paper, each part's back is behind its front, whichever edge the printer flips on" {
  expect_backs_behind_fronts(is_short_edge: false)
  expect_backs_behind_fronts(is_short_edge: true)
}

fn expect_backs_behind_fronts(is_short_edge: Bool = false) {
  tab = open_print_tab()
  if is_short_edge { tab.type("Sides", "Both sides, flipped on the short edge") }
  tab.click("Print a sample")
  tab.set_printing(true)
  pages = tab.bounding_boxes(css(".printout .page"))
  fronts = tab.bounding_boxes(css(".printed-page:nth-child(3) .face > .band"))
  backs = tab.bounding_boxes(css(".printed-page:nth-child(4) .face > .band"))
  expect pages.size == 6 and fronts.size == 3 and backs.size == 3
  expect tab.texts(css(".printout .letter")) == ["A", "B", "C", "A", "B", "C"]
  for at, front in fronts {
    from_top = backs[at].y - pages[3].y
    from_bottom = pages[3].height - from_top - backs[at].height
    expect (front.y - pages[2].y - if is_short_edge { from_bottom } else { from_top }).abs() < 1.0
    expect (front.height - backs[at].height).abs() < 1.0
  }

  tab.set_printing(false)
}

test "with fronts only, a blank page follows each front" {
  tab = open_print_tab()
  tab.type("Sides", "Fronts only")
  tab.click("Print a sample")
  expect tab.count(css(".printed-page")) == 8
  expect tab.count(css(".printed-page:nth-child(odd) .face")) == 5
  expect tab.count(css(".printed-page:nth-child(even) .face")) == 0
}

test "nothing is printed if the codes can't be saved" {
  tab = open_tab("/")
  tab.set_storage_full(true)
  order(tab, 10)
  expect tab.is_visible("Nothing was printed, since this browser couldn't save the new codes.")
  expect tab.count(css(".printed-page")) == 0
  tab.set_storage_full(false)
  expect print(tab, 1).size == 1
}

const codes_lost = "The codes that this browser saved earlier can't be read."

test "whoever is about to print is told if the earlier codes can't be read" {
  tab = open_print_tab()
  tab.store(:unsent, "register", "oops")
  expect tab.is_visible(codes_lost)
}

test "every step says when the register can't be read, however it was damaged" {
  tab = open_tab("/")
  order(tab, 1)
  sound = tab.stored(:unsent, "register") else panic("no register was saved")
  for stored in [sound.first_bytes(40), sound.replace(":0", ":1"), "[]", sound] {
    tab.store(:unsent, "register", stored)
    for step in Step.all {
      tab.click(role(:tab, step.label))
      expect tab.is_visible(codes_lost) == (stored != sound)
    }
  }
}
