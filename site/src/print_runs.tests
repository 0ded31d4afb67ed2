import test_tabs { BrowserTab, css, open_tab }
import ./keeper { counts, run_rows }
import ./organizer { order, print }

with test_tabs

test "runs are listed newest first, and each one's codes can be downloaded" {
  tab = open_tab("/")
  codes = print(tab, 3)
  _ = print(tab, 1)
  tab.click("Print a sample")
  expect run_rows(tab) == [
    "Our awa, our whānau Mar 1, 2027 1 0 of 1 Download Remove",
    "Our awa, our whānau Mar 1, 2027 3 0 of 3 Download Remove",
  ]
  tab.click("Download the codes of run 1")
  expect tab.downloads()[0].text() == codes.sorted().join("\n") + "\n"
}

test "a run that was refused isn't listed, then or after a later print" {
  tab = open_tab("/")
  _ = print(tab, 2)
  tab.set_storage_full(true)
  order(tab, 10)
  expect tab.count(css(".printed-page")) == 0
  expect counts(tab, column: :forms) == ["2"]

  tab.set_storage_full(false)
  expect print(tab, 3).size == 3
  expect counts(tab, column: :forms) == ["3", "2"]
  tab.reload()
  expect counts(tab, column: :forms) == ["3", "2"]
}

type Happening = order | refused_order | order_in_other_tab | damage | reload

fn order_without_room(tab: BrowserTab, count: Int) {
  tab.set_storage_full(true)
  order(tab, count)
  tab.set_storage_full(false)
}

test "whatever happens around a refusal, each tab lists exactly the runs that went to the printer" {
  set_time_limit(3m)
  between = each(Happening.all)
  happenings: List<Happening> = [:order, :refused_order, between, :refused_order, :order]
  (tab, other) = (open_tab("/"), open_tab("/"))
  var printed = List<Text>(), is_damaged = false
  for at, happening in happenings {
    match happening {
      :order | :order_in_other_tab => {
        order(if happening is :order { tab } else { other }, at + 1)
        printed.insert(0, "{at + 1}")
        is_damaged = false
      }
      :refused_order => order_without_room(tab, at + 1)
      :damage => {
        for key in ["records", "register"] { tab.store(:unsent, key, "oops") }
        tab.reload()
        other.reload()
        (printed, is_damaged) = ([], true)
      }
      :reload => tab.reload()
    }

    expect counts(tab, column: :forms) == printed and counts(other, column: :forms) == printed
    expect tab.is_visible("The codes that this browser saved earlier can't be read.") == is_damaged
  }
}

test "a print that replaces an unreadable register keeps its text, and the runs that were known" {
  tab = open_tab("/")
  order(tab, 1)
  tab.store(:unsent, "register", "oops")
  order(tab, 2)
  tab.reload()
  expect counts(tab, column: :forms) == ["2", "1"]
    and tab.stored(:unsent, "register.unread") == "oops"
}
