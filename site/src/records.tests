import json
import test_tabs { BrowserTab, open_tab }
import ./keeper { added, backup_of, counts, old_code, open_in, print_in_first_build, remove }
import ./organizer { print }

with test_tabs

fn saved_in(tab: BrowserTab) -> Register {
  json.decode<Register>(tab.stored(:unsent, "records") else panic("nothing was saved"))
}

fn titles_of_editions(tab: BrowserTab) -> List<Text> {
  saved_in(tab).runs.map(run => run.edition?.title else "none")
}

test "a tab that runs the first build knows the new codes, and its print erases nothing" {
  tab = open_tab("/")
  printed = print(tab, 2)
  expect print_in_first_build(tab, is_heard: false) == printed
  later = print(tab, 1)
  expect saved_in(tab).codes_by_run() == [printed, [old_code], later]
  expect titles_of_editions(tab) == ["Our awa, our whānau", "none", "Our awa, our whānau"]
}

test "damage to what the first build keeps loses nothing new" {
  tab = open_tab("/")
  printed = print(tab, 2)
  sound = tab.stored(:unsent, "register") else panic("no register was saved")
  damaged = each("oops", sound.replace("Our awa", "Their awa"))
  tab.store(:unsent, "register", damaged)
  tab.reload()
  expect tab.is_visible("The codes that this browser saved earlier can't be read.")
  later = print(tab, 1)
  expect saved_in(tab).codes_by_run() == [printed, later]
  expect titles_of_editions(tab) == ["Our awa, our whānau", "Our awa, our whānau"]
  expect tab.stored(:unsent, "register.unread") == damaged
}

const records_lost = "The choices and withdrawals that this browser saved can't be read. Open your latest backup under Codes, and enter again whatever came after it."

test "records that can't be read are reported and set aside, and their codes are still known" {
  tab = open_tab("/")
  printed = print(tab, 2)
  tab.store(:unsent, "records", "oops")
  tab.reload()
  expect tab.is_visible(records_lost)
  later = print(tab, 1)
  expect saved_in(tab).codes_by_run() == [printed, later] and not tab.is_visible(records_lost)
  expect tab.stored(:unsent, "records.unread") == "oops"
}

test "a removed run stays gone, though the first build's copy still has it" {
  set_time_limit(2m)
  tab = open_tab("/")
  _ = print(tab, 2)
  stale = tab.stored(:unsent, "register") else panic("no register was saved")
  remove(tab, 1)
  tab.store(:unsent, "register", stale)
  _ = print_in_first_build(tab)
  expect counts(tab) == ["Earlier run"]
  later = print(tab, 1)
  tab.reload()
  expect saved_in(tab).codes_by_run() == [[old_code], later] and counts(tab).size == 2
}

test "removed codes outlast a save by a tab from before runs could be removed, and damage" {
  set_time_limit(2m)
  tab = open_tab("/")
  printed = print(tab, 2)
  remove(tab, 1)
  (key, text) = each(("records", `{}`), ("records", "oops"), ("removed", "oops"))
  tab.store(:unsent, key, text, is_heard: false)
  later = print(tab, 1)
  expect saved_in(tab).removed == Set.of(printed) and saved_in(tab).codes_by_run() == [later]
}

test "that a run was once removed outlasts a save by a tab from before that was kept" {
  set_time_limit(2m)
  tab = open_tab("/")
  printed = print(tab, 2)
  (backup, unmarked) = (backup_of(tab), json.encode(saved_in(tab)))
  remove(tab, 1)
  expect open_in(tab, backup) == added
  tab.store(:unsent, "records", unmarked, is_heard: false)
  later = print(tab, 1)
  expect saved_in(tab).once_removed == Set.of(printed)
  expect saved_in(tab).codes_by_run() == [printed, later]
}
