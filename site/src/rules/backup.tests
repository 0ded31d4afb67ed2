import ./files { file_text }
import ./plan { distinct }
import ./survey { Survey }

// A change to the register's types mustn't stop a file like this from opening.
const first_backup = `{"format":"forms-that-come-apart-backup","checksum":370889310,"register":{"runs":[{"title":"Old","day":"2026-12-01","holders":[]},{"title":"Awa","day":"2027-01-09","holders":["Part A: Team (A year)"],"edition":{"title":"Awa","purposes":["To plan","To teach"],"parts":[{"custodian":"Team","keeping":"A year","questions":[1,2]}]}}],"issued":{"old":0,"a":1,"b":1},"choices":{"a":[2]},"withdrawals":[{"code":"b","part":0}]}}`

fn opened() -> Register { open_backup(first_backup, Register()).register }

test "a backup has the runs, codes, choices and withdrawals, earlier runs included" {
  register = opened()
  expect register.codes_by_run() == [["old"], ["a", "b"]]
  expect register.edition_of("old") is none and register.edition_of("a")?.title == "Awa"
  expect register.choices.get("a") == [2] and register.is_withdrawn("b", 0)
  expect backup_text(register)
    == first_backup.replace(`0}]}}`, `0}],"removed":[],"once_removed":[]}}`)
}

test "opening a backup again, or after it has been indented, changes nothing" {
  text = each(first_backup, json.pretty(first_backup))
  expect open_backup(text, opened())
    == Opened { register: opened(), brought_back: [], disputed: [], doubtful: [] }
}

test "a backup has a removed run's codes and withdrawals alone, and its checksum covers them" {
  var register = opened()
  register.remove_run_of("a")
  text = backup_text(register)
  expect text.ends_with(
    `"runs":[{"title":"Old","day":"2026-12-01","holders":[]}],"issued":{"old":0},"choices":{},"withdrawals":[{"code":"b","part":0}],"removed":["a","b"],"once_removed":[]}}`
  )
  expect open_backup(text, Register()).register == register
  for damaged in [`"removed":["a"]`, `"removed":[]`, `"other":["a","b"]`, `"removed":["old"]`] {
    expect open_backup(
      text.replace(`"removed":["a","b"]`, damaged),
      Register(),
    ) fails Refusal.damaged
  }
}

test "a backup remembers that a run was once removed, and its checksum covers that" {
  var register = opened()
  register.remove_run_of("a")
  back = open_backup(first_backup, register)
  expect back.brought_back == ["a"] and back.doubtful == ["a"] and back.disputed.is_empty()
  text = backup_text(back.register)
  expect open_backup(text, Register())
    == Opened { register: back.register, brought_back: [], disputed: [], doubtful: [] }
  damaged = text.replace(`"once_removed":["a","b"]`, `"once_removed":[]`)
  expect open_backup(damaged, Register()) fails Refusal.damaged
}

test "a run that's removed a second time has its codes in both of a backup's fields" {
  var register = opened()
  register.remove_run_of("a")
  register = open_backup(first_backup, register).register
  register.remove_run_of("a")
  text = backup_text(register)
  expect text
    == `{"format":"forms-that-come-apart-backup","checksum":400862372,"register":{"runs":[{"title":"Old","day":"2026-12-01","holders":[]}],"issued":{"old":0},"choices":{},"withdrawals":[{"code":"b","part":0}],"removed":["a","b"],"once_removed":["a","b"]}}`
  expect open_backup(text, Register()).register == register
}

test "a file that can't be opened is refused with the reason" {
  expect open_backup(file_text(Survey {}), opened()) fails Refusal.survey_file
  expect open_backup(`{"title": "Other"}`, opened()) fails Refusal.other_kind
  expect open_backup(first_backup.replace("-backup", "-list"), opened()) fails Refusal.other_kind
  expect open_backup(first_backup[..first_backup.size / 2], opened()) fails Refusal.damaged
  expect open_backup(first_backup.replace(`"a":[2]`, `"a":[1]`), opened()) fails Refusal.damaged
  expect open_backup(first_backup.replace("Awa", "Roto"), opened()) fails Refusal.clash("a")
  expect read_file(first_backup) is none
}

test "a backup that's cut short anywhere, or has lost or changed any byte, is refused" {
  for at in 0..first_backup.size {
    (head, tail) = (first_backup[..at], first_backup[at + 1..])
    other = if first_backup[at] == '1' { "0" } else { "1" }
    for text in ["{head}", "{head}{tail}", "{head}{other}{tail}"] {
      expect open_backup(text, Register()) fails _
    }
  }
}

// Tries every way to go on for some more steps, each of which records the form "b", removes its
// run, or opens a backup from any earlier moment. `last` is the form's last choices, even if
// erased.
fn explore(register: Register, last: List<Int>?, earlier: List<Text>, steps: Int) {
  if steps == 0 { return }
  backups = distinct(earlier + [backup_text(register)])
  var futures = List.filled(4, register)
  for at, yes in [List<Int>(), [1], [1, 2]] { _ = futures[at].choose("b", yes) }
  futures[3].remove_run_of("b")
  for backup in backups {
    outcome = open_backup(backup, register)
    if last is some(was) and outcome.register.choices.get("b") is some(now) {
      expect now.all(it => was.has(it)) or outcome.doubtful.has("b")
    }

    futures.push(outcome.register)
  }

  for next in distinct(futures) {
    explore(next, if next.choices.get("b") is some(yes) { yes } else { last }, backups, steps - 1)
  }
}

test "whatever was done before, no backup turns a form's last No into a Yes without naming it" {
  explore(opened(), none, [], 6)
}
