import csv
import time
import ./list_words { Column, ListRow }
import ./register { Run }
import ./spreadsheet

// The team keeps parts A and C, and shares purpose 2 with the elders.
pub const river = Edition {
  title: "River",
  purposes: ["To plan", "To teach", "To report", "To invite"],
  parts: [
    PrintedPart { custodian: "Team", keeping: "Five years", questions: [1, 3, 1, 1] },
    PrintedPart { custodian: "Elders", keeping: "Always", questions: [2, 4] },
    PrintedPart { custodian: "Team", keeping: "One year", questions: [2] },
  ],
}

const renumbered = Edition { ..river, purposes: ["To teach", "To plan", "To report", "To invite"] }

// The forms "d" and "b" are of the river's first run, "a" of its second, and "c" of another
// edition.
pub fn printed() -> Register {
  var register = Register()
  runs: List<(Edition?, List<Text>)> = [
    (river, ["d", "b"]),
    (renumbered, ["c"]),
    (none, ["old"]),
    (river, ["a"]),
  ]
  for at, (printed_as, forms) in runs {
    day = time.date(Moment.from_ms(0) + 24h * at)
    expect register.record(Run { title: "River", day, holders: [], edition: printed_as }, forms)
  }

  register
}

fn editions_in(register: Register) -> List<Edition> { Versions(register).editions }

pub fn list_for(register: Register, edition: Edition, custodian: Str) -> Listing {
  Listing(register, Versions(register), edition, custodian)
}

fn cells_of(entry: Entry) -> List<Text> { Column.all.map(column => ListRow(entry).text_in(column)) }

fn rows(register: Register, custodian: Str) -> List<Text> {
  list_for(register, river, custodian).entries.map(entry => cells_of(entry).join(" | "))
}

test "alike runs share lists whatever their day, and each custodian of a part has one" {
  expect editions_in(printed()) == [river, renumbered]
  expect custodians_in(river) == ["Team", "Elders"]
  expect rows(printed(), "Team").is_empty()
}

test "rows are in order of code and then part, and say which questions to use" {
  var register = printed()
  expect register.choose("d", [1, 2]) and register.choose("a", [3]) and register.choose("c", [1])
  expect register.withdraw("b", [2]) and register.withdraw("d", [1])
  expect rows(register, "Team") == [
    "a | A | Use A2; don't use A1, A3–A4",
    "a | C | Don't use C1",
    "b | C | Withdrawn",
    "d | A | Use A1, A3–A4; don't use A2",
    "d | C | Use C1",
  ]
  expect rows(register, "Elders") == ["a | B | Don't use B1–B2", "d | B | Withdrawn"]
}

type FormIndex = Int where 0 <= it < 4
type PartIndex = Int where 0 <= it < 3
type Deed = choose(FormIndex, [Bool; 4]) | withdraw(FormIndex, PartIndex)

const codes: List<Text> = ["a", "b", "c", "d"]

fn after(deeds: [Deed]) -> Register {
  var register = printed()
  for deed in deeds {
    expect match deed {
      :choose(form, ticks) => register.choose(codes[form], [1, 2, 3, 4].filter(it => ticks[it - 1]))
      :withdraw(form, part) => register.withdraw(codes[form], [part])
    }
  }

  register
}

// Whether a reader of the row would take it to allow this question.
fn reads_as_allowed(instruction: Str, number: Int) -> Bool {
  ranges = instruction.cut(';').0.strip_prefix("Use ") else return false
  ranges.split_text(", ").list().any(range => {
    (first, last) = range.cut_text("–")
    (first[1..].to_int() else 0) <= number <= ((last else first)[1..].to_int() else 0)
  })
}

test "a row's words allow a question just if its latest tick is Yes, and it was never withdrawn" (
  deeds: List<Deed>,
) {
  register = after(deeds)
  for index, part in river.parts {
    cells = list_for(register, river, part.custodian).entries.map(entry => cells_of(entry))
    for form, code in codes {
      row = cells.first_where(it => it[0] == code and it[1] == letter_for(index))
      latest = deeds.last_where(deed => deed is :choose(it, _) and it == form)
      is_kept = code != "c"
        and not deeds.any(deed => deed is :withdraw(it, at) and it == form and at == index)
      for at, purpose in part.questions {
        is_yes = latest is some(:choose(_, ticks)) and ticks[purpose - 1]
        expect (row is some(it) and reads_as_allowed(it[2], at + 1)) == (is_kept and is_yes)
      }
    }
  }
}

test "others' withdrawals, and choices for others' purposes, make no difference to a list" (
  deeds: List<Deed>,
) {
  var own = List<Deed>()
  for deed in deeds {
    match deed {
      :choose(form, ticks) => own.push(:choose(form, [false, ticks[1], false, ticks[3]]))
      :withdraw(_, part) => if part == 1 { own.push(deed) }
    }
  }

  expect list_for(after(deeds), river, "Elders") == list_for(after(own), river, "Elders")
}

type Few = Int where 0 <= it < 3

test "each list is headed by its own title and version, and never forbids what another allows" (
  prints: List<(Few, Few)>,
) {
  var register = Register()
  for at, (survey, wording) in prints {
    edition = Edition {
      ..river,
      title: "River {survey}",
      purposes: ["Why {wording}", "b", "c", "d"],
    }

    run = Run { title: edition.title, day: time.date(Moment.from_ms(0)), holders: [], edition }
    expect register.record(run, ["{at}"])
  }

  firsts = distinct(prints)
  expect editions_in(register).size == firsts.size
  for at, edition in editions_in(register) {
    survey = firsts[at].0
    versions = firsts.filter(it => it.0 == survey)
    number = (versions.find(firsts[at]) else panic("it's among them")) + 1
    lines = csv.rows(spreadsheet.file_text(list_for(register, edition, "Elders"), ""), ',')
    expect lines[0][1]
      == if versions.size == 1 { "River {survey}" } else { "River {survey}, version {number}" }
    expect lines[6][0].ends_with("must not be used.") == (versions.size == 1)
  }
}

// Three ways to type a text that all read the same.
fn respelled(text: Str, way: Few) -> Text {
  match way {
    0 => "{text} ā"
    1 => "{text.upper_ascii()}\u{a0}Ā"
    else => "{text}\u{200b} a\u{304}"
  }
}

// The title, the purposes, the custodians and the periods are each typed in one of those ways.
fn typed(edition: Edition, ways: [Few; 4]) -> Edition {
  Edition {
    title: respelled(edition.title, ways[0]),
    purposes: edition.purposes.map(words => respelled(words, ways[1])),
    parts: edition.parts.map(part => PrintedPart {
      ..part,
      custodian: respelled(part.custodian, ways[2]),
      keeping: respelled(part.keeping, ways[3]),
    }),
  }
}

// Each differs from the river's edition in just one thing that a reader would see.
fn variants() -> List<Edition> {
  var all = List.filled(6, river)
  all[1].title = "Rīver"
  all[2].purposes[3] = "To call"
  all[3].parts[1].custodian = "Kaumātua"
  all[4].parts[2].keeping = "Two years"
  all[5].parts[0].questions[0] = 3
  all
}

type Variant = Int where 0 <= it < 6

test "however its words were typed, a form is on just the lists of the runs that read like its own" (
  prints: List<(Variant, [Few; 4])>,
) {
  var register = Register()
  editions = prints.map(((variant, ways)) => typed(variants()[variant], ways))
  for at, edition in editions {
    run = Run { title: edition.title, day: time.date(Moment.from_ms(0)), holders: [], edition }
    expect register.record(run, ["{at}"]) and register.choose("{at}", [1])
  }

  kinds = distinct(prints.map(it => it.0))
  expect editions_in(register).size == kinds.size
  for place, edition in editions_in(register) {
    forms = List.filled_by(prints.size, at => at).filter(at => prints[at].0 == kinds[place])
    expect edition == editions[forms[0]] and custodians_in(edition).size == 2
    for custodian in custodians_in(edition) {
      list = list_for(register, edition, custodian)
      expect distinct(list.entries.map(it => it.code)) == forms.map(at => "{at}").sorted()
      rivers = kinds.filter(kind => (kind == 1) == (kinds[place] == 1))
      expect list.name.version
        == if rivers.size == 1 { none } else { rivers.find(kinds[place]).map(at => at + 1) }
    }
  }
}
