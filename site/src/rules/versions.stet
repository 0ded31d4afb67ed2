// Finds which runs are alike as printed, and numbers the versions of each title that has several.
import ./edition { Edition, are_alike, is_reading_of }
import ./register { Register }

// Runs that are alike share lists. This has the edition of the first of each kind, in order.
pub fn editions_in(register: Register) -> List<Edition> {
  // Each run is like one of them, and no two of them are alike.
  claim every run in register.runs {
    if run.edition is some(own) {
      any edition in result { are_alike(own, edition) }
    }
  }

  claim every later, edition in result {
    every earlier in result[..later] { not are_alike(earlier, edition) }
  }

  var firsts = List<Edition>(), readings = List<Edition>()
  for run in register.runs {
    invariant readings.size == firsts.size
    invariant every place, first in firsts { is_reading_of(readings[place], first) }

    edition = run.edition else continue
    if firsts.has(edition) { continue }
    reading = edition.as_read()
    if not readings.has(reading) {
      firsts.push(edition)
      readings.push(reading)
    }
  }

  firsts
}

// For each run, whether it's like this edition.
pub fn runs_like(edition: Edition, register: Register) -> List<Bool> {
  claim result.size == register.runs.size
  claim every at, run in register.runs {
    result[at] == (run.edition is some(own) and are_alike(own, edition))
  }

  reading = edition.as_read()
  var alike = List<Bool>()
  for run in register.runs {
    alike.push(run.edition is some(own) and (own == edition or own.as_read() == reading))
  }

  alike
}

// Reading an edition is slow, so each one's reading is kept beside it.
pub type Versions { pub readonly editions: List<Edition>, readings: List<Edition> }

pub fn Versions.new(register: Register) -> Versions {
  editions = editions_in(register)
  Versions { readings: editions.map(edition => edition.as_read()), editions }
}

// The index of the edition that's like this one. An earlier run has none.
pub fn Versions.place_of(self, printed_as: read Edition?) -> Int? {
  edition = try printed_as
  if @editions.find(edition) is some(at) { at } else { @readings.find(edition.as_read()) }
}

// Returns none if its title has no other version.
pub fn Versions.number_of(self, printed_as: read Edition?) -> Int? {
  at = try @place_of(printed_as)
  title = @readings[at].title
  if @readings.count(it => it.title == title) == 1 { return none }
  @readings[..=at].count(it => it.title == title)
}

// What follows a title, wherever a run or a list is named.
pub fn version_suffix(number: Int?) -> Text {
  if number is some(it) { ", version {it}" } else { "" }
}
