// Numbers the editions of each title that has several, in the order that they were first printed.
import ./edition { Edition, are_alike }
import ./plan { distinct }
import ./register { Register }

// In the order that each was first printed.
pub fn editions_in(register: Register) -> List<Edition> {
  // Each run is like one of them, and no two of them are alike.
  claim every run in register.runs {
    if run.edition is some(own) { any edition in result { are_alike(own, edition) } }
  }

  claim every later, edition in result {
    every earlier in result[..later] { not are_alike(earlier, edition) }
  }

  distinct(register.runs.filter_map(run => run.edition))
}

pub type Versions { editions: List<Edition> }

pub fn Versions.new(register: Register) -> Versions { Versions { editions: editions_in(register) } }

// Returns none if its title has no other version, and for an earlier run, which has no edition.
pub fn Versions.number_of(self, printed_as: read Edition?) -> Int? {
  edition = try printed_as
  at = try @editions.find(edition)
  if @editions.count(it => it.title == edition.title) == 1 { return none }
  @editions[..=at].count(it => it.title == edition.title)
}

// What follows a title, wherever a run or a list is named.
pub fn version_suffix(number: Int?) -> Text {
  if number is some(it) { ", version {it}" } else { "" }
}
