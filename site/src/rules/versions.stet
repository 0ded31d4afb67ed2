// Numbers the editions of each title that has several, in the order that they were first printed.
import ./edition { Edition }
import ./plan { distinct }
import ./register { Register }

// In the order that each was first printed.
pub fn editions_in(register: Register) -> List<Edition> {
  distinct(register.runs.filter_map(run => run.edition))
}

pub type Versions { editions: List<Edition> }

pub fn Versions.new(register: Register) -> Versions { Versions { editions: editions_in(register) } }

// Returns none if its title has no other version, and for an earlier run, which has no edition.
pub fn Versions.number_of(self, printed_as: read Edition?) -> Int? {
  edition = try printed_as
  at = try @editions.find(edition)
  if @editions.count(it => it.title == edition.title) == 1 { return none }
  @editions[..=at].count(it => it.title == edition.title)
}

// What follows a title, wherever a run or a list is named.
pub fn version_suffix(number: Int?) -> Text {
  if number is some(it) { ", version {it}" } else { "" }
}
