// Finds which runs are alike as printed, and numbers the versions of each title that has several.
import ./edition { Edition, are_alike, is_reading_of }
import ./register { Register, Run }

// Runs that are alike share lists. `editions` has the edition of the first of each kind, in order,
// and a *place* is an index among those. `places` has each run's, or none for an earlier run.
pub type Versions {
  pub readonly editions: List<Edition>,
  pub readonly places: List<Int?>,
  readings: List<Edition>,
}
  claim @readings.size == @editions.size
  claim every place, edition in @editions { is_reading_of(@readings[place], edition) }

  // No two of them are alike.
  claim every later, edition in @editions {
    every earlier in @editions[..later] { not are_alike(earlier, edition) }
  }

pub fn Versions.new(register: Register) -> Versions {
  claim result.are_of(register.runs)

  var versions = Versions { editions: [], places: [], readings: [] }
  for at, run in register.runs {
    invariant versions.are_of(register.runs[..at])

    place = if run.edition is some(edition) { some(versions.add(edition)) } else { none }
    versions.places.push(place)
  }

  versions
}

// Each run that has an edition is like the one at its place.
pub spec fn Versions.are_of(self, runs: [Run]) -> Bool {
  @places.size == runs.size and every at, run in runs {
    if run.edition is some(own) {
      @places[at] is some(place)
        and 0 <= place < @editions.size
        and are_alike(own, @editions[place])
    } else {
      @places[at] is none
    }
  }
}

// Returns the place of the edition that's like this one, which is added if there's none yet.
fn Versions.add(edit self, edition: Edition) -> Int {
  match @search(edition) {
    :found(place) => place
    :missing(reading) => {
      @editions.push(edition)
      @readings.push(reading)
      @editions.size - 1
    }
  }
}

type Search = found(place: Int) | missing(reading: Edition)

// Editions are only compared here.
fn Versions.search(self, edition: Edition) -> Search {
  claim match result {
    :found(place) => 0 <= place < @editions.size and are_alike(edition, @editions[place])
    :missing(reading) => is_reading_of(reading, edition)
      and every it in @editions { not are_alike(it, edition) }
  }

  // Reading an edition is slow, and most runs have the very same words as the first of their kind.
  if @editions.find(edition) is some(place) { return :found(place) }
  reading = edition.as_read()
  if @readings.find(reading) is some(place) { :found(place) } else { :missing(reading) }
}

fn Versions.place_of(self, edition: Edition) -> Int? {
  if @search(edition) is :found(place) { place } else { none }
}

// For each run, whether it's like this edition.
pub fn Versions.runs_like(self, edition: Edition) -> List<Bool> {
  claim every runs: List<Run> {
    if @are_of(runs) {
      result.size == runs.size and every at, run in runs {
        result[at] == (run.edition is some(own) and are_alike(own, edition))
      }
    }
  }

  place = @place_of(edition)
  @places.map(it => it is not none and it == place)
}

// What a run or a list is called. A title that has no other version has no number.
pub data Name { title: Text, version: Int? }

pub fn Versions.name_of_run(self, run: Run) -> Name {
  Name { title: run.title, version: if run.edition is some(own) { @number_of(own) } else { none } }
}

pub fn Versions.name_of_lists(self, edition: Edition) -> Name {
  Name { title: edition.title, version: @number_of(edition) }
}

fn Versions.number_of(self, edition: Edition) -> Int? {
  place = try @place_of(edition)
  title = @readings[place].title
  if @readings.count(it => it.title == title) == 1 { return none }
  @readings[..=place].count(it => it.title == title)
}

// As in a heading: Our awa, version 2
pub fn Name.plain(self) -> Text { "{@title}{@suffix()}" }

// As in a sentence: “Our awa”, version 2
pub fn Name.quoted(self) -> Text { "“{@title}”{@suffix()}" }

pub fn Name.suffix(self) -> Text {
  if @version is some(it) { ", version {it}" } else { "" }
}
