// The register that the browser keeps. It's apart from the survey, so neither Undo nor another
// survey changes it.
import json { Json }
import locale
import storage
import time
import ./rules/edition { Edition }
import ./rules/register { Register, without_runs_of }
import ./rules/versions { Versions, version_suffix }

// The whole register is saved in one write, under a key that the earlier version never touches.
const whole_key = "records"

// A tab that still runs the earlier version adds its runs here, and drops whatever else it finds.
const codes_key = "register"

// A tab from before runs could be removed drops their codes from the whole register as it saves, so
// they're copied here.
const removed_key = "removed"

// The same goes for the codes that are listed again. They need a key of their own, since a tab from
// before they were kept writes over that one.
const once_removed_key = "once-removed"

data Removed is Json { codes: Set<Text> = Set() }

// These only read. A slot would show a change that it had failed to save, and save it with the
// next.
live whole = storage.slot(whole_key, Register(), area: :unsent)
live codes = storage.slot(codes_key, Register(), area: :unsent)
live removed = storage.slot(removed_key, Removed {}, area: :unsent)
live once_removed = storage.slot(once_removed_key, Removed {}, area: :unsent)
live joined = join(with_removed(@whole.value, @removed.value, @once_removed.value), @codes.value)

pub live register = @joined else with_removed(@whole.value, @removed.value, @once_removed.value)
pub live are_records_lost = @whole.is_unreadable
pub live are_codes_lost = @codes.is_unreadable or @joined is none
pub live versions = Versions(@register)

// As in ", version 2", to follow its title. It's empty if that has no other version.
pub fn version_of(printed_as: read Edition?) -> Text {
  version_suffix(@versions.number_of(printed_as))
}

fn with_removed(take ours: Register, gone: Removed, once_gone: Removed) -> Register {
  ours.add_removals(gone.codes, once_gone.codes)
  ours
}

// The earlier version's copy may be out of date, so unlike a backup, it brings no removed run back.
fn join(take ours: Register, theirs: Register) -> Register? {
  claim if result is some(both) {
    both.keeps(old ours) and every code in old ours.removed { both.removed.has(code) }
  }

  listed = without_runs_of(theirs, ours.removed)
  _ = ours.merge(listed) catch _ { return none }
  ours
}

pub fn today() -> time.Date { locale.local_date(Clock.now()) else time.date(Clock.now()) }

// A tab that was asleep may have missed what another one saved.
pub fn catch_up() {
  @whole.read_again()
  @codes.read_again()
  @removed.read_again()
  @once_removed.read_again()
}

// Every change starts from this.
pub fn newest() -> Register {
  catch_up()
  copy @register
}

// Returns whether they were saved.
pub fn choose(code: Str, yes: [Int]) -> Bool {
  var next = newest()
  next.choose(code, yes) and save(next)
}

// Returns whether it was saved.
pub fn withdraw(code: Str, parts: [Int]) -> Bool {
  var next = newest()
  next.withdraw(code, parts) and save(next)
}

pub type Removal = gone | miscounted | unsaved

// `recorded` is how many forms' choices it may erase. Another tab may have recorded more since they
// were counted, or have removed the run already.
pub fn remove_run_of(code: Str, recorded: Int) -> Removal {
  var next = newest()
  if not next.issued.has(code) { return :gone }
  if next.recorded_in_run_of(code) != recorded { return :miscounted }
  next.remove_run_of(code)
  if save(next) { :gone } else { :unsaved }
}

// Returns false if the browser can't save it, and then nothing has changed.
pub fn save(next: Register) -> Bool {
  // Records that can't be read may have withdrawals, so they're never written over without a copy.
  if @are_records_lost and not set_aside(whole_key) { return false }
  if not Storage.set(:unsent, whole_key, json.encode(next)) { return false }

  // If there's room, the earlier version is told of the codes too, so that it won't repeat one.
  if @are_codes_lost { _ = set_aside(codes_key) }
  _ = Storage.set(:unsent, codes_key, json.encode(next.runs_and_codes()))
  if next.removed != @removed.value.codes { save_copy(removed_key, next.removed) }
  if next.once_removed != @once_removed.value.codes {
    save_copy(once_removed_key, next.once_removed)
  }

  catch_up()
  true
}

fn save_copy(key: Str, gone: Set<Text>) {
  _ = Storage.set(:unsent, key, json.encode(Removed { codes: gone }))
}

// Keeps a text that couldn't be read, for someone to mend by hand.
fn set_aside(key: Str) -> Bool {
  Storage.set(:unsent, "{key}.unread", Storage.get(:unsent, key))
}
