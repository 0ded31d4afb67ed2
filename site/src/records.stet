// The register that the browser keeps. It's apart from the survey, so neither Undo nor another
// survey changes it.
import storage
import ./older_builds
import ./rules/edition { Edition }
import ./rules/lists { Listing }
import ./rules/register { Register }
import ./rules/versions { Versions }
import ./stored

// The whole register is saved under this key, in one write.
const records_key = "records"

live saved = storage.slot(records_key, Register(), area: :unsent)
live mended = older_builds.mend(@saved.value)

pub live register = @mended.register
pub live are_records_lost = @saved.is_unreadable
pub live are_codes_lost = @mended.are_codes_lost
pub live versions = Versions(@register)

pub fn list_for(edition: Edition, custodian: Str) -> Listing {
  Listing(@register, @versions, edition, custodian)
}

// A tab that was asleep may have missed what another one saved.
pub fn catch_up() {
  @saved.read_again()
  older_builds.read_again()
}

// Every change starts from this.
pub fn newest() -> Register {
  catch_up()
  copy @register
}

// Returns whether they were saved.
pub fn choose(code: Str, yes: [Int]) -> Bool {
  var next = newest()
  next.choose(code, yes) and save(next)
}

// Returns whether it was saved.
pub fn withdraw(code: Str, parts: [Int]) -> Bool {
  var next = newest()
  next.withdraw(code, parts) and save(next)
}

pub type Removal = gone | miscounted | unsaved

// `recorded` is how many forms' choices it may erase. Another tab may have recorded more since they
// were counted, or have removed the run already.
pub fn remove_run_of(code: Str, recorded: Int) -> Removal {
  var next = newest()
  if not next.issued.has(code) { return :gone }
  if next.recorded_in_run_of(code) != recorded { return :miscounted }
  next.remove_run_of(code)
  if save(next) { :gone } else { :unsaved }
}

// Returns false if the browser can't save it, and then nothing has changed.
pub fn save(next: Register) -> Bool {
  // Records that can't be read may have withdrawals, so they're never written over without a copy.
  if @are_records_lost and not stored.set_aside(records_key) { return false }
  if not stored.write(records_key, next) { return false }
  older_builds.write_copies(next, @are_codes_lost)
  catch_up()
  true
}
