// A tab that's left open can still run an older build of this page, and shares its storage. This
// build keeps the whole register under "records", and these are the three that came before it.
//
// The first build printed runs, and took no choices.
// - It reads and writes only "register", which has the runs without their editions, and their
//   codes. It drops whatever else it finds there. It has no backups.
// - So that key gets a copy, or it might repeat a code, and the runs that it adds are read back.
//
// The second build took choices and withdrawals, and couldn't remove a run.
// - It reads and writes "records" too, but drops `removed` and `once_removed` from it as it saves.
//   Its backups have neither field.
// - So the key "removed", which it never touches, gets a copy of `removed`.
//
// The third build removed runs, and didn't remember those that were listed again.
// - It reads and writes "removed" too, but drops `once_removed` from "records" as it saves. Its
//   backups lack that field.
// - So the key "once-removed", which it never touches, gets a copy of `once_removed`.
//
// Their backups open here, since a checksum leaves out those two fields while they're empty
// (rules/backup.stet). For the same reason, a backup from here opens there if the fields that they
// lack are empty.
import json { Json }
import storage
import ./rules/register { Register, without_runs_of }
import ./stored

const first_build_key = "register"
const removed_key = "removed"
const once_removed_key = "once-removed"

data Removed is Json { codes: Set<Text> = Set() }

live first_build = storage.slot(first_build_key, Register(), area: :unsent)
live removed = storage.slot(removed_key, Removed {}, area: :unsent)
live once_removed = storage.slot(once_removed_key, Removed {}, area: :unsent)

// The first build's codes are lost if its copy can't be read, or gives one to a different run.
pub data Mended { register: Register, are_codes_lost: Bool }

// Puts back what an older build may have dropped from the register, and adds what it has printed.
pub fn mend(take register: Register) -> Mended {
  register.add_removals(@removed.value.codes, @once_removed.value.codes)
  is_added = add_first_build_runs(edit register, @first_build.value)
  Mended { register, are_codes_lost: @first_build.is_unreadable or not is_added }
}

// That build's copy may be out of date, so unlike a backup, it brings no removed run back.
fn add_first_build_runs(edit ours: Register, theirs: Register) -> Bool {
  claim ours.keeps(old ours) and every code in old ours.removed { ours.removed.has(code) }

  listed = without_runs_of(theirs, ours.removed)
  _ = ours.merge(listed) catch _ { return false }
  true
}

pub fn read_again() {
  @first_build.read_again()
  @removed.read_again()
  @once_removed.read_again()
}

// The register itself is saved by now, so a copy is only written if there's room.
pub fn write_copies(next: Register, are_codes_lost: Bool) {
  if are_codes_lost { _ = stored.set_aside(first_build_key) }
  _ = stored.write(first_build_key, next.runs_and_codes())
  if next.removed != @removed.value.codes {
    _ = stored.write(removed_key, Removed { codes: next.removed })
  }

  if next.once_removed != @once_removed.value.codes {
    _ = stored.write(once_removed_key, Removed { codes: next.once_removed })
  }
}
