// The whole register as a file, for the consent page's keeper. It has nothing of the survey.
import crc
import json { Json }
import ./files { read_file }
import ./register { Register }

const format_name = "forms-that-come-apart-backup"

// Without the checksum, one changed digit could move a Yes to another purpose.
data BackupFile { format: Text, checksum: u32, register: Register }

BackupFile is Json { is_saved = true }

pub type Refusal = survey_file | other_kind | damaged | clash(code: Text)

// `disputed` has the codes whose choices differed, to be checked against the paper.
pub data Opened { register: Register, disputed: List<Text> }

pub fn backup_text(register: Register) -> Text {
  json.encode(BackupFile { format: format_name, checksum: checksum_of(register), register })
}

// A backup from before runs could be removed has no such field, and its checksum has to match
// still.
fn checksum_of(register: Register) -> u32 {
  crc.crc32(0, json.encode(register).replace(`,"removed":[]`, ""))
}

// Returns what's known already, with the backup added to it.
pub fn open_backup(text: Str, known: Register) -> Opened {
  claim if succeeds { result.register.keeps(known) }

  // A form that had choices here, or may have had before a removal, gains no Yes unless it's named.
  claim if succeeds {
    every code, yes in result.register.choices {
      if known.choices.get(code) is some(was) {
        every purpose in yes { was.has(purpose) }
      } else {
        yes.is_empty() or not known.removed.has(code) or result.disputed.has(code)
      }
    }
  }

  file = json.try_decode<BackupFile>(text) else fail why_unreadable(text)
  if file.format != format_name { fail Refusal.other_kind }

  // A clash is looked for first, since it can name a code.
  var register = copy known
  disputed = register.merge(file.register) catch clash { fail Refusal.clash(clash.code) }
  if file.checksum != checksum_of(file.register) { fail Refusal.damaged }
  Opened { register, disputed }
}

fn why_unreadable(text: Str) -> Refusal {
  if read_file(text) is not none { return :survey_file }
  if text.contains(format_name) { :damaged } else { :other_kind }
}
