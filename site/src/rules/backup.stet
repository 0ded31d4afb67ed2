// The whole register as a file, for the consent page's keeper. It has nothing of the survey.
import crc
import json { Json }
import ./files { read_file }
import ./register { Register, Run, Withdrawal }

const format_name = "forms-that-come-apart-backup"

// Without the checksum, one changed digit could move a Yes to another purpose.
data BackupFile { format: Text, checksum: u32, register: Register }

BackupFile is Json { is_saved = true }

pub type Refusal = survey_file | other_kind | damaged | clash(code: Text)

// `brought_back` has one code of each removed run that's listed again. The other two have codes to
// check against the paper: `disputed` those whose choices differed, and `doubtful` those that were
// given a Yes, where a removal may have erased a later No.
pub data Opened {
  register: Register,
  brought_back: List<Text>,
  disputed: List<Text>,
  doubtful: List<Text>,
}

pub fn backup_text(register: Register) -> Text {
  json.encode(BackupFile { format: format_name, checksum: checksum_of(register), register })
}

// A register as its checksum sees it. A field that has a default is left out while it's empty, so
// that a backup from a build that lacked the field still matches (older_builds.stet).
data Summed {
  runs: List<Run>,
  issued: Map<Text, Int>,
  choices: Map<Text, List<Int>>,
  withdrawals: Set<Withdrawal>,
  removed: Set<Text> = Set(),
  once_removed: Set<Text> = Set(),
}

Summed is Json { omits_defaults = true }

fn checksum_of(register: Register) -> u32 {
  // Naming every field means that a new one can't be left out by mistake.
  Register { runs, issued, choices, withdrawals, removed, once_removed } = register
  crc.crc32(0, json.encode(Summed { runs, issued, choices, withdrawals, removed, once_removed }))
}

// Returns what's known already, with the backup added to it.
pub fn open_backup(text: Str, known: Register) -> Opened {
  claim if succeeds { result.register.keeps(known) }

  // A form that had choices here, or may have had before a removal, gains no Yes unless it's named.
  claim if succeeds {
    every code, yes in result.register.choices {
      if known.choices.get(code) is some(was) {
        every purpose in yes { was.has(purpose) }
      } else {
        yes.is_empty() or not known.was_removed(code) or result.doubtful.has(code)
      }
    }
  }

  file = json.try_decode<BackupFile>(text) else fail why_unreadable(text)
  if file.format != format_name { fail Refusal.other_kind }

  // A clash is looked for first, since it can name a code.
  var register = copy known
  disputed = register.merge(file.register) catch clash { fail Refusal.clash(clash.code) }
  if file.checksum != checksum_of(file.register) { fail Refusal.damaged }
  Opened {
    register,
    brought_back: register.codes_by_run()
      .filter_map(own => own.first_where(it => known.standing_of(it) is :removed)),
    disputed,
    doubtful: doubtful_in(file.register, known),
  }
}

// A run can come back from one backup and a form's old choices from another, so a form is in doubt
// for as long as it has none here.
fn doubtful_in(backup: Register, known: Register) -> List<Text> {
  claim every code: Text {
    result.has(code)
      == (backup.choices.get(code) is some(yes)
        and not yes.is_empty()
        and known.was_removed(code)
        and not known.choices.has(code))
  }

  var doubtful = List<Text>()
  for code, yes in backup.choices {
    is_in_doubt = known.was_removed(code) and not known.choices.has(code)
    if is_in_doubt and not yes.is_empty() { doubtful.push(code) }
  }

  doubtful
}

fn why_unreadable(text: Str) -> Refusal {
  if read_file(text) is not none { return :survey_file }
  if text.contains(format_name) { :damaged } else { :other_kind }
}
