// Tells one custodian which answers they may use, on the forms of the runs that are like one
// edition. list_words.stet puts that into words.
import ./edition { Edition, PrintedPart, are_alike }
import ./labels { letter_for }
import ./plan { distinct }
import ./register { Register, Withdrawal }
import ./survey { as_read }
import ./versions { Name, Versions }

// `allowed` says, for each of the part's questions, whether its answer may be used.
pub type Verdict = withdrawn | chosen(allowed: List<Bool>)

// A row of a list. `part` is an index among the edition's parts.
pub data Entry { code: Text, part: Int, verdict: Verdict }

// All that a list shows, on screen, on paper or in a spreadsheet.
pub type Listing {
  pub readonly name: Name,
  pub readonly custodian: Text,
  pub readonly parts: List<KeptPart>,
  pub readonly purposes: List<ServedPurpose>,
  pub readonly entries: List<Entry>,
}

pub data KeptPart { key letter: Text, keeping: Text }
pub data ServedPurpose { key number: Int, words: Text, questions: List<Picked> }

// Says which of one part's questions are meant.
pub data Picked { part: Int, marks: List<Bool> }

pub fn Listing.new(
  register: Register,
  versions: Versions,
  edition: Edition,
  custodian: Str,
) -> Listing {
  proved require versions.are_of(register.runs)

  // There's a row for each of the custodian's parts that's withdrawn, or whose form has choices
  // recorded, in order of code and then part. There's none for another's part, or an unlike run.
  claim every entry in result.entries {
    is_listed(entry.code, entry.part, register, edition, custodian)
  }

  claim every code, _ in register.issued {
    every part in 0..edition.parts.size {
      if is_listed(code, part, register, edition, custodian) {
        any entry in result.entries { entry.code == code and entry.part == part }
      }
    }
  }

  claim every at in 1..result.entries.size { result.entries[at - 1].is_before(result.entries[at]) }

  // A row allows a question exactly when its purpose has a recorded Yes, and its part isn't
  // withdrawn.
  claim every entry in result.entries { entry.is_true_to(register, edition) }

  // Sharing a list with other runs gives no form their custodians or their purposes.
  claim every entry in result.entries {
    register.edition_of(entry.code) is some(printed_as)
      and printed_as.parts.get(entry.part) is some(part)
      and as_read(part.custodian) == as_read(custodian)
      and entry.is_true_to(register, printed_as)
  }

  // Whatever else goes wrong, nothing is allowed on a part that somebody has withdrawn.
  claim every withdrawal in register.withdrawals {
    every entry in result.entries {
      if entry.code == withdrawal.code and entry.part == withdrawal.part {
        entry.verdict is :withdrawn
      }
    }
  }

  // Its opening has only the custodian's parts, and the purposes that those serve.
  claim every kept in result.parts {
    any at, part in edition.parts {
      part.custodian == custodian and kept.letter == letter_for(at) and kept.keeping == part.keeping
    }
  }

  claim every purpose in result.purposes {
    edition.purposes.get(purpose.number - 1) == purpose.words and any part in edition.parts {
      part.custodian == custodian and part.questions.has(purpose.number)
    }
  }

  own = parts_kept_by(custodian, edition)
  Listing {
    name: versions.name_of_lists(edition),
    custodian,
    parts: own.map(at => KeptPart { letter: letter_for(at), keeping: edition.parts[at].keeping }),
    purposes: purposes_served_by(own, edition),
    entries: entries_for(own, edition, register, versions),
  }
}

// Each part of a recorded form is on one of the lists that there are, under its custodian's name.
pub proof fn recorded_part_is_on_a_list(register: Register, code: Text, own: Edition, part: Int) {
  require register.edition_of(code) == own and register.choices.has(code)
  require 0 <= part < own.parts.size
  claim any edition in Versions(register).editions {
    edition.parts.get(part) is some(kept)
      and as_read(kept.custodian) == as_read(own.parts[part].custodian)
      and custodians_in(edition).has(kept.custodian)
      and is_listed(code, part, register, edition, kept.custodian)
  }
}

// No form is on the lists of two versions.
pub proof fn form_is_in_one_version(register: Register, code: Text, here: Int, there: Int) {
  spec editions = Versions(register).editions

  require 0 <= here < there < editions.size

  claim not (is_form_like(code, editions[here], register)
    and is_form_like(code, editions[there], register))
}

// Removing a run takes its forms off every list, and changes no other form's rows.
pub proof fn removal_takes_only_its_rows(
  earlier: Register,
  later: Register,
  code: Text,
  edition: Edition,
  custodian: Text,
) {
  require earlier.issued.has(code) and later.is_without_run_of(code, earlier)

  spec was = Listing(earlier, Versions(earlier), edition, custodian).entries
  spec now = Listing(later, Versions(later), edition, custodian).entries
  claim every entry in was {
    now.has(entry) == (earlier.issued.get(entry.code) != earlier.issued.get(code))
  }

  claim every entry in now { was.has(entry) }

  prove every it: Text {
    is_form_like(it, edition, later)
      == (is_form_like(it, edition, earlier) and earlier.issued.get(it) != earlier.issued.get(code))
  }

  prove every entry: Entry {
    now.has(entry)
      == (was.has(entry) and earlier.issued.get(entry.code) != earlier.issued.get(code))
  } by {
    rows_are_exactly_the_true_ones(earlier, edition, custodian, entry)
    rows_are_exactly_the_true_ones(later, edition, custodian, entry)
  }
}

proof fn rows_are_exactly_the_true_ones(
  register: Register,
  edition: Edition,
  custodian: Text,
  entry: Entry,
) {
  spec rows = Listing(register, Versions(register), edition, custodian).entries
  claim rows.has(entry)
    == (is_listed(entry.code, entry.part, register, edition, custodian)
      and entry.is_true_to(register, edition))
}

spec fn is_listed(
  code: Text,
  part: Int,
  register: Register,
  edition: Edition,
  custodian: Str,
) -> Bool {
  is_form_like(code, edition, register)
    and 0 <= part < edition.parts.size
    and edition.parts[part].custodian == custodian
    and (register.withdrawals.has(Withdrawal { code, part }) or register.choices.has(code))
}

spec fn is_form_like(code: Text, edition: Edition, register: Register) -> Bool {
  register.issued.get(code) is some(run)
    and register.runs[run].edition is some(own)
    and are_alike(own, edition)
}

spec fn Entry.is_before(self, next: Entry) -> Bool {
  @code < next.code or (@code == next.code and @part < next.part)
}

spec fn Entry.is_true_to(self, register: Register, edition: Edition) -> Bool {
  is_withdrawn = register.withdrawals.has(Withdrawal { code: @code, part: @part })
  :chosen(allowed) = @verdict else return is_withdrawn
  yes = register.choices.get(@code) else return false
  questions = edition.parts[@part].questions
  not is_withdrawn
    and allowed.size == questions.size
    and every at, purpose in questions { allowed[at] == yes.has(purpose) }
}

spec fn is_rising(numbers: [Int]) -> Bool {
  every later in 0..numbers.size {
    every earlier in 0..later { numbers[earlier] < numbers[later] }
  }
}

// Those who keep a part. Keeping the consent page doesn't count.
pub fn custodians_in(edition: Edition) -> List<Text> {
  distinct(edition.parts.map(part => part.custodian))
}

pub fn parts_kept_by(custodian: Str, edition: Edition) -> List<Int> {
  claim every at in result {
    0 <= at < edition.parts.size and edition.parts[at].custodian == custodian
  }

  claim every at, part in edition.parts { part.custodian != custodian or result.has(at) }
  claim is_rising(result)

  var own = List<Int>()
  for at, part in edition.parts {
    if part.custodian == custodian { own.push(at) }
  }

  own
}

fn purposes_served_by(own: [Int], edition: Edition) -> List<ServedPurpose> {
  proved require every part in own { 0 <= part < edition.parts.size }
  claim every purpose in result {
    edition.purposes.get(purpose.number - 1) == purpose.words
      and any part in own { edition.parts[part].questions.has(purpose.number) }
  }

  var served = List<ServedPurpose>()
  for at, words in edition.purposes {
    if not own.any(part => edition.parts[part].questions.has(at + 1)) { continue }
    questions =
      own.map(part => Picked { part, marks: edition.parts[part].questions.map(it => it == at + 1) })

    served.push(ServedPurpose { number: at + 1, words, questions })
  }

  served
}

fn entries_for(
  own: [Int],
  edition: Edition,
  register: Register,
  versions: Versions,
) -> List<Entry> {
  proved require versions.are_of(register.runs)
  proved require is_rising(own) and every part in own { 0 <= part < edition.parts.size }
  claim every entry in result {
    own.has(entry.part)
      and is_form_like(entry.code, edition, register)
      and entry.is_true_to(register, edition)
  }

  claim every code, _ in register.issued {
    if is_form_like(code, edition, register) { covers(result, code, own, register) }
  }

  claim every at in 1..result.size { result[at - 1].is_before(result[at]) }

  (codes, alike) = (register.issued.keys().sorted(), versions.runs_like(edition))
  var entries = List<Entry>()
  for at, code in codes {
    invariant every entry in entries { at > 0 and entry.code <= codes[at - 1] }
    invariant every done in codes[..at] {
      if is_form_like(done, edition, register) { covers(entries, done, own, register) }
    }

    if register.issued.get(code) is some(run) and alike[run] {
      entries.append(entries_of(code, own, edition, register))
    }
  }

  entries
}

// Each of these parts of the form has a row, if anything is recorded that bears on it.
spec fn covers(entries: [Entry], code: Text, parts: [Int], register: Register) -> Bool {
  every part in parts {
    if register.is_withdrawn(code, part) or register.choices.has(code) {
      any entry in entries { entry.code == code and entry.part == part }
    }
  }
}

fn entries_of(code: Text, own: [Int], edition: Edition, register: Register) -> List<Entry> {
  proved require is_rising(own) and every part in own { 0 <= part < edition.parts.size }
  claim every entry in result {
    entry.code == code and own.has(entry.part) and entry.is_true_to(register, edition)
  }

  claim covers(result, code, own, register)
  claim every at in 1..result.size { result[at - 1].part < result[at].part }

  var entries = List<Entry>()
  for at, part in own {
    // The rows stay in order, since those so far are all for earlier parts.
    invariant every entry in entries { at > 0 and entry.part <= own[at - 1] }

    verdict = verdict_on(code, part, edition.parts[part], register) else continue
    entries.push(Entry { code, part, verdict })
  }

  entries
}

// Returns none if nothing is recorded that bears on this part.
fn verdict_on(code: Str, index: Int, part: PrintedPart, register: Register) -> Verdict? {
  if register.is_withdrawn(code, index) { return :withdrawn }
  yes = try register.choices.get(code)
  :chosen(part.questions.map(purpose => yes.has(purpose)))
}
