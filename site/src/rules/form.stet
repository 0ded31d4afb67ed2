// The whole form that a survey makes: its consent page, its parts and the participant's copy.
import ./answers { column_for }
import ./consent { consent_page, participant_copy }
import ./labels { Label, consent_label, copy_label, label_for }
import ./pieces { Column, Piece }
import ./plan { Part, has_no_repeats, parts_of, purposes_in_use, sections_of }
import ./problems { problems_of }
import ./sheets { Sheet, lay_out }
import ./survey { Block, Custodian, Purpose, Survey, has_words }

// There's a label for each column: the consent page, then each part, and then the copy.
pub type Form {
  pub readonly survey: Survey,
  pub readonly purposes: List<Purpose>,
  pub readonly parts: List<Part>,
  pub readonly labels: List<Label>,
  pub readonly sheets: List<Sheet>,
}

// An unfinished survey has a form too, for the preview, which leaves out any block that isn't
// ready.
pub fn Form.new(survey: Survey) -> Form {
  // Nobody is asked to consent to a purpose twice, or to one that no question is asked for.
  claim has_no_repeats(result.purposes)
  claim every purpose in result.purposes {
    any block in survey.blocks { is_asked_for(block, purpose) }
  }

  // No question on the form lacks a purpose that's on the consent page.
  claim every part in result.parts {
    every section in part.sections { result.purposes.has(section.purpose) }
  }

  // A survey that may be printed has all its blocks on the form, each in its custodian's part.
  claim if problems_of(survey).is_empty() {
    every block in survey.blocks {
      any part in result.parts { is_in(block, part) }
    }
  }

  sections = sections_of(survey)
  (purposes, parts) = (purposes_in_use(sections), parts_of(sections))
  part_labels = List.filled_by(parts.size, at => label_for(parts[at], at, survey))
  labels = [consent_label(survey)] + part_labels + [copy_label(survey)]
  sheets = lay_out(columns_of(survey, purposes, parts, part_labels), survey.paper, survey.sides)
  Form { survey, purposes, parts, labels, sheets }
}

spec fn is_asked_for(block: Block, purpose: Purpose) -> Bool {
  block.purpose == purpose.id and has_words(purpose.words) and not block.questions.is_empty()
}

spec fn is_in(block: Block, part: Part) -> Bool {
  block.custodian == part.care.custodian.id and (any it in part.sections { it.block == block })
}

fn columns_of(survey: Survey, purposes: [Purpose], parts: [Part], labels: [Label]) -> List<Column> {
  claim every column in result { column.is_unmixed() }

  var columns: List<Column> = [consent_page(survey, purposes, parts)]
  for at, part in parts { columns.push(column_for(part, labels[at], purposes, survey)) }
  columns.push(participant_copy(survey, purposes, parts))
  columns
}

// Whether this piece's part goes on, on the sheet after this one.
pub fn Form.continues(self, sheet_index: Int, piece: Piece) -> Bool {
  @sheets.get(sheet_index + 1) is some(next)
    and next.strips.any(it => it.piece.column == piece.column)
}

// Whose hands a piece ends up in.
pub fn Form.keeper_of(self, piece: Piece) -> Custodian? {
  match piece.holder {
    :consent_keeper => @survey.custodian(@survey.consent_keeper)
    :custodian(id) => @survey.custodian(id)
    :participant => none
  }
}

pub fn Form.cut_count(self) -> Int { @sheets.sum(sheet => sheet.strips.size - 1) }

// What the builder calls a piece, whatever wording the form itself has.
pub fn Form.name_of(self, piece: Piece) -> Text {
  match piece.holder {
    :consent_keeper => "Consent page"
    :custodian(_) => "Part {@labels[piece.column].letter}"
    :participant => "Participant's copy"
  }
}

// The letter of the part that a block is in, if it's on the form.
pub fn Form.letter_of(self, block: Block) -> Text? {
  at = try @parts.find_where(part => part.sections.any(it => it.block.id == block.id))
  @labels[at + 1].letter
}

// Who gets the consent page and each part, in words, for the register.
pub fn Form.holders(self) -> List<Text> {
  var lines = List<Text>()
  if @survey.custodian(@survey.consent_keeper) is some(keeper) {
    lines.push("Consent page: {keeper.name}")
  }

  for at, part in @parts {
    lines.push("Part {@labels[at + 1].letter}: {part.care.custodian.name} ({part.care.keeping})")
  }

  lines
}
