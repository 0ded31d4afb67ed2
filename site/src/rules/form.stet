// The whole form that a survey makes: its consent page, its parts and the participant's copy.
import ./answers { column_for, questions_of }
import ./consent { choices, consent_page, participant_copy }
import ./labels { Label, consent_label, copy_label, labels_of }
import ./paper { Holder }
import ./pieces { Column, Piece }
import ./plan {
  Part, are_split_as_read, blocks_for, has_no_repeats, parts_of, purposes_in_use, sections_of,
}
import ./problems { problems_of }
import ./sheets { Sheet, lay_out, rows_from }
import ./signs { signs_on }
import ./survey { Block, Custodian, Purpose, Survey, has_words }

// There's a label for each column: the consent page, then each part, and then the copy.
pub type Form {
  pub readonly survey: Survey,
  pub readonly purposes: List<Purpose>,
  pub readonly parts: List<Part>,
  pub readonly labels: List<Label>,
  pub readonly sheets: List<Sheet>,
}

// An unfinished survey has a form too, for the preview, which leaves out any block that isn't
// ready.
pub fn Form.new(survey: Survey) -> Form {
  // Nobody is asked to consent to a purpose twice, or to one that no question is asked for.
  claim has_no_repeats(result.purposes)
  claim every purpose in result.purposes {
    survey.purposes.has(purpose) and any block in survey.blocks { is_asked_for(block, purpose) }
  }

  // No question on the form lacks a purpose that's on the consent page.
  claim every part in result.parts {
    every section in part.sections { result.purposes.has(section.purpose) }
  }

  // A survey that may be printed has all its blocks on the form, each in its custodian's part.
  claim if problems_of(survey).is_empty() {
    every block in survey.blocks {
      any part in result.parts { is_in(block, part) }
    }
  }

  // And whoever ends up with one of its pieces has given a way to reach them.
  claim if problems_of(survey).is_empty() {
    every sheet in result.sheets {
      every strip in sheet.strips { can_be_reached(strip.piece.holder, survey) }
    }
  }

  // A part has exactly the blocks that are ready and that name its custodian and its keeping
  // period, in the organizers' order, and no other part has those.
  claim every part in result.parts {
    part.sections.map(section => section.block) == blocks_for(part.care, survey)
  }

  claim has_no_repeats(result.parts.map(part => part.care))
  claim are_split_as_read(result.parts)

  claim identical(result.survey, survey) and result.labels.size == result.parts.size + 2

  // The label on each piece names whoever its rows are for, and has room above them.
  claim every sheet in result.sheets {
    every strip in sheet.strips {
      result.labels.get(strip.piece.column) is some(label)
        and label.names(strip.piece.holder, survey)
        and strip.piece.head_room == label.head_room(survey.paper)
    }
  }

  // Each part's label has its letter, its custodian and its keeping period.
  claim every at, part in result.parts { result.labels[at + 1].is_for(part, at, survey) }

  // The sheets hold all of each part's rows, once and in order, on pieces that have its label.
  claim every at, part in result.parts {
    rows_from(result.sheets, at + 1)
      == column_for(part, result.labels[at + 1], result.purposes, survey).rows
  }

  // Those pieces ask the questions of that part's blocks, and no others.
  claim every at, part in result.parts {
    signs_on(rows_from(result.sheets, at + 1))
      == questions_of(part.sections, result.purposes, survey)
  }

  // The consent page and the copy each give every purpose its own Yes and No, and offer no other.
  claim signs_on(rows_from(result.sheets, 0)) == choices(survey, result.purposes)
  claim signs_on(rows_from(result.sheets, result.parts.size + 1))
    == choices(survey, result.purposes)

  // The sheets are of the chosen paper, and nothing is put on a side that won't be printed.
  claim every sheet in result.sheets {
    sheet.paper == survey.paper
      and every strip in sheet.strips { survey.sides.prints(:back) or strip.piece.back.is_empty() }
  }

  // Only parts share a sheet, and then only if the organizers allow it.
  claim every sheet in result.sheets {
    every strip in sheet.strips {
      sheet.strips.size == 1
        or (strip.piece.holder is :custodian(_) and not survey.has_whole_sheets)
    }
  }

  sections = sections_of(survey)
  (purposes, parts) = (purposes_in_use(sections), parts_of(sections))
  prove every section in sections {
    any part in parts { is_in(section.block, part) }
  }

  labels = labels_of(survey, parts)
  columns = columns_of(survey, purposes, parts, labels)

  // A part's custodian is its first block's, and a survey that may be printed has their contact.
  prove every part in parts { sections.has(part.sections[0]) }
  prove if problems_of(survey).is_empty() {
    every section in sections { can_be_reached(:custodian(section.custodian.id), survey) }
  }

  prove if problems_of(survey).is_empty() {
    every part in parts { can_be_reached(:custodian(part.care.custodian.id), survey) }
  }

  sheets = lay_out(columns, survey.paper, survey.sides)
  Form { survey, purposes, parts, labels, sheets }
}

spec fn is_asked_for(block: Block, purpose: Purpose) -> Bool {
  block.purpose == purpose.id and has_words(purpose.words) and not block.questions.is_empty()
}

spec fn can_be_reached(holder: Holder, survey: Survey) -> Bool {
  match holder {
    :consent_keeper => survey.custodian(survey.consent_keeper) is some(it) and has_words(it.contact)
    :custodian(id) => survey.custodian(id) is some(it) and has_words(it.contact)
    :participant => true
  }
}

spec fn is_in(block: Block, part: Part) -> Bool {
  block.custodian == part.care.custodian.id and (any it in part.sections { it.block == block })
}

fn columns_of(survey: Survey, purposes: [Purpose], parts: [Part], labels: [Label]) -> List<Column> {
  proved require labels.size == parts.size + 2
  proved require labels[0] == consent_label(survey) and labels[parts.size + 1] == copy_label(survey)
  claim result.size == labels.size
  claim every at, column in result { column.head_room == labels[at].head_room(survey.paper) }
  claim result[0].holder is :consent_keeper and result[parts.size + 1].holder is :participant
  claim every at in 1..=parts.size {
    result[at].holder == :custodian(parts[at - 1].care.custodian.id)
  }

  claim signs_on(result[0].rows) == choices(survey, purposes)
  claim every at, part in parts {
    result[at + 1] == column_for(part, labels[at + 1], purposes, survey)
  }

  claim every at, part in parts {
    signs_on(result[at + 1].rows) == questions_of(part.sections, purposes, survey)
  }

  claim signs_on(result[parts.size + 1].rows) == choices(survey, purposes)
  claim every column in result { column.is_unmixed() }
  claim every column in result {
    column.stands_alone or (column.holder is :custodian(_) and not survey.has_whole_sheets)
  }

  var columns: List<Column> = [consent_page(survey, purposes, parts)]
  for at, part in parts {
    columns.push(column_for(part, labels[at + 1], purposes, survey))
  }

  columns.push(participant_copy(survey, purposes, parts))
  columns
}

// Whether this piece's part goes on, on the sheet after this one.
pub fn Form.continues(self, sheet_index: Int, piece: Piece) -> Bool {
  @sheets.get(sheet_index + 1) is some(next)
    and next.strips.any(it => it.piece.column == piece.column)
}

// Whose hands a piece ends up in.
pub fn Form.keeper_of(self, piece: Piece) -> Custodian? {
  match piece.holder {
    :consent_keeper => @survey.custodian(@survey.consent_keeper)
    :custodian(id) => @survey.custodian(id)
    :participant => none
  }
}

pub fn Form.cut_count(self) -> Int { @sheets.sum(sheet => sheet.strips.size - 1) }

// What the builder calls a piece, whatever wording the form itself has.
pub fn Form.name_of(self, piece: Piece) -> Text {
  match piece.holder {
    :consent_keeper => "Consent page"
    :custodian(_) => "Part {@labels[piece.column].letter}"
    :participant => "Participant's copy"
  }
}

// The letter of the part that a block is in, if it's on the form.
pub fn Form.letter_of(self, block: Block) -> Text? {
  at = try @parts.find_where(part => part.sections.any(it => it.block.id == block.id))
  @labels[at + 1].letter
}

// Who gets the consent page and each part, in words, for the register.
pub fn Form.holders(self) -> List<Text> {
  var lines = List<Text>()
  if @survey.custodian(@survey.consent_keeper) is some(keeper) {
    lines.push("Consent page: {keeper.name}")
  }

  for at, part in @parts {
    lines.push("Part {@labels[at + 1].letter}: {part.care.custodian.name} ({part.keeping()})")
  }

  lines
}
