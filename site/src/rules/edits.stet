// The changes that organizers make to a survey, apart from typing in its fields.
import unicode
import ./survey { Block, Custodian, Kind, LineCount, Purpose, Question, Survey, as_read, has_words }

// It takes the lowest, since one more than the highest could be too large to be read back.
pub fn unused_id(ids: [Int]) -> Int {
  claim result >= 1 and not ids.has(result)
  claim every lower in 1..result { ids.has(lower) }

  var id = 1
  while ids.has(id) { id += 1 }
  id
}

pub fn next_block_id(survey: Survey) -> Int { unused_id(survey.blocks.map(block => block.id)) }

// A new block has no purpose or custodian, so that neither is ever chosen by accident.
pub fn add_block(edit survey: Survey) {
  survey.blocks.push(Block { id: next_block_id(survey), questions: [Question { id: 1 }] })
}

// Does nothing if the block has gone, as when another tab has removed it.
pub fn change_block(edit survey: Survey, id: Int, make_change: fn(edit Block)) {
  if edit survey.blocks.first_where(block => block.id == id) is some(block) {
    make_change(edit block)
  }
}

// Of periods that read the same, this has only the first.
pub fn keeping_periods(survey: Survey) -> List<Text> {
  var seen = Set<Text>(), periods = List<Text>()
  for block in survey.blocks {
    if has_words(block.keeping) and seen.add(as_read(block.keeping)) {
      periods.push(unicode.trim(block.keeping))
    }
  }

  periods
}

// The usual shapes of question, to begin from.
pub table Starter | label: Str           | kind: Kind | lines: LineCount | options: Str {
  short_answer    | "Short answer"       | :written   | 1                | ""
  long_answer     | "Long answer"        | :written   | 4                | ""
  yes_or_no       | "Yes or no"          | :tick_one  | 1                | "Yes\nNo"
  scale           | "Scale from 1 to 5"  | :tick_one  | 1                | "1\n2\n3\n4\n5"
  tick_one        | "Tick one of a list" | :tick_one  | 1                | ""
  tick_any        | "Tick any of a list" | :tick_any  | 1                | ""
  drawing         | "Space to draw"      | :drawing   | 6                | ""
}

pub fn Starter.question(self, id: Int) -> Question {
  Question { id, kind: @kind, lines: @lines, options: @options }
}

pub fn next_question_id(block: Block) -> Int { unused_id(block.questions.map(it => it.id)) }

pub fn change_question(edit block: Block, id: Int, make_change: fn(edit Question)) {
  if edit block.questions.first_where(it => it.id == id) is some(found) { make_change(edit found) }
}

// Two purposes or two custodians with one id would be taken for one.
pub fn next_purpose_id(survey: Survey) -> Int {
  claim every purpose in survey.purposes { purpose.id != result }

  unused_id(survey.purposes.map(it => it.id))
}

pub fn next_custodian_id(survey: Survey) -> Int {
  claim every custodian in survey.custodians { custodian.id != result }

  unused_id(survey.custodians.map(it => it.id))
}

pub fn change_purpose(edit survey: Survey, id: Int, make_change: fn(edit Purpose)) {
  if edit survey.purposes.first_where(it => it.id == id) is some(found) { make_change(edit found) }
}

pub fn change_custodian(edit survey: Survey, id: Int, make_change: fn(edit Custodian)) {
  if edit survey.custodians.first_where(it => it.id == id) is some(found) {
    make_change(edit found)
  }
}

// An id can be given out again, so no block may be left holding it. Its answers would otherwise
// pass to whatever purpose or custodian was added next.
pub fn remove_purpose(edit survey: Survey, id: Int) {
  claim every block in survey.blocks { block.purpose != id }

  // Nothing else changes, so no question comes to be asked for another purpose.
  claim survey.purposes == (old survey.purposes).filter(purpose => purpose.id != id)
  claim survey.blocks == (old survey.blocks).map(block => if block.purpose == id {
    Block { ..block, purpose: none }
  } else {
    block
  })

  claim survey == Survey { ..old survey, purposes: survey.purposes, blocks: survey.blocks }

  survey.purposes.retain(purpose => purpose.id != id)
  for edit block in survey.blocks {
    if block.purpose == id { block.purpose = none }
  }
}

pub fn remove_custodian(edit survey: Survey, id: Int) {
  claim survey.consent_keeper != id and (every block in survey.blocks { block.custodian != id })

  // Nothing else changes, so no answers pass to another custodian.
  claim survey.custodians == (old survey.custodians).filter(custodian => custodian.id != id)
  claim survey.blocks == (old survey.blocks).map(block => if block.custodian == id {
    Block { ..block, custodian: none }
  } else {
    block
  })

  claim survey == Survey {
    ..old survey,
    custodians: survey.custodians,
    blocks: survey.blocks,
    consent_keeper: if old survey.consent_keeper == id { none } else { old survey.consent_keeper },
  }

  survey.custodians.retain(custodian => custodian.id != id)
  if survey.consent_keeper == id { survey.consent_keeper = none }
  for edit block in survey.blocks {
    if block.custodian == id { block.custodian = none }
  }
}
