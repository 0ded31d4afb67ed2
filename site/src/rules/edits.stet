// The changes that organizers make to a survey, apart from typing in its fields.
import unicode
import ./plan { distinct }
import ./survey { Block, Question, Survey, has_words }

pub fn unused_id(ids: [Int]) -> Int { (ids.max() else 0) + 1 }

pub fn next_block_id(survey: Survey) -> Int { unused_id(survey.blocks.map(block => block.id)) }

// A new block has no purpose or custodian, so that neither is ever chosen by accident.
pub fn add_block(edit survey: Survey) {
  survey.blocks.push(Block { id: next_block_id(survey), questions: [Question { id: 1 }] })
}

// Does nothing if the block has gone, as when another tab has removed it.
pub fn change_block(edit survey: Survey, id: Int, make_change: fn(edit Block)) {
  if edit survey.blocks.first_where(block => block.id == id) is some(block) {
    make_change(edit block)
  }
}

pub fn keeping_periods(survey: Survey) -> List<Text> {
  distinct(
    survey.blocks.map(block => Text(unicode.trim(block.keeping))).filter(it => has_words(it))
  )
}
