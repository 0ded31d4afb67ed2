// Sets a part's questions, with the lines and boxes that they're answered in.
import ./galley { Galley, indent, left_edge, offered, right_edge_of, words_at }
import ./labels { Label }
import ./paper { Holder, Mark, Row }
import ./pieces { Column }
import ./plan { Part, Section }
import ./signs { Sign, signs_on, wrapped }
import ./survey { Purpose, Question, Survey, has_words }

const writing_height = 8

// Each of a part's blocks has a heading and then all its questions, and each of those has the
// number that the block's purpose has on the consent page.
pub spec fn questions_of(sections: [Section], purposes: [Purpose], survey: Survey) -> [Sign] {
  last = sections.last() else return []
  questions_of(sections[..sections.size - 1], purposes, survey)
    + section_signs(last, purposes, survey)
}

spec fn section_signs(section: Section, purposes: [Purpose], survey: Survey) -> [Sign] {
  opaque

  at = purposes.find(section.purpose) else return []
  [Sign.number(at + 1)] + numbered(section.block.questions, at + 1, right_edge_of(survey.paper))
}

spec fn numbered(questions: [Question], number: Int, right_edge: Int) -> [Sign] {
  last = questions.last() else return []
  numbered(questions[..questions.size - 1], number, right_edge)
    + [Sign.number(number)]
    + question_signs(last, right_edge)
}

spec fn question_signs(question: Question, right_edge: Int) -> [Sign] {
  opaque

  prompt = if has_words(question.prompt) { question.prompt } else { "…" }
  wrapped(prompt, :strong, right_edge - indent - 8)
    + if question.kind is :tick_one | :tick_any {
      offered(question.option_list(), right_edge)
    } else {
      []
    }
}

// Each row is marked with the custodian of the block that it's from, and the layout goes by that.
pub fn column_for(part: Part, label: Label, purposes: [Purpose], survey: Survey) -> Column {
  claim result.holder == :custodian(part.care.custodian.id) and result.is_unmixed()
  claim result.stands_alone == survey.has_whole_sheets
  claim result.head_room == label.head_room(survey.paper)
  claim signs_on(result.rows) == questions_of(part.sections, purposes, survey)

  holder: Holder = :custodian(part.care.custodian.id)
  var rows = set_overflow(label, survey).rows_for(holder), asked = 0
  for section in part.sections {
    rows.append(section_rows(section, label.letter, asked, purposes, survey))
    asked += section.block.questions.size
  }

  head_room = label.head_room(survey.paper)
  Column { holder, rows, stands_alone: survey.has_whole_sheets, head_room }
}

fn set_overflow(label: Label, survey: Survey) -> Galley {
  claim result.signs().is_empty()

  var galley = Galley(survey.paper)
  for line in label.overflow(survey.paper) {
    galley.write(line, :body)
    galley.skip(2)
  }

  galley
}

fn section_rows(
  section: Section,
  letter: Str,
  asked: Int,
  purposes: [Purpose],
  survey: Survey,
) -> List<Row> {
  claim every row in result { row.holder == :custodian(section.custodian.id) }
  claim signs_on(result) == section_signs(section, purposes, survey)

  purpose = 1 + (purposes.find(section.purpose) else panic("the consent page lacks a purpose"))
  var galley = Galley(survey.paper)
  set_heading(edit galley, section, purpose, survey)
  for at, question in section.block.questions {
    invariant galley.signs()
      == [Sign.number(purpose)]
        + numbered(section.block.questions[..at], purpose, galley.right_edge)

    // The first question stays with its heading.
    if at > 0 { galley.begin_group() }
    set_question(edit galley, question, "{letter}{asked + at + 1}", purpose, survey)
  }

  galley.rows_for(:custodian(section.custodian.id))
}

fn set_heading(edit galley: Galley, section: Section, purpose: Int, survey: Survey) {
  claim galley.signs() == old galley.signs() + [Sign.number(purpose)]
  claim galley.right_edge == old galley.right_edge

  galley.write(section.block.title, :heading)
  galley.skip(1)
  galley.write(section.purpose.words, :body, from: indent, beside: [
    :purpose_number(left_edge, 0, purpose),
  ])
  galley.write(survey.say(:only_if_yes), :note, from: indent)
  galley.skip(4)
}

// Every question has its purpose's number, in case its heading is on another side or sheet.
fn set_question(edit galley: Galley, question: Question, name: Str, purpose: Int, survey: Survey) {
  claim galley.signs()
    == old galley.signs() + [Sign.number(purpose)] + question_signs(question, galley.right_edge)
  claim galley.right_edge == old galley.right_edge

  beside: List<Mark> = [
    words_at(left_edge, :note, name),
    :purpose_number(galley.right_edge - 5, 0, purpose),
  ]
  prompt = if question.is_worded() { copy question.prompt } else { "…" }
  galley.write(prompt, :strong, from: indent, beside: beside, keep_clear: 8)

  width = galley.right_edge - indent
  match question.kind {
    :written => for _ in 0..question.lines {
      galley.add(writing_height, [:writing_line(indent, writing_height, width)])
    }
    :drawing => {
      height = question.lines * writing_height
      galley.add(height + 2, [:frame(indent, 2, width, height)])
    }
    :tick_one => set_options(edit galley, survey.say(:tick_one), question.option_list())
    :tick_any => set_options(edit galley, survey.say(:tick_any), question.option_list())
  }

  galley.skip(4)
}

fn set_options(edit galley: Galley, instruction: Str, options: [Text]) {
  galley.write(instruction, :note, from: indent)
  galley.offer(options)
}
