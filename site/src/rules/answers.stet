// Sets a part's questions, with the lines and boxes that they're answered in.
import ./galley { Galley, indent, left_edge, offered, right_edge_of, words_at }
import ./labels { Label }
import ./lettering { run_together }
import ./paper { Holder, Mark, Row }
import ./pieces { Column }
import ./plan { Part, Section }
import ./signs { Sign, signs_on, wrapped }
import ./survey { Purpose, Question, Survey, has_words }

const writing_height = 8

// Each of a part's blocks has a heading and then all its questions, and each of those has the
// number that the block's purpose has on the consent page.
pub spec fn questions_of(sections: [Section], purposes: [Purpose], survey: Survey) -> [Sign] {
  last = sections.last() else return []
  questions_of(sections[..sections.size - 1], purposes, survey)
    + section_signs(last, purposes, survey)
}

spec fn section_signs(section: Section, purposes: [Purpose], survey: Survey) -> [Sign] {
  opaque

  at = purposes.find(section.purpose) else return []
  [Sign.number(at + 1)] + numbered(section.block.questions, at + 1, right_edge_of(survey.paper))
}

spec fn numbered(questions: [Question], number: Int, right_edge: Int) -> [Sign] {
  last = questions.last() else return []
  numbered(questions[..questions.size - 1], number, right_edge)
    + [Sign.number(number)]
    + question_signs(last, right_edge)
}

spec fn question_signs(question: Question, right_edge: Int) -> [Sign] {
  opaque

  prompt = if has_words(question.prompt) { question.prompt } else { "…" }
  wrapped(prompt, :strong, right_edge - indent - 8)
    + if question.kind is :tick_one | :tick_any {
      offered(question.option_list(), right_edge)
    } else {
      []
    }
}

// Each row is marked with the custodian of the block that it's from, and the layout goes by that.
pub fn column_for(part: Part, label: Label, purposes: [Purpose], survey: Survey) -> Column {
  claim result.holder == :custodian(part.care.custodian.id) and result.is_unmixed()
  claim result.stands_alone == survey.has_whole_sheets
  claim result.head_room == label.head_room(survey.paper)
  claim signs_on(result.rows) == questions_of(part.sections, purposes, survey)

  holder: Holder = :custodian(part.care.custodian.id)
  var rows = set_overflow(label, survey).rows_for(holder), asked = 0
  for section in part.sections {
    rows.append(section_rows(section, label.letter, asked, purposes, survey))
    asked += section.block.questions.size
  }

  head_room = label.head_room(survey.paper)
  Column { holder, rows, stands_alone: survey.has_whole_sheets, head_room }
}

fn set_overflow(label: Label, survey: Survey) -> Galley {
  claim result.signs().is_empty()

  var galley = Galley(survey.paper)
  for line in label.overflow(survey.paper) {
    galley.write(line, :body)
    galley.skip(2)
  }

  galley
}

fn section_rows(
  section: Section,
  letter: Str,
  asked: Int,
  purposes: [Purpose],
  survey: Survey,
) -> List<Row> {
  claim every row in result { row.holder == :custodian(section.custodian.id) }
  claim signs_on(result) == section_signs(section, purposes, survey)

  purpose = 1 + (purposes.find(section.purpose) else panic("the consent page lacks a purpose"))
  holder: Holder = :custodian(section.custodian.id)
  var galley = Galley(survey.paper)
  set_heading(edit galley, section, purpose, survey)
  var rows = galley.rows_for(holder)
  for at, question in section.block.questions {
    invariant signs_on(rows)
      == [Sign.number(purpose)]
        + numbered(section.block.questions[..at], purpose, right_edge_of(survey.paper))

    var own = question_rows(question, "{letter}{asked + at + 1}", purpose, holder, survey)

    // The first question stays with its heading.
    if at == 0 { own[0].leads = false }
    rows.append(own)
  }

  rows
}

fn set_heading(edit galley: Galley, section: Section, purpose: Int, survey: Survey) {
  claim galley.signs() == old galley.signs() + [Sign.number(purpose)]
  claim galley.right_edge == old galley.right_edge

  galley.write(section.block.title, :heading)
  galley.skip(1)
  galley.write(section.purpose.words, :body, from: indent, beside: [
    :purpose_number(left_edge, 0, purpose),
  ])
  galley.write(survey.say(:only_if_yes), :note, from: indent)
  galley.skip(4)
}

spec fn shows(marks: [Mark], name: Text, purpose: Int) -> Bool {
  (any mark in marks { mark is :words(_, _, _, text) and text == name })
    and any mark in marks { mark is :purpose_number(_, _, number) and number == purpose }
}

// Every question has its purpose's number, in case its heading is on another side or sheet.
fn question_rows(
  question: Question,
  name: Str,
  purpose: Int,
  holder: Holder,
  survey: Survey,
) -> List<Row> {
  claim every row in result { row.holder == holder }
  claim signs_on(result)
    == [Sign.number(purpose)] + question_signs(question, right_edge_of(survey.paper))

  // Its first row has its name and that number, and so does the top of any side that it runs on to.
  claim not result.is_empty() and shows(result[0].marks, name, purpose)
  claim every at in 1..result.size { shows(result[at].reminder, name, purpose) }

  var galley = Galley(survey.paper)
  beside: List<Mark> = [
    words_at(left_edge, :note, name),
    :purpose_number(galley.right_edge - 5, 0, purpose),
  ]
  prompt = if question.is_worded() { copy question.prompt } else { "…" }
  galley.write(prompt, :strong, from: indent, beside: beside, keep_clear: 8)
  set_answer(edit galley, question, survey)

  // It isn't bold, so that nobody takes it for another question.
  words = run_together(prompt, :body, galley.right_edge - indent - 8)
  reminder = beside + [words_at(indent, :body, words)]
  with_reminder(galley.rows_for(holder), reminder)
}

// The first row needs none, since a side that begins there begins with the question itself.
fn with_reminder(take rows: List<Row>, reminder: [Mark]) -> List<Row> {
  claim result.size == old rows.size and signs_on(result) == signs_on(old rows)
  claim every at, row in old rows {
    result[at] == if at == 0 { row } else { Row { ..row, reminder } }
  }

  for at in 1..rows.size { rows[at].reminder = reminder }
  rows
}

fn set_answer(edit galley: Galley, question: Question, survey: Survey) {
  claim galley.signs()
    == old galley.signs()
      + if question.kind is :tick_one | :tick_any {
        offered(question.option_list(), galley.right_edge)
      } else {
        []
      }

  claim galley.right_edge == old galley.right_edge
  claim every mark in old galley.first_marks() { galley.first_marks().has(mark) }

  width = galley.right_edge - indent
  match question.kind {
    :written => for _ in 0..question.lines {
      galley.add(writing_height, [:writing_line(indent, writing_height, width)])
    }
    :drawing => {
      height = question.lines * writing_height
      galley.add(height + 2, [:frame(indent, 2, width, height)])
    }
    :tick_one => set_options(edit galley, survey.say(:tick_one), question.option_list())
    :tick_any => set_options(edit galley, survey.say(:tick_any), question.option_list())
  }

  galley.skip(4)
}

fn set_options(edit galley: Galley, instruction: Str, options: [Text]) {
  galley.write(instruction, :note, from: indent)
  galley.offer(options)
}
