// Sets a part's questions, with the lines and boxes that they're answered in.
import ./galley { Galley, indent, left_edge, words_at }
import ./labels { Label }
import ./paper { Holder, Mark, Row }
import ./pieces { Column }
import ./plan { Part, Section }
import ./survey { Purpose, Question, Survey }

const writing_height = 8

// Each row is marked with the custodian of the block that it's from, and the layout goes by that.
pub fn column_for(part: Part, label: Label, purposes: [Purpose], survey: Survey) -> Column {
  claim result.holder == :custodian(part.care.custodian.id) and result.is_unmixed()
  claim result.stands_alone == survey.has_whole_sheets

  holder: Holder = :custodian(part.care.custodian.id)
  var rows = set_overflow(label, survey).rows_for(holder), asked = 0
  for section in part.sections {
    rows.append(section_rows(section, label.letter, asked, purposes, survey))
    asked += section.block.questions.size
  }

  Column { holder, rows, stands_alone: survey.has_whole_sheets }
}

fn set_overflow(label: Label, survey: Survey) -> Galley {
  var galley = Galley(survey.paper)
  for line in label.overflow(survey.paper) {
    galley.write(line, :body)
    galley.skip(2)
  }

  galley
}

fn section_rows(
  section: Section,
  letter: Str,
  asked: Int,
  purposes: [Purpose],
  survey: Survey,
) -> List<Row> {
  claim every row in result { row.holder == :custodian(section.custodian.id) }

  purpose = 1 + (purposes.find(section.purpose) else panic("the consent page lacks a purpose"))
  var galley = Galley(survey.paper)
  set_heading(edit galley, section, purpose, survey)
  for at, question in section.block.questions {
    // The first question stays with its heading.
    if at > 0 { galley.begin_group() }
    set_question(edit galley, question, "{letter}{asked + at + 1}", purpose, survey)
  }

  galley.rows_for(:custodian(section.custodian.id))
}

fn set_heading(edit galley: Galley, section: Section, purpose: Int, survey: Survey) {
  galley.write(section.block.title, :heading)
  galley.skip(1)
  galley.write(section.purpose.words, :body, from: indent, beside: [
    :purpose_number(left_edge, 0, purpose),
  ])
  galley.write(survey.say(:only_if_yes), :note, from: indent)
  galley.skip(4)
}

// Every question has its purpose's number, in case its heading is on another side or sheet.
fn set_question(edit galley: Galley, question: Question, name: Str, purpose: Int, survey: Survey) {
  beside: List<Mark> = [
    words_at(left_edge, :note, name),
    :purpose_number(galley.right_edge - 5, 0, purpose),
  ]
  prompt = if question.is_worded() { copy question.prompt } else { "…" }
  galley.write(prompt, :strong, from: indent, beside: beside, keep_clear: 8)

  width = galley.right_edge - indent
  match question.kind {
    :written => for _ in 0..question.lines {
      galley.add(writing_height, [:writing_line(indent, writing_height, width)])
    }
    :drawing => {
      height = question.lines * writing_height
      galley.add(height + 2, [:frame(indent, 2, width, height)])
    }
    :tick_one => set_options(edit galley, survey.say(:tick_one), question.option_list())
    :tick_any => set_options(edit galley, survey.say(:tick_any), question.option_list())
  }

  galley.skip(4)
}

fn set_options(edit galley: Galley, instruction: Str, options: [Text]) {
  galley.write(instruction, :note, from: indent)
  galley.offer(options)
}
