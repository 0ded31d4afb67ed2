import ./fixtures { block, read_rows, survey_of }
import ./lettering { width_of }
import ./paper { Holder, Mark, Paper, Row, Side, Sides, height_of, reminder_above, reminder_height }
import ./pieces { foot_room }
import ./plan { distinct }
import ./sheets { Face }
import ./survey { Kind, LineCount, Question }
import ./wording { Phrase }

type Choice = Int where 1 <= it <= 4

// A block to generate. The fourth purpose and custodian are blank, so some blocks are unfinished.
data Sketch {
  purpose: Choice,
  custodian: Choice,
  is_kept_long: Bool,
  questions: List<(Kind, LineCount)>,
}

// Each question's words say who it's for and why, so the paper can be checked by reading it.
fn sketched(sketches: [Sketch], paper: Paper, sides: Sides) -> Survey {
  blocks = List.filled_by(sketches.size, id => {
    sketch = sketches[id]
    prompt = "Q for {sketch.custodian} because {sketch.purpose}"
    questions = sketch.questions.map(((kind, lines)) => Question {
      id,
      prompt,
      kind,
      lines,
      options: "Yes\nNo",
    })

    keeping = if sketch.is_kept_long { "Always" } else { "A year" }
    Block { ..block(id, sketch.purpose, sketch.custodian, keeping: keeping), questions }
  })

  Survey { ..survey_of(blocks), paper, sides }
}

fn lines_held_by(form: Form, holder: Holder) -> List<Text> {
  form.sheets
    .flat_map(sheet => sheet.strips)
    .filter(strip => strip.piece.holder == holder)
    .flat_map(strip => read_rows(strip.piece.front + strip.piece.back))
}

test "read as paper, any form keeps its custodians apart and asks consent for just what it asks" (
  sketches: List<Sketch>,
  paper: Paper,
  sides: Sides,
) {
  form = Form(sketched(sketches, paper, sides))
  ready = sketches.filter(it => it.purpose < 4 and it.custodian < 4 and not it.questions.is_empty())
  for id in 1..=3 {
    asked = lines_held_by(form, :custodian(id)).filter(line => line.contains("Q for"))
    expect asked.all(line => line.contains("Q for {id}"))
    expect asked.size == ready.filter(it => it.custodian == id).sum(it => it.questions.size)

    is_used = ready.any(it => it.purpose == id)
    for holder in [Holder.consent_keeper, Holder.participant] {
      choices = lines_held_by(form, holder).filter(line => line.ends_with("[ ] No Purpose {id}"))
      expect choices.size == if is_used { 1 } else { 0 }
    }
  }
}

// For the purpose with these words, each custodian and keeping period that's listed below it.
fn uses_listed(lines: [Text], words: Str) -> List<Text> {
  start = lines.find_where(line => line.ends_with("[ ] No {words}")) else return []
  below = lines[start + 1..]
  below[..below.find("___") else below.size]
    .filter(line => line.starts_with("Kept by") or line.starts_with("How long"))
    .chunks(2)
    .map(pair => pair.join(". "))
}

test "below each choice is every custodian and keeping period for that purpose, and no other" (
  picks: List<(Choice, Choice, Bool)>,
) {
  sketches = picks.map(((purpose, custodian, is_kept_long)) => Sketch {
    purpose,
    custodian,
    is_kept_long,
    questions: [(:written, 1)],
  })

  form = Form(sketched(sketches, :a4, :long_edge))
  for id in 1..=3 {
    uses = sketches
      .filter(it => it.purpose == id and it.custodian < 4)
      .map(
        it => "Kept by: Custodian {it.custodian}. How long: {if it.is_kept_long { "Always" } else { "A year" }}"
      )

    for holder in [Holder.consent_keeper, Holder.participant] {
      expect uses_listed(lines_held_by(form, holder), "Purpose {id}").sorted()
        == distinct(uses).sorted()
    }
  }
}

// Every side of every piece, in the order that a part is read.
fn faces_of(form: Form) -> List<Face> {
  form.sheets.flat_map(sheet => Side.all.flat_map(side => sheet.faces(side, form.survey.sides)))
}

// A side's rows, below its reminder if it has one.
fn rows_on(face: Face) -> List<Row> {
  marks = reminder_above(face.rows())
  var rows = copy face.rows()
  if not marks.is_empty() {
    rows.insert(0, Row { holder: face.piece.holder, height: reminder_height, marks })
  }

  rows
}

// A mark's left, right and bottom edges, in millimetres.
fn edges_of(mark: Mark) -> (Int, Int, Int) {
  match mark {
    :words(x, y, style, text) => (x, x + width_of(text, style), y)
    :tick_box(x, y) => (x, x + 4, y + 5)
    :writing_line(x, y, width) => (x, x + width, y)
    :frame(x, y, width, height) => (x, x + width, y + height)
    :purpose_number(x, y, _) => (x, x + 5, y + 5)
  }
}

// Some short words, and then one that may be longer than a line.
fn long_text(length: u8) -> Text { "W{"ā mi".repeat(length % 50)}{"m".repeat(length / 3)}" }

fn expect_to_fit(row: Row, paper: Paper) {
  var free_from = 18
  for (left, right, bottom) in row.marks.map(edges_of).sorted() {
    expect free_from <= left and right <= paper.width - 14 and bottom <= row.height
    free_from = right
  }
}

test "however long the words are, each mark stays in its row and its margins, and covers no other" (
  lengths: (u8, u8, u8, u8),
  paper: Paper,
) {
  (long, option) = (long_text(lengths.0), long_text(lengths.1))
  (yes, phrase) = (long_text(lengths.2), long_text(lengths.3))
  questions = Kind.all.map(kind => Question {
    id: Int(kind),
    prompt: long,
    kind,
    lines: 12,
    options: "{option}\nb\n{option}",
  })

  var survey = Survey {
    ..survey_of([Block { ..block(1, 1, 1, keeping: long), title: long, questions }]),
    title: long,
    introduction: long,
    custodians: [Custodian { id: 1, name: long, contact: long }],
    purposes: [Purpose { id: 1, words: long }],
    paper,
  }

  for it in Phrase.all {
    survey.own_wording[it] = if it is :yes | :no { yes } else { phrase }
  }

  form = Form(survey)
  expect form.parts.size == 1
  for face in faces_of(form) {
    for row in rows_on(face) { expect_to_fit(row, paper) }
  }
}

test "forty purposes each get a Yes and a No, though that takes several sheets" {
  survey = Survey {
    ..survey_of(List.filled_by(40, i => block(i, i, 1 + i % 3))),
    purposes: List.filled_by(40, id => Purpose { id, words: "Purpose {id}" }),
    sides: each(Sides.long_edge, Sides.fronts_only),
  }

  form = Form(survey)
  for holder in [Holder.consent_keeper, Holder.participant] {
    expect lines_held_by(form, holder).filter(line => line.contains("[ ]"))
      == List.filled_by(40, i => "({i + 1}) [ ] Yes [ ] No Purpose {i}")
    expect form.sheets.count(sheet => sheet.strips[0].piece.holder == holder) >= 2
  }
}

test "with thirty custodians, each piece has just the questions of the one that its label names" {
  questions = List.filled_by(30, i => List.filled_by(1 + 2 * i, id => Question {
    id,
    prompt: "For {i}, question {id}",
  }))

  form = Form(Survey {
    ..survey_of(List.filled_by(30, i => Block { ..block(i, 1, i), questions: questions[i] })),
    custodians: List.filled_by(30, id => Custodian { id, name: "Custodian {id}" }),
  })

  expect distinct(form.labels[1..31].map(label => label.letter)).size == 30
  pieces = form.sheets.flat_map(sheet => sheet.strips.map(strip => strip.piece))
  for i in 0..30 {
    letter = form.labels[i + 1].letter
    lines = pieces
      .filter(piece => form.labels[piece.column].title == "Kept by: Custodian {i}")
      .flat_map(piece => read_rows(piece.front + piece.back))
    expect lines.filter(line => line.contains("question"))
      == List.filled_by(1 + 2 * i, id => "{letter}{id + 1} (1) For {i}, question {id}")
  }
}

test "the consent page and the copy each have a sheet to themselves" {
  form = Form(survey_of([block(1, 1, 1), block(2, 1, 2)]))
  expect form.sheets.map(sheet => sheet.strips.map(strip => strip.piece.column))
    == [[0], [1, 2], [3]]
  expect form.labels.map(label => label.letter) == ["", "A", "B", ""] and form.cut_count() == 1
}

// The sides that a reader is sent to, and that have nothing on them but blank space.
fn blank_sides(options: Int, prompt_lines: Int, paper: Paper, sides: Sides) -> Int {
  question = Question {
    id: 1,
    prompt: "Which?\n".repeat(prompt_lines),
    kind: :tick_any,
    options: "Ngāti Mea\n".repeat(options),
  }

  survey = Survey { ..survey_of([Block { ..block(1, 1, 1), questions: [question] }]), paper, sides }
  Form(survey).sheets
    .flat_map(sheet => sheet.faces(:front, sides) + sheet.faces(:back, sides))
    .count(face => not face.rows().is_empty() and read_rows(face.rows()).is_empty())
}

test "a question that just fills a side doesn't go on to an empty sheet" {
  expect blank_sides(30, 1, :letter, :fronts_only) == 0
}

test "wherever a long question ends, nobody is sent on to an empty side" {
  (paper, sides) = (each(Paper.a4, Paper.letter), each(Sides.long_edge, Sides.fronts_only))
  for options in 1..=70 {
    for lines in 1..=3 { expect blank_sides(options, lines, paper, sides) == 0 }
  }
}

test "a form that may be printed has a copy that says how to reach whoever keeps each piece" (
  custodians: List<Choice>,
  consent_keeper: Choice,
  silent: Choice,
) {
  var survey = survey_of(List.filled_by(custodians.size, id => block(id, 1, custodians[id])))
  survey.consent_keeper = consent_keeper
  survey.custodians[3] = Custodian { id: 4, name: "Custodian 4", contact: "Ring 4" }
  survey.custodians[silent - 1].contact = "?"
  keepers = custodians + [consent_keeper]
  expect problems_of(survey).is_empty() == (not custodians.is_empty() and not keepers.has(silent))

  lines = lines_held_by(Form(survey), :participant)
  for id in keepers.filter(it => it != silent) {
    at = lines.find("Ring {id}") else panic("the copy lacks a contact")
    expect lines[at - 1].starts_with("Custodian {id} (")
  }
}

// Enough lines to fill two sides, in a heading, in a question's words or in its options.
type Many = Int where 1 <= it <= 110

// A block that has one question.
data Tall { title_lines: Many?, prompt_lines: Many?, kind: Kind, options: Many }

test "a side says which question it answers, in one extra line exactly when that has run on" (
  blocks: (Tall, Tall, Tall),
  paper: Paper,
  sides: Sides,
  has_whole_sheets: Bool,
) {
  talls = [blocks.0, blocks.1, blocks.2]
  survey = survey_of(List.filled_by(3, at => Block {
    ..block(at, at + 1, 1),
    title: "Heading\n".repeat(talls[at].title_lines else 1),
    questions: [
      Question {
        id: 1,
        prompt: "Why{at + 1}?" + "\nmore".repeat(talls[at].prompt_lines else 0),
        kind: talls[at].kind,
        lines: 12,
        options: "Ngāti Mea\n".repeat(talls[at].options),
      },
    ],
  }))

  // This is the number of the question that's being read, or 0 in a heading.
  var current = 0, begun = 0
  form = Form(Survey { ..survey, paper, sides, has_whole_sheets })
  for face in faces_of(form).filter(it => it.piece.column == 1) {
    expect face.piece.head_room + height_of(rows_on(face)) + foot_room <= face.piece.height
    for at, line in read_rows(rows_on(face)) {
      opening = "A{current} ({current}) Why{current}?"
      if line == "Heading" {
        current = 0
      } else if line == "A{begun + 1} ({begun + 1}) Why{begun + 1}?" {
        begun += 1
        current = begun
      } else if at == 0 and current > 0 {
        is_cut = (talls[current - 1].prompt_lines else 0) > 15
        expect line.starts_with(opening) and line.ends_with("…") == is_cut
        expect not read_rows(face.rows()).is_empty()
      } else {
        expect not line.contains("Why")
      }
    }
  }

  expect begun == 3
}
