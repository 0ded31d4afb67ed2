import ./fixtures { block, read_rows, survey_of }
import ./paper { Holder, Paper, Sides }
import ./plan { distinct }
import ./survey { Kind, LineCount, Question }

type Choice = Int where 1 <= it <= 4

// A block to generate. The fourth purpose and custodian are blank, so some blocks are unfinished.
data Sketch {
  purpose: Choice,
  custodian: Choice,
  is_kept_long: Bool,
  questions: List<(Kind, LineCount)>,
}

// Each question's words say who it's for and why, so the paper can be checked by reading it.
fn sketched(sketches: [Sketch], paper: Paper, sides: Sides) -> Survey {
  blocks = List.filled_by(sketches.size, id => {
    sketch = sketches[id]
    prompt = "Q for {sketch.custodian} because {sketch.purpose}"
    questions = sketch.questions.map(((kind, lines)) => Question {
      id,
      prompt,
      kind,
      lines,
      options: "Yes\nNo",
    })

    keeping = if sketch.is_kept_long { "Always" } else { "A year" }
    Block { ..block(id, sketch.purpose, sketch.custodian, keeping: keeping), questions }
  })

  Survey { ..survey_of(blocks), paper, sides }
}

fn lines_held_by(form: Form, holder: Holder) -> List<Text> {
  form.sheets
    .flat_map(sheet => sheet.strips)
    .filter(strip => strip.piece.holder == holder)
    .flat_map(strip => read_rows(strip.piece.front + strip.piece.back))
}

test "read as paper, any form keeps its custodians apart and asks consent for just what it asks" (
  sketches: List<Sketch>,
  paper: Paper,
  sides: Sides,
) {
  form = Form(sketched(sketches, paper, sides))
  ready = sketches.filter(it => it.purpose < 4 and it.custodian < 4 and not it.questions.is_empty())
  for id in 1..=3 {
    asked = lines_held_by(form, :custodian(id)).filter(line => line.contains("Q for"))
    expect asked.all(line => line.contains("Q for {id}"))
    expect asked.size == ready.filter(it => it.custodian == id).sum(it => it.questions.size)

    is_used = ready.any(it => it.purpose == id)
    for holder in [Holder.consent_keeper, Holder.participant] {
      choices = lines_held_by(form, holder).filter(line => line.ends_with("[ ] No Purpose {id}"))
      expect choices.size == if is_used { 1 } else { 0 }
    }
  }
}

test "forty purposes each get a Yes and a No, though that takes several sheets" {
  survey = Survey {
    ..survey_of(List.filled_by(40, i => block(i, i, 1 + i % 3))),
    purposes: List.filled_by(40, id => Purpose { id, words: "Purpose {id}" }),
    sides: each(Sides.long_edge, Sides.fronts_only),
  }

  form = Form(survey)
  for holder in [Holder.consent_keeper, Holder.participant] {
    expect lines_held_by(form, holder).filter(line => line.contains("[ ]"))
      == List.filled_by(40, i => "({i + 1}) [ ] Yes [ ] No Purpose {i}")
    expect form.sheets.count(sheet => sheet.strips[0].piece.holder == holder) >= 2
  }
}

test "with thirty custodians, each piece has just the questions of the one that its label names" {
  questions = List.filled_by(30, i => List.filled_by(1 + 2 * i, id => Question {
    id,
    prompt: "For {i}, question {id}",
  }))

  form = Form(Survey {
    ..survey_of(List.filled_by(30, i => Block { ..block(i, 1, i), questions: questions[i] })),
    custodians: List.filled_by(30, id => Custodian { id, name: "Custodian {id}" }),
  })

  expect distinct(form.labels[1..31].map(label => label.letter)).size == 30
  pieces = form.sheets.flat_map(sheet => sheet.strips.map(strip => strip.piece))
  for i in 0..30 {
    letter = form.labels[i + 1].letter
    lines = pieces
      .filter(piece => form.labels[piece.column].title == "Kept by: Custodian {i}")
      .flat_map(piece => read_rows(piece.front + piece.back))
    expect lines.filter(line => line.contains("question"))
      == List.filled_by(1 + 2 * i, id => "{letter}{id + 1} (1) For {i}, question {id}")
  }
}

test "the consent page and the copy each have a sheet to themselves" {
  form = Form(survey_of([block(1, 1, 1), block(2, 1, 2)]))
  expect form.sheets.map(sheet => sheet.strips.map(strip => strip.piece.column))
    == [[0], [1, 2], [3]]
  expect form.labels.map(label => label.letter) == ["", "A", "B", ""] and form.cut_count() == 1
}
