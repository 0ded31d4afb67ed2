import ./fixtures { block, survey_of }
import ./labels { letter_for }
import ./sheets { Sheet }
import ./survey { Block, Question }

test "an edition has the purposes in use, and each part's custodian, period and questions" {
  blocks: List<Block> = [block(1, 3, 2), block(2, 1, 1), block(3, 1, 2), block(4, 3, 2, "A day")]
  expect edition_of(Form(survey_of(blocks))) == Edition {
    title: "A survey",
    purposes: ["Purpose 3", "Purpose 1"],
    parts: [
      PrintedPart { custodian: "Custodian 2", keeping: "A year", questions: [1, 2] },
      PrintedPart { custodian: "Custodian 1", keeping: "A year", questions: [2] },
      PrintedPart { custodian: "Custodian 2", keeping: "A day", questions: [1] },
    ],
  }
}

test "spacing, paper, contacts and a question's words don't make another edition" {
  survey = survey_of([block(1, 1, 1)])
  var changed = copy survey
  changed.title = " A  survey "
  changed.paper = :letter
  changed.custodians[0].contact = "Write to us"
  changed.blocks[0].questions[0].prompt = "In other words"
  expect edition_of(Form(changed)) == edition_of(Form(survey))
  changed.blocks[0].questions.push(Question { id: 2, prompt: "And another" })
  expect edition_of(Form(changed)) != edition_of(Form(survey))
}

type Few = Int where 1 <= it <= 3

// Each question's name on the paper, with the number that's printed beside it.
fn named_questions(sheets: [Sheet]) -> List<(Text, Int)> {
  var named = List<(Text, Int)>()
  for strip in sheets.flat_map(sheet => sheet.strips) {
    for row in strip.piece.front + strip.piece.back {
      if row.marks is [:words(_, _, :note, name), :purpose_number(_, _, number), ..] {
        named.push((name, number))
      }
    }
  }

  named.sorted()
}

test "an edition gives each question the purpose that's printed beside it" (
  shapes: [(Few, Few, Few, Bool); 5],
) {
  var blocks = List<Block>()
  for at, (purpose, custodian, count, is_brief) in shapes {
    questions = List.filled_by(count, id => Question { id, prompt: "Why?" })
    keeping = if is_brief { "A day" } else { "A year" }
    blocks.push(Block { ..block(at, purpose, custodian, keeping), questions })
  }

  form = Form(survey_of(blocks))
  var remembered = List<(Text, Int)>()
  for index, part in edition_of(form).parts {
    for at, number in part.questions { remembered.push(("{letter_for(index)}{at + 1}", number)) }
  }

  expect remembered.sorted() == named_questions(form.sheets)
}
