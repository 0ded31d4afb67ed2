// Small surveys for the tests of the rules.
import ./paper { Row }
import ./survey { Block, Custodian, Purpose, Question, Survey }

pub fn block(id: Int, purpose: Int?, custodian: Int?, keeping: Str = "A year") -> Block {
  questions: List<Question> = [Question { id: 1, prompt: "Question of block {id}" }]
  Block { id, title: "Block {id}", purpose, custodian, keeping, questions }
}

// Purposes and custodians 1 to 3 have words, and the fourth of each is still blank.
pub fn survey_of(blocks: List<Block>) -> Survey {
  Survey {
    title: "A survey",
    consent_keeper: 1,
    custodians: List.filled_by(3, i => Custodian {
      id: i + 1,
      name: "Custodian {i + 1}",
      contact: "Ring {i + 1}",
    }) + [Custodian { id: 4 }],
    purposes: List.filled_by(3, i => Purpose { id: i + 1, words: "Purpose {i + 1}" })
      + [Purpose { id: 4, words: " " }],
    blocks,
  }
}

// Each row that has words or boxes, as a line of text. A purpose's number is in parentheses.
pub fn read_rows(rows: [Row]) -> List<Text> {
  rows
    .filter(row => not row.marks.is_empty())
    .map(
      row => row.marks
        .map(mark => match mark {
          :words(_, _, _, text) => text
          :tick_box(_, _) => "[ ]"
          :writing_line(_, _, _) => "___"
          :frame(_, _, _, height) => "frame of {height}"
          :purpose_number(_, _, number) => "({number})"
        })
        .join(" ")
    )
}
