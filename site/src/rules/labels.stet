// The label at the top of each side of each piece, which says where it goes.
import ./galley { indent, right_margin }
import ./lettering { first_lines, wrap }
import ./paper { Holder, Paper, Style }
import ./pieces { HeadRoom, least_head_room }
import ./plan { Part }
import ./survey { Survey }

pub const code_width = 44

// A title and a detail each get this many, which still leaves room on a side for the tallest row.
const most_label_lines = 10

// Only the parts that hold answers have a letter.
pub data Label { letter: Text = "", title: Text, detail: Text }

// Whether the label sends a piece to this holder, by the name that the survey has for them.
pub spec fn Label.names(self, holder: Holder, survey: Survey) -> Bool {
  match holder {
    :custodian(id) => survey.custodian(id) is some(custodian)
      and @title == "{survey.say(:kept_by)}: {custodian.name}"
    :consent_keeper => @title == survey.say(:consent_title)
      and if survey.custodian(survey.consent_keeper) is some(keeper) {
        @detail == "{survey.say(:kept_by)}: {keeper.name}"
      }
    :participant => @title == survey.say(:copy_title)
  }
}

pub spec fn Label.is_for(self, part: Part, index: Int, survey: Survey) -> Bool {
  @letter == letter_for(index)
    and @names(:custodian(part.care.custodian.id), survey)
    and @detail == "{survey.say(:how_long)}: {part.keeping()}"
}

// Parts are lettered like a spreadsheet's columns, so Z is followed by AA.
pub fn letter_for(index: Int) -> Text {
  last = "{Char(u8(65 + index % 26))}"
  if index < 26 { last } else { "{letter_for(index / 26 - 1)}{last}" }
}

// A label for each column: the consent page, then each part, and then the copy.
pub fn labels_of(survey: Survey, parts: [Part]) -> List<Label> {
  proved require every part in parts {
    survey.custodian(part.care.custodian.id) == part.care.custodian
  }

  claim result.size == parts.size + 2
  claim result[0] == consent_label(survey) and result[parts.size + 1] == copy_label(survey)
  claim result[0].names(:consent_keeper, survey)
    and result[parts.size + 1].names(:participant, survey)
  claim every at, part in parts { result[at + 1].is_for(part, at, survey) }

  part_labels = List.filled_by(parts.size, at => label_for(parts[at], at, survey))
  [consent_label(survey)] + part_labels + [copy_label(survey)]
}

pub fn label_for(part: Part, index: Int, survey: Survey) -> Label {
  Label {
    letter: letter_for(index),
    title: "{survey.say(:kept_by)}: {part.care.custodian.name}",
    detail: "{survey.say(:how_long)}: {part.keeping()}",
  }
}

pub fn consent_label(survey: Survey) -> Label {
  keeper = survey.custodian(survey.consent_keeper)?.name else "…"
  Label { title: survey.say(:consent_title), detail: "{survey.say(:kept_by)}: {keeper}" }
}

pub fn copy_label(survey: Survey) -> Label {
  Label { title: survey.say(:copy_title), detail: survey.say(:take_home) }
}

fn label_width(paper: Paper) -> Int { paper.width - right_margin - code_width - indent - 3 }

// A label as it's printed. Every side of a piece has all of it, since a part's sheets are loose.
pub data LabelLines { title: List<Text>, detail: List<Text> }

pub fn Label.lines(self, paper: Paper) -> LabelLines {
  LabelLines {
    title: first_lines(@title, :strong, label_width(paper), most_label_lines),
    detail: first_lines(@detail, :note, label_width(paper), most_label_lines),
  }
}

// The least head room has space for one line of the title, and one of the detail.
pub fn Label.head_room(self, paper: Paper) -> HeadRoom {
  lines = @lines(paper)
  least_head_room
    + (lines.title.size - 1) * Style.strong.leading
    + (lines.detail.size - 1) * Style.note.leading
}

// Whatever was cut short, to be written in full below the label.
pub fn Label.overflow(self, paper: Paper) -> List<Text> {
  var lines = List<Text>()
  if wrap(@title, :strong, label_width(paper)).size > most_label_lines { lines.push(@title) }
  if wrap(@detail, :note, label_width(paper)).size > most_label_lines { lines.push(@detail) }
  lines
}

expect [0, 25, 26, 27, 702].map(letter_for) == ["A", "Z", "AA", "AB", "AAA"]
expect Label { title: "Kept by: …", detail: "Until…" }.overflow(:a4).is_empty()
