// Writes the consent page and the participant's copy, from the parts that are really on the form.
import ./galley {
  Galley, boxes_at, boxes_width, indent, left_edge, offered, right_edge_of, side_by_side,
}
import ./labels { consent_label, copy_label, letter_for }
import ./paper { Mark }
import ./pieces { Column }
import ./plan { Part, distinct }
import ./signs { Sign, is_not_words, signs_on, wrapped }
import ./survey { Custodian, Purpose, Survey }

const widest_boxes = 60

// One choice for each purpose, numbered from 1, and nothing else to tick.
pub spec fn choices(survey: Survey, purposes: [Purpose]) -> [Sign] {
  // Whatever the wording, no two purposes share their boxes, and none goes without.
  claim result.filter(is_not_words)
    == range_list(0, purposes.size).flat_map(at => [Sign.number(at + 1), :box, :box])

  last = purposes.last() else return []
  choices(survey, purposes[..purposes.size - 1]) + choice(survey, last, purposes.size)
}

// The purpose's number and its words, with a box for Yes and a box for No.
spec fn choice(survey: Survey, purpose: Purpose, number: Int) -> [Sign] {
  opaque

  claim result.filter(is_not_words) == [Sign.number(number), :box, :box]

  answers: List<Text> = [survey.say(:yes), survey.say(:no)]
  (right_edge, width) = (right_edge_of(survey.paper), boxes_width(answers))
  [Sign.number(number)]
    + if width > widest_boxes {
      wrapped(purpose.words, :strong, right_edge - indent) + offered(answers, right_edge)
    } else {
      side_by_side(answers) + wrapped(purpose.words, :strong, right_edge - indent - width - 5)
    }
}

pub fn consent_page(survey: Survey, purposes: [Purpose], parts: [Part]) -> Column {
  claim result.holder is :consent_keeper and result.is_unmixed() and result.stands_alone
  claim result.head_room == consent_label(survey).head_room(survey.paper)
  claim signs_on(result.rows) == choices(survey, purposes)

  var galley = Galley(survey.paper)
  for line in consent_label(survey).overflow(survey.paper) { set_paragraph(edit galley, line) }
  set_opening(edit galley, survey)
  set_paragraph(edit galley, survey.say(:comes_apart))
  set_paragraph(edit galley, survey.say(:separate_choices))
  set_choices(edit galley, survey, purposes, parts)
  Column {
    holder: :consent_keeper,
    rows: galley.rows_for(:consent_keeper),
    stands_alone: true,
    head_room: consent_label(survey).head_room(survey.paper),
  }
}

pub fn participant_copy(survey: Survey, purposes: [Purpose], parts: [Part]) -> Column {
  claim result.holder is :participant and result.is_unmixed() and result.stands_alone
  claim result.head_room == copy_label(survey).head_room(survey.paper)
  claim signs_on(result.rows) == choices(survey, purposes)

  var galley = Galley(survey.paper)
  set_opening(edit galley, survey)
  set_paragraph(edit galley, survey.say(:own_record))
  set_choices(edit galley, survey, purposes, parts)
  set_custodians(edit galley, survey, parts)
  Column {
    holder: :participant,
    rows: galley.rows_for(:participant),
    stands_alone: true,
    head_room: copy_label(survey).head_room(survey.paper),
  }
}

fn set_opening(edit galley: Galley, survey: Survey) {
  claim galley.signs() == old galley.signs() and galley.right_edge == old galley.right_edge

  galley.write(survey.title, :title)
  galley.skip(2)
  for paragraph in survey.introduction.lines() {
    if not paragraph.is_blank() { set_paragraph(edit galley, paragraph) }
  }
}

fn set_paragraph(edit galley: Galley, text: Str) {
  claim galley.signs() == old galley.signs() and galley.right_edge == old galley.right_edge

  galley.begin_group()
  galley.write(text, :body)
  galley.skip(3)
}

fn set_choices(edit galley: Galley, survey: Survey, purposes: [Purpose], parts: [Part]) {
  proved require galley.right_edge == right_edge_of(survey.paper)
  claim galley.signs() == old galley.signs() + choices(survey, purposes)

  for at, purpose in purposes {
    invariant galley.signs() == old galley.signs() + choices(survey, purposes[..at])
    invariant galley.right_edge == old galley.right_edge

    galley.begin_group()
    set_rule(edit galley)
    set_choice(edit galley, survey, purpose, at + 1)
    for index, part in parts {
      set_use(edit galley, survey, purpose, part, letter_for(index))
    }

    galley.skip(2)
  }
}

fn set_rule(edit galley: Galley) {
  galley.add(5, [:writing_line(left_edge, 1, galley.right_edge - left_edge)])
}

// The purpose, with boxes for Yes and No at its right, or below it if their words are long.
fn set_choice(edit galley: Galley, survey: Survey, purpose: Purpose, number: Int) {
  proved require galley.right_edge == right_edge_of(survey.paper)
  claim galley.signs() == old galley.signs() + choice(survey, purpose, number)
  claim galley.right_edge == old galley.right_edge

  answers: List<Text> = [survey.say(:yes), survey.say(:no)]
  width = boxes_width(answers)
  badge: List<Mark> = [:purpose_number(left_edge, 0, number)]
  if width > widest_boxes {
    galley.write(purpose.words, :strong, from: indent, beside: badge)
    return galley.offer(answers)
  }

  beside = badge + boxes_at(galley.right_edge - width, answers)
  galley.write(purpose.words, :strong, from: indent, beside: beside, keep_clear: width + 5)
}

// What one part asks for a purpose, who keeps that, and for how long.
fn set_use(edit galley: Galley, survey: Survey, purpose: Purpose, part: Part, letter: Str) {
  claim galley.signs() == old galley.signs() and galley.right_edge == old galley.right_edge

  var numbers = List<Text>(), asked = 0
  for section in part.sections {
    (first, last) = (asked + 1, asked + section.block.questions.size)
    asked = last
    if section.purpose != purpose { continue }
    range = if first == last { "{letter}{first}" } else { "{letter}{first}–{letter}{last}" }
    numbers.push("{section.block.title} ({range})")
  }

  if numbers.is_empty() { return }
  galley.skip(2)
  galley.write("{survey.say(:part)} {letter}: {numbers.join(", ")}", :body, from: indent)
  galley.write("{survey.say(:kept_by)}: {part.care.custodian.name}", :note, from: indent)
  galley.write("{survey.say(:how_long)}: {part.keeping()}", :note, from: indent)
}

fn set_custodians(edit galley: Galley, survey: Survey, parts: [Part]) {
  claim galley.signs() == old galley.signs() and galley.right_edge == old galley.right_edge

  galley.begin_group()
  set_rule(edit galley)
  galley.write(survey.say(:who_has_what), :heading)
  galley.write(survey.say(:withdrawing), :body)
  for at, custodian in custodians_of(survey, parts) {
    if at > 0 { galley.begin_group() }
    galley.skip(3)
    galley.write("{custodian.name} ({holdings(survey, custodian, parts).join(", ")})", :subheading)
    galley.write(custodian.contact, :body)
  }
}

// Everyone who gets a piece of the form, including whoever keeps the consent page.
pub fn custodians_of(survey: Survey, parts: [Part]) -> List<Custodian> {
  claim every custodian: Custodian {
    result.has(custodian)
      == (survey.custodian(survey.consent_keeper) == custodian
        or any part in parts { part.care.custodian == custodian })
  }

  var all = parts.map(part => part.care.custodian)
  if survey.custodian(survey.consent_keeper) is some(keeper) { all.push(keeper) }
  distinct(all)
}

pub fn holdings(survey: Survey, custodian: Custodian, parts: [Part]) -> List<Text> {
  var held = List<Text>()
  for index, part in parts {
    if part.care.custodian == custodian { held.push("{survey.say(:part)} {letter_for(index)}") }
  }

  if survey.consent_keeper == custodian.id { held.push(survey.say(:consent_title)) }
  held
}
