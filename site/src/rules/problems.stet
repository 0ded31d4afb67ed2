// What has to be mended before a survey may be printed.
import unicode
import ./consent { custodians_of }
import ./plan { is_ready, parts_of, purposes_in_use, sections_of }
import ./survey { Block, Custodian, Survey, as_read, has_words, is_visible }
import ./wording { Phrase }

pub table Gap | wanted: Str {
  title       | "a title"
  purpose     | "a purpose"
  custodian   | "a custodian"
  keeping     | "a keeping period"
  questions   | "a question"
  prompt      | "words for each question"
  options     | "something to tick for each question that has boxes"
}

pub type Problem =
  | no_title
  | no_blocks
  | no_consent_keeper
  | unfinished(block: Block)
  | no_contact(custodian: Custodian)
  | twin_custodians(name: Text)
  | twin_purposes(words: Text)
  | twin_answers
  | wordless(phrase: Phrase)
  | reversed(phrase: Phrase)

spec fn is_finished(survey: Survey, block: Block) -> Bool {
  opaque

  is_ready(survey, block) and has_words(block.title) and every question in block.questions {
    has_words(question.prompt)
      and (question.kind is :written | :drawing or not question.option_list().is_empty())
  }
}

pub fn gaps_in(survey: Survey, block: Block) -> List<Gap> {
  claim result.is_empty() == is_finished(survey, block)

  var gaps = List<Gap>()
  if not has_words(block.title) { gaps.push(:title) }
  if survey.purpose(block.purpose) is none { gaps.push(:purpose) }
  if survey.custodian(block.custodian) is none { gaps.push(:custodian) }
  if not has_words(block.keeping) { gaps.push(:keeping) }
  if block.questions.is_empty() { gaps.push(:questions) }
  if block.questions.any(it => not it.is_worded()) { gaps.push(:prompt) }
  if block.questions.any(it => it.has_boxes() and it.option_list().is_empty()) {
    gaps.push(:options)
  }

  gaps
}

pub fn problems_of(survey: Survey) -> List<Problem> {
  // Just these things stop a survey from being printed. What reads the same is only tested.
  claim result.is_empty()
    == (has_words(survey.title)
      and not survey.blocks.is_empty()
      and (every block in survey.blocks { is_finished(survey, block) })
      and survey.custodian(survey.consent_keeper) is not none
      and can_all_be_reached(survey)
      and has_no_wordless(survey)
      and not is_reversed(survey)
      and twins_in(survey).is_empty())

  // That's the rule, and the next two are harms that it has to prevent. Whatever the wording, a
  // participant can tell the box that agrees from the box that refuses.
  claim if result.is_empty() { survey.say(:yes) != survey.say(:no) }

  // Nothing that the organizers can see under Wording gives way to the English.
  claim if result.is_empty() {
    every phrase, own in survey.own_wording {
      if is_visible(own) { survey.say(phrase) == unicode.trim(own) }
    }
  }

  var problems = List<Problem>()
  if not has_words(survey.title) { problems.push(:no_title) }
  if survey.blocks.is_empty() { problems.push(:no_blocks) }
  for at, block in survey.blocks {
    invariant problems.is_empty()
      == (has_words(survey.title)
        and not survey.blocks.is_empty()
        and every earlier in survey.blocks[..at] { is_finished(survey, earlier) })

    if not gaps_in(survey, block).is_empty() { problems.push(:unfinished(block)) }
  }

  if survey.custodian(survey.consent_keeper) is none { problems.push(:no_consent_keeper) }
  problems + missing_contacts(survey) + wording_problems(survey) + twins_in(survey)
}

// The keeper of the consent page, and of each block that's on the form, has contact details.
spec fn can_all_be_reached(survey: Survey) -> Bool {
  (if survey.custodian(survey.consent_keeper) is some(keeper) { has_words(keeper.contact) })
    and every block in survey.blocks {
      if is_ready(survey, block) and survey.custodian(block.custodian) is some(keeper) {
        has_words(keeper.contact)
      }
    }
}

fn missing_contacts(survey: Survey) -> List<Problem> {
  claim result.is_empty() == can_all_be_reached(survey)

  sections = sections_of(survey)
  parts = parts_of(sections)
  prove if can_all_be_reached(survey) {
    every section in sections { has_words(section.custodian.contact) }
  }

  custodians_of(survey, parts)
    .filter(custodian => not has_words(custodian.contact))
    .map(custodian => Problem.no_contact(custodian))
}

spec fn has_no_wordless(survey: Survey) -> Bool {
  every phrase: Phrase {
    if survey.own_wording.get(phrase) is some(own) and is_visible(own) { has_words(own) }
  }
}

// The box that agrees reads as the English "No", or the one that refuses as "Yes".
spec fn is_reversed(survey: Survey) -> Bool {
  as_read(survey.say(:yes)) == as_read("No") or as_read(survey.say(:no)) == as_read("Yes")
}

fn wording_problems(survey: Survey) -> List<Problem> {
  claim result.is_empty() == (has_no_wordless(survey) and not is_reversed(survey))

  var problems = Phrase.all
    .filter(
      it => survey.own_wording.get(it) is some(own) and not has_words(own) and is_visible(own)
    )
    .map(phrase => Problem.wordless(phrase))
  if as_read(survey.say(:yes)) == as_read(Phrase.no.usual) { problems.push(:reversed(:yes)) }
  if as_read(survey.say(:no)) == as_read(Phrase.yes.usual) { problems.push(:reversed(:no)) }
  problems
}

// Twins are two custodians, two purposes, or a Yes and a No, that a reader couldn't tell apart.
fn twins_in(survey: Survey) -> List<Problem> {
  sections = sections_of(survey)
  names = custodians_of(survey, parts_of(sections)).map(custodian => custodian.name)
  purposes = purposes_in_use(sections).map(purpose => purpose.words)
  var twins = repeats(names).map(name => Problem.twin_custodians(name))
    + repeats(purposes).map(words => Problem.twin_purposes(words))
  if as_read(survey.say(:yes)) == as_read(survey.say(:no)) { twins.push(:twin_answers) }
  twins
}

// Each text that reads the same as an earlier one.
fn repeats(texts: [Text]) -> List<Text> {
  var counts = Map<Text, Int>(), repeated = List<Text>()
  for text in texts {
    edit count = counts.get_or_insert(as_read(text), 0)
    count += 1
    if count == 2 { repeated.push(unicode.trim(text)) }
  }

  repeated
}

pub fn Problem.explain(self, survey: Survey) -> Text {
  match self {
    :no_title => "The survey needs a title."
    :no_blocks => "The survey needs a block of questions."
    :no_consent_keeper => "Choose who keeps the consent page."
    :unfinished(block) => "“{block.name()}” needs {list_gaps(gaps_in(survey, block))}."
    :no_contact(custodian) => "“{unicode.trim(custodian.name)}” needs contact details."
    :twin_custodians(name) => "Two custodians are both called “{name}”."
    :twin_purposes(words) => "Two purposes both say “{words}”."
    :twin_answers => "The boxes for Yes and No both say “{survey.say(:no)}”."
    :wordless(phrase) => "The wording for “{phrase.usual}” needs words."
    :reversed(phrase) =>
      "The box for {phrase.usual} says “{survey.say(phrase)}”, which is the opposite."
  }
}

pub fn list_gaps(gaps: [Gap]) -> Text {
  var wanted = gaps.map(gap => gap.wanted)
  last = wanted.pop() else return "nothing"
  if wanted.is_empty() { last } else { "{wanted.join(", ")} and {last}" }
}
