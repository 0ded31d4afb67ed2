// The questions of one block.
import icons { Icon }
import extra/sortable { Sortable }
import widgets/menus { Menu, MenuItem }
import ./draft
import ./rules/edits { Starter }
import ./rules/survey { Block, Kind, Question, most_lines }

fn add_question(block: Block, starter: Starter) {
  id = edits.next_question_id(block)
  draft.change_block(block.id, it => it.questions.push(starter.question(id)))
  Window.focus("prompt-{id}")
}

pub view Questions(block: Block) {
  <h3>"Questions"</h3>
  <Sortable
    class="questions"
    label="Questions"
    items={block.questions}
    id={question => question.id}
    name={question => if question.is_worded() { question.prompt } else { "Blank question" }}
    by_handle_only
    on.move={draft.change_block(
      block.id,
      it => value.apply(edit it.questions, question => question.id),
    )}
  >
    view row(question) { <QuestionFields block={block} question={question}/> }
  </Sortable>
  <Menu id="add-question" class="add">
    view label() { <Icon name={icons.plus}/>"Add a question" }
    for starter in Starter.all {
      <MenuItem on.click={add_question(block, starter)}>{starter.label}</MenuItem>
    }
  </Menu>
}

view QuestionFields(block: Block, question: Question) {
  live number = 1 + (block.questions.find_where(it => it.id == question.id) else 0)

  fn change(make_change: fn(edit Question), field: Str) {
    draft.change_block(
      block.id,
      it => edits.change_question(edit it, question.id, make_change),
      field: "question {question.id} {field}",
    )
  }

  fn remove() {
    draft.change_block(block.id, it => it.questions.retain(other => other.id != question.id))
    Window.focus("add-question")
  }

  <div class="question">
    <textarea
      id="prompt-{question.id}"
      class="prompt"
      rows="1"
      aria-label="Question {@number}"
      placeholder="What do you want to ask?"
      value={question.prompt}
      on.input={change(it => it.prompt = value, "prompt")}
    ></textarea>
    <div class="settings">
      <select
        aria-label="Kind of question {@number}"
        value={question.kind}
        on.change={change(it => it.kind = value, "kind")}
      >
        for kind in Kind.all { <option value={kind.name}>{kind.label}</option> }
      </select>
      if not question.has_boxes() {
        <select
          aria-label="Room for question {@number}"
          value={question.lines}
          on.change={change(it => it.lines = value, "lines")}
        >
          for lines in 1..=most_lines {
            <option value={lines}>{lines.with_noun("line", "lines")}</option>
          }
        </select>
      }
      <button
        class="ghost icon"
        aria-label="Remove question {@number}"
        data-tip="Remove"
        on.click={remove()}
      >
        <Icon name={icons.trash_2}/>
      </button>
    </div>
    if question.has_boxes() {
      <textarea
        aria-label="Options for question {@number}"
        placeholder="Put each option on its own line"
        value={question.options}
        on.input={change(it => it.options = value, "options")}
      ></textarea>
    }
  </div>
}
