// The list of question blocks, where each gets its purpose, custodian and keeping period.
import icons { Icon }
import extra/sortable { Sortable }
import ./assigning { CustodianField, KeepingField, PurposeField }
import ./draft
import ./example { example }
import ./hues { custodian_hue }
import ./navigation
import ./questions { Questions }
import ./rules/edits
import ./rules/problems { gaps_in, list_gaps }
import ./rules/survey { Block }
import ./switching

fn add_block() {
  navigation.show_block(edits.next_block_id(draft.survey))
  draft.change(it => edits.add_block(edit it))
  Window.focus("block-title")
}

fn remove_block(id: Int) {
  draft.change(it => it.blocks.retain(block => block.id != id))
  Window.focus("add-block")
}

pub view Blocks() {
  <label class="title">
    "Survey title"
    <input
      id="survey-title"
      value={draft.survey.title}
      on.input={draft.change(it => it.title = value, field: "title")}
    />
  </label>
  <p class="lead">
    "Give each block a purpose, a custodian and a keeping period. The tear-off parts and the "
    "consent page follow from those."
  </p>
  if draft.survey.blocks.is_empty() {
    <p class="empty">"There are no questions yet. Begin with a block."</p>
  }
  <Sortable
    class="blocks"
    label="Blocks"
    items={draft.survey.blocks}
    id={block => block.id}
    name={block => block.name()}
    by_handle_only
    on.move={draft.change(it => value.apply(edit it.blocks, block => block.id))}
  >
    view row(block) { <BlockCard block={block}/> }
  </Sortable>
  <button id="add-block" class="add" on.click={add_block()}>
    <Icon name={icons.plus}/>"Add a block"
  </button>
  <ExampleNotice/>
}

// It goes at the first change, so it's below the list, where that moves nothing.
view ExampleNotice() {
  if draft.is_lost {
    <p class="alert warning" role="alert">
      "The survey that this browser saved can't be read, so here is the example."
    </p>
  } else if draft.survey == example {
    <p class="notice">
      <span>"This is a made-up example to try. What you write stays in this browser."</span>
      <button class="primary" on.click={switching.start_afresh()}>"Start your own"</button>
    </p>
  }
}

view BlockCard(block: Block) {
  live is_open = navigation.open_block == block.id
  live gaps = gaps_in(draft.survey, block)

  <div class="block" data-hue={custodian_hue(draft.survey, block.custodian)}>
    <button
      class="plain summary"
      aria-label="Edit {block.name()}"
      aria-expanded={@is_open}
      on.click={navigation.show_block(if @is_open { none } else { block.id })}
    >
      <span class="part-letter">{draft.form.letter_of(block) else "?"}</span>
      <span class="about">
        <b>{block.name()}</b>
        if @gaps.is_empty() {
          <small>{summary(block, draft.survey.custodian(block.custodian)?.name else "")}</small>
        } else {
          <small class="warning">"Needs {list_gaps(@gaps)}"</small>
        }
      </span>
      <Icon name={if @is_open { icons.chevron_up } else { icons.chevron_down }}/>
    </button>
    if @is_open { <BlockFields block={block}/> }
  </div>
}

fn summary(block: Block, custodian: Str) -> Text {
  "{block.questions.size.with_noun("question", "questions")} · {custodian} · {block.keeping}"
}

view BlockFields(block: Block) {
  <div class="fields">
    <label>
      "Block title"
      <input
        id="block-title"
        value={block.title}
        on.input={draft.change_block(block.id, it => it.title = value, field: "title")}
      />
    </label>
    <PurposeField block={block}/>
    <CustodianField block={block}/>
    <KeepingField block={block}/>
    <Questions block={block}/>
    <footer>
      <button class="ghost small danger" on.click={remove_block(block.id)}>
        <Icon name={icons.trash_2}/>"Remove this block"
      </button>
    </footer>
  </div>
}
