// The reasons for asking, in the organizers' own words.
import icons { Icon }
import widgets/toasts
import ./draft
import ./rules/edits
import ./rules/survey { Purpose }

fn add_purpose() {
  id = edits.next_purpose_id(draft.survey)
  draft.change(it => it.purposes.push(Purpose { id }))
  Window.focus("words-of-purpose-{id}")
}

fn remove_purpose(id: Int) {
  left_without = draft.survey.blocks.count(block => block.purpose == id)
  draft.change(it => edits.remove_purpose(edit it, id))
  if left_without > 0 {
    toasts.show(
      "{left_without.with_noun("block needs", "blocks need")} another purpose.",
      kind: :warning,
    )
  }

  Window.focus("add-purpose")
}

pub view Purposes() {
  <p class="lead">
    "Each purpose that a question is asked for gets its own Yes and No on the consent page. The "
    "others aren't printed."
  </p>
  for at, purpose in draft.survey.purposes { <PurposeCard purpose={purpose} number={at + 1}/> }
  <button id="add-purpose" class="add" on.click={add_purpose()}>
    <Icon name={icons.plus}/>"Add a purpose"
  </button>
}

view PurposeCard(purpose: Purpose, number: Int) {
  live choice = draft.form.purposes.find(purpose)
  live users = draft.form.parts
    .flat_map(part => part.sections)
    .filter(section => section.purpose == purpose)
    .map(section => Text(section.block.name()))

  fn set_words(words: Str) {
    draft.change(
      it => edits.change_purpose(edit it, purpose.id, found => found.words = words),
      field: "purpose {purpose.id}",
    )
  }

  <div class="entry">
    <textarea
      id="words-of-purpose-{purpose.id}"
      rows="1"
      aria-label="Purpose {number}"
      placeholder="To…"
      value={purpose.words}
      on.input={set_words(value)}
    ></textarea>
    <footer>
      if @choice is some(at) {
        <small><b>"Consent choice {at + 1}"</b>", for {@users.join("; ")}"</small>
      } else {
        <small>"Not on the consent page, since nothing on the form is asked for it."</small>
      }
      <button
        class="ghost icon"
        aria-label="Remove purpose {number}"
        data-tip="Remove"
        on.click={remove_purpose(purpose.id)}
      >
        <Icon name={icons.trash_2}/>
      </button>
    </footer>
  </div>
}
