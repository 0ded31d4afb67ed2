// The people who keep the answers.
import icons { Icon }
import widgets/toasts
import ./draft
import ./hues { custodian_hue }
import ./rules/consent { holdings }
import ./rules/edits
import ./rules/survey { Custodian, has_words }

fn add_custodian() {
  id = edits.next_custodian_id(draft.survey)
  draft.change(it => it.custodians.push(Custodian { id }))
  Window.focus("custodian-{id}")
}

fn remove_custodian(id: Int) {
  left_without = draft.survey.blocks.count(block => block.custodian == id)
  draft.change(it => edits.remove_custodian(edit it, id))
  if left_without > 0 {
    toasts.show(
      "{left_without.with_noun("block needs", "blocks need")} another custodian.",
      kind: :warning,
    )
  }

  Window.focus("add-custodian")
}

pub view Custodians() {
  <p class="lead">
    "No piece of paper holds answers for two custodians, on its front or its back."
  </p>
  for at, custodian in draft.survey.custodians {
    <CustodianCard custodian={custodian} number={at + 1}/>
  }
  <button id="add-custodian" class="add" on.click={add_custodian()}>
    <Icon name={icons.plus}/>"Add a custodian"
  </button>
  <label>
    "Who keeps the consent page?"
    <select
      id="consent-keeper"
      value={draft.survey.consent_keeper}
      on.change={draft.change(it => it.consent_keeper = value)}
    >
      <CustodianOptions/>
    </select>
  </label>
  <p class="lead">
    "It has ticks and the form's code, but no name. The other custodians ask its keeper what was "
    "agreed, before they use an answer."
  </p>
}

pub view CustodianOptions() {
  <option value="">"Choose a custodian…"</option>
  for custodian in draft.survey.custodians {
    <option value={custodian.id}>
      {if has_words(custodian.name) { custodian.name } else { "(No name yet)" }}
    </option>
  }
}

view CustodianCard(custodian: Custodian, number: Int) {
  live held = holdings(draft.survey, custodian, draft.form.parts)

  fn change(make_change: fn(edit Custodian), field: Str) {
    draft.change(
      it => edits.change_custodian(edit it, custodian.id, make_change),
      field: "custodian {custodian.id} {field}",
    )
  }

  <div class="entry" data-hue={custodian_hue(draft.survey, custodian.id)}>
    <input
      id="custodian-{custodian.id}"
      aria-label="Name of custodian {number}"
      placeholder="A person or a group"
      value={custodian.name}
      on.input={change(it => it.name = value, "name")}
    />
    <textarea
      id="contact-{custodian.id}"
      rows="1"
      aria-label="How to reach custodian {number}"
      placeholder="How participants can reach them"
      value={custodian.contact}
      on.input={change(it => it.contact = value, "contact")}
    ></textarea>
    <footer>
      <small>
        if @held.is_empty() { "Keeps nothing yet." } else { "Keeps: " <b>{@held.join(", ")}</b> }
      </small>
      <button
        class="ghost icon"
        aria-label="Remove custodian {number}"
        data-tip="Remove"
        on.click={remove_custodian(custodian.id)}
      >
        <Icon name={icons.trash_2}/>
      </button>
    </footer>
  </div>
}
