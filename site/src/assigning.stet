// The fields that say why a block is asked, who keeps its answers, and for how long.
import text_search
import unicode
import widgets/combobox { Combobox }
import widgets/dialog { Dialog }
import ./custodians { CustodianOptions }
import ./draft
import ./rules/edits
import ./rules/survey { Block, Custodian, Purpose, has_words }

pub view PurposeField(block: Block) {
  fn assign_new(words: Str) {
    id = edits.next_purpose_id(draft.survey)
    draft.change(it => {
      it.purposes.push(Purpose { id, words })
      edits.change_block(edit it, block.id, found => found.purpose = id)
    })
  }

  <div class="choose-or-add">
    <label>
      "Why is it asked?"
      <select
        value={block.purpose}
        on.change={draft.change_block(block.id, it => it.purpose = value)}
      >
        <option value="">"Choose a purpose…"</option>
        for purpose in draft.survey.purposes {
          <option value={purpose.id}>
            {if has_words(purpose.words) { purpose.words } else { "(No words yet)" }}
          </option>
        }
      </select>
    </label>
    <NewButton
      title="New purpose"
      prompt="What will the answers be used for?"
      on.add={assign_new(value)}
    />
  </div>
}

pub view CustodianField(block: Block) {
  fn assign_new(name: Str) {
    id = edits.next_custodian_id(draft.survey)
    draft.change(it => {
      it.custodians.push(Custodian { id, name })
      edits.change_block(edit it, block.id, found => found.custodian = id)
    })
  }

  <div class="choose-or-add">
    <label>
      "Who keeps the answers?"
      <select
        value={block.custodian}
        on.change={draft.change_block(block.id, it => it.custodian = value)}
      >
        <CustodianOptions/>
      </select>
    </label>
    <NewButton
      title="New custodian"
      prompt="What is the person or group called?"
      on.add={assign_new(value)}
    />
  </div>
}

view NewButton(title: Str, prompt: Str, on.add: Text) {
  var is_asking = false
  var words = ""

  fn add() {
    if not has_words(@words) { return }
    on.add(unicode.trim(@words))
    (@is_asking, @words) = (false, "")
  }

  <button aria-label={title} on.click={@is_asking = true}>"New"</button>
  if @is_asking {
    <Dialog aria-label="Add: {title}" on.close={@is_asking = false}>
      <form on.submit={add()}>
        <h2>{title}</h2>
        <label>{prompt} <input autofocus value={edit @words}/></label>
        <footer>
          <button type="button" on.click={@is_asking = false}>"Cancel"</button>
          <button class="primary" disabled={not has_words(@words)}>"Add"</button>
        </footer>
      </form>
    </Dialog>
  }
}

// It offers the periods that other blocks have, since blocks only share a part if those read the
// same.
pub view KeepingField(block: Block) {
  live offered = edits.keeping_periods(draft.survey).filter(
    period => period != block.keeping.trim() and text_search.contains(period, block.keeping)
  )

  fn set_keeping(words: Str) {
    draft.change_block(block.id, it => it.keeping = words, field: "keeping")
  }

  <label>
    "For how long?"
    <Combobox
      placeholder="In your own words"
      text={block.keeping}
      options={@offered}
      on.input={set_keeping(value)}
      on.pick={set_keeping(value)}
    >
      view row(period) { {period} }
    </Combobox>
  </label>
}
