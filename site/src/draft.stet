// The survey that's being worked on. It's saved in the browser at each change.
import router
import storage
import extra/undo
import ./example { example }
import ./rules/edits
import ./rules/files { read_stored }
import ./rules/form { Form }
import ./rules/problems { problems_of }
import ./rules/survey { Block, Survey }

var history = undo.History<Survey>.new(max_steps: 200)

// The field that was typed in last, if nothing else has happened since.
var typing_in: Text? = none

// Undo mustn't erase another tab's work.
live saved = storage.slot(
  "survey",
  example,
  from_text: read_stored,
  area: :unsent,
  on.outside_change: forget_history(),
)

pub live survey = @saved.value
pub live is_lost = @saved.is_unreadable
pub live is_unsaved = @saved.has_failed
pub live form = Form(@survey)
pub live problems = problems_of(@survey)
pub live can_undo = @history.can_undo()
pub live can_redo = @history.can_redo()

task guard_unsaved_work {
  run while @is_unsaved

  await router.ask_before_leaving("Leave without your latest changes?")
}

// Changes that name the same `field`, one after another, are undone together.
pub fn change(make_change: fn(edit Survey), field: Text? = none) {
  var changed = copy @survey
  make_change(edit changed)
  if changed == @survey { return }

  if field is none or field != @typing_in { @history.record(@survey) }
  @typing_in = field
  @saved.set(changed)
}

pub fn change_block(id: Int, make_change: fn(edit Block), field: Text? = none) {
  change(
    it => edits.change_block(edit it, id, make_change),
    field: field.map(name => "block {id} {name}"),
  )
}

pub fn undo_change() {
  var earlier = copy @survey
  if @history.undo(edit earlier) { @saved.set(earlier) }
  @typing_in = none
}

pub fn redo_change() {
  var later = copy @survey
  if @history.redo(edit later) { @saved.set(later) }
  @typing_in = none
}

fn forget_history() {
  @history.clear()
  @typing_in = none
}
