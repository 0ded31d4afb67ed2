// A builder of paper surveys whose parts go to different custodians.
import extra/panes { Pane, Panes }
import widgets/dialog
import widgets/shortcuts { Command }
import widgets/toasts
import widgets/tooltips
import ./draft
import ./editor { Editor }
import ./navigation
import ./press { Printout }
import ./preview { Preview }
import ./records
import ./removal
import ./rules/codes { draw_codes }
import ./rules/job { Job }
import ./rules/register { Register }
import ./top_bar { TopBar }

// Whichever handler prints real forms, their codes are ones that it has drawn, and that the
// register has accepted. That the browser then saved the register is only tested.
claim before Job.with_codes(_, codes) {
  draw_codes(_) returned codes and Register.record(_, _, codes) returned true
}

// Whichever handler saves the register, it has read it first, and has lost nothing that it read,
// unless it has removed just one run, after a yes to a question that gave the number of forms
// whose choices that erases. Even so, it has lost no code or withdrawal.
claim before records.save(next) {
  any records.newest() returned earlier {
    next.remembers(earlier)
      and (next.keeps(earlier)
        or (dialog.confirm returned true and any code: Text {
          next.is_without_run_of(code, earlier)
            and any removal.ask(_, _, recorded, _) returned true {
              recorded == earlier.recorded_in_run_of(code)
            }
        }))
  }
}

// Nothing is withdrawn without asking.
claim before Register.withdraw(_, _, _) { dialog.confirm returned true }

const side_by_side = [
  Pane { label: "Editor", size: 490, least: 360 },
  Pane { label: "Preview", least: 380 },
]

type Shortcut = undo | redo | print

const commands = [
  Command { id: Shortcut.undo, label: "Undo", keys: "mod+z" },
  Command { id: Shortcut.redo, label: "Redo", keys: "mod+shift+z" },
  Command { id: Shortcut.print, label: "Print", keys: "mod+p" },
]

fn run(shortcut: Shortcut) {
  match shortcut {
    :undo => draft.undo_change()
    :redo => draft.redo_change()
    :print => navigation.go_to(:print)
  }
}

view Page() {
  var listener = shortcuts.Listener()

  <div on.keydown={if @listener.press(event, commands) is some(shortcut) { run(shortcut) }}>
    <div class="app">
      <TopBar/>
      <main><Workbench/></main>
      <dialog.ConfirmDialog/>
      <toasts.ToastList/>
      <tooltips.Tooltips/>
    </div>
    <Printout/>
  </div>
}

// On a narrow screen the style sheet stacks these. Drawing them anew would lose what's being typed.
view Workbench() {
  <Panes panes={side_by_side}>
    view pane(index) {
      if index == 0 { <Editor/> } else { <Preview form={draft.form}/> }
    }
  </Panes>
}
