// Saves and opens backups of the register.
import browser
import locale
import uploads { FileButton }
import ./calendar { today }
import ./records
import ./rules/backup { Refusal, backup_text, open_backup }

type Outcome = opened | unreadable | refused(Refusal) | unsaved

// These outlast the view, since checking the codes against the paper takes a while.
var outcome: Outcome? = none
var brought_back = List<Text>()
var disputed = List<Text>()
var doubtful = List<Text>()

live runs_back = @brought_back.filter(code => records.register.issued.has(code))

fn save_file() {
  Files.download(File([backup_text(records.newest())], "codes-backup-{today()}.json"))
}

action open_file(file: File) {
  queue if running

  @outcome = none
  text = await Files.read_text(file)
  @outcome = if text is some(contents) { add_backup(contents) } else { :unreadable }
}

fn add_backup(text: Str) -> Outcome {
  opened = open_backup(text, records.newest()) catch refusal { return :refused(refusal) }
  if not records.save(opened.register) { return :unsaved }
  @brought_back = opened.brought_back
  @disputed = opened.disputed.sorted()
  @doubtful = opened.doubtful.sorted()
  :opened
}

fn explain(what: Outcome) -> Text {
  match what {
    :opened => "The backup has been added to what was here."
    :unreadable =>
      "That file can't be read, so it's damaged or isn't a backup. Nothing has changed."
    :refused(:survey_file) => "That's a survey's file, and not a backup. Nothing has changed."
    :refused(:other_kind) => "That file isn't a backup from this page. Nothing has changed."
    :refused(:damaged) => "That backup is damaged. Nothing has changed."
    :refused(:clash(code)) => "That backup gives {code} to a different run. Nothing has changed."
    :unsaved =>
      "That backup wasn't saved, since this browser couldn't store it. Nothing has changed."
  }
}

pub view Backups(on.look_up: Text) {
  <h2>"Backup"</h2>
  <p class="lead">
    "A backup has every run, code, choice and withdrawal, so it's for the consent page's keeper alone. Opening one adds to what's here."
  </p>
  <div class="row">
    <button on.click={save_file()}>"Save a backup"</button>
    <FileButton accept=".json" multiple={false} on.files={for file in value { open_file(file) }}>
      "Open a backup"
    </FileButton>
  </div>
  match @outcome {
    none => {}
    some(:opened) => <p class="outcome alert success" role="status">{explain(:opened)}</p>
    some(failure) => <p class="outcome alert danger" role="alert">{explain(failure)}</p>
  }
  if not @runs_back.is_empty() {
    <div class="brought-back alert warning" role="alert">
      <ul>
        for code in @runs_back {
          run = records.register.run_of(code) else continue
          <li>
            "The run of {records.versions.name_of_run(run).quoted()} from {locale.date(run.day)} had been removed. It has come back without any later corrections."
          </li>
        }
      </ul>
    </div>
  }
  <ToCheck
    codes={@doubtful}
    why="These forms have a Yes from the backup. Their run had been removed, so any later correction is missing."
    on.look_up={on.look_up(value)}
  />
  <ToCheck
    codes={@disputed}
    why="The backup had different choices for these forms, so a purpose kept its Yes only if both said Yes."
    on.look_up={on.look_up(value)}
  />
}

view ToCheck(codes: List<Text>, why: Str, on.look_up: Text) {
  // A form whose run has been removed since has no choices left to check.
  live recorded = codes.filter(code => records.register.choices.has(code))

  if not @recorded.is_empty() {
    <div class="disputed alert warning" role="alert">
      <p>"{why} Check them against the paper before you close this page or open another backup."</p>
      <div class="row">
        for code in @recorded {
          <button class="link" on.click={on.look_up(code)}>{code}</button>
        }
      </div>
    </div>
  }
}
