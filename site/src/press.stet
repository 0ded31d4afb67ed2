// Gives forms their codes, and sends them or a custodian's list to the printer.
import time
import widgets/toasts
import ./calendar { today }
import ./draft
import ./drawing { SheetSide }
import ./listing { ListOnPaper }
import ./records
import ./rules/codes { draw_codes }
import ./rules/edition { Edition, edition_of }
import ./rules/job { Job, no_code }
import ./rules/paper { Side }
import ./rules/problems { problems_of }
import ./rules/register { Run }

// More than this at once makes a browser's print preview very slow.
pub const most_forms = 100

pub type FormCount = Int where 1 <= it <= most_forms, "Print from 1 to 100 at a time."

// Only one thing is printed at a time, so a list never shares a sheet with a form or another list.
type Order = forms(Job) | list(edition: Edition, custodian: Text, day: time.Date)

var order: Order? = none

// Otherwise the browser's own Print command would put the same codes on a second set of forms.
task forget_printed_job {
  loop {
    await Window.wait_for(["afterprint"])
    @order = none
  }
}

pub action print_forms(count: FormCount) {
  skip if running

  form = draft.form
  if not problems_of(form.survey).is_empty() { return }
  codes = issue_codes(count) else return toasts.show(
    "Nothing was printed, since this browser couldn't save the new codes.",
    kind: :error,
  )

  await send(:forms(Job.with_codes(form, codes)))
}

pub action print_sample() {
  skip if running

  await send(:forms(Job.sample(draft.form)))
}

pub action print_list(edition: Edition, custodian: Text) {
  skip if running

  records.catch_up()
  await send(:list(edition, custodian, today()))
}

// Draws codes until the register accepts them, which it nearly always does the first time. Returns
// none if the browser can't save them, and then nothing has changed.
fn issue_codes(count: FormCount) -> List<Text>? {
  form = draft.form
  run = Run {
    title: form.survey.title,
    day: today(),
    holders: form.holders(),
    edition: edition_of(form),
  }

  var next = records.newest()
  loop {
    codes = draw_codes(count)
    if not next.record(run, codes) { continue }
    return if records.save(next) { codes } else { none }
  }
}

fn send(take next: Order) {
  @order = next
  await next_draw()
  Window.print()
}

// All that a printer sees of the page. A form's sheet has two pages, even if its back is blank, so
// that a two-sided printer never puts one sheet's front on the back of another.
pub view Printout() {
  <div class="printout">
    if @order is some(:forms(job)) {
      for code in job.codes {
        <article data-paper={job.form.survey.paper.name} class.sample={code == no_code}>
          for index in 0..job.form.sheets.size {
            for side in Side.all {
              <div class="printed-page">
                <SheetSide form={job.form} index={index} side={side} code={code}/>
              </div>
            }
          }
        </article>
      }
    } else if @order is some(:list(edition, custodian, day)) {
      <ListOnPaper listing={records.list_for(edition, custodian)} day={day}/>
    } else {
      <p>"To print forms, use the builder's Print tab. It gives each form a code of its own."</p>
    }
  </div>
}
