import widgets/tabs
import ./blocks { Blocks }
import ./codes_step { CodesStep }
import ./custodians { Custodians }
import ./draft
import ./navigation { Step }
import ./own_words { OwnWords }
import ./print_step { PrintStep }
import ./purposes { Purposes }
import ./records

pub view Editor() {
  <section class="editor" aria-label="Editor">
    <tabs.Tabs
      id="steps"
      aria-label="Steps"
      items={Step.all}
      selected={navigation.step}
      on.select={navigation.go_to(value)}
    >
      view label(step) {
        {step.label}
        if step is :print and not draft.problems.is_empty() {
          <span class="badge warning" aria-hidden="true">"{draft.problems.size}"</span>
        }
      }
    </tabs.Tabs>
    <tabs.Panel id="steps" class="editor-panel" key={navigation.step}>
      <StorageWarnings/>
      match navigation.step {
        :questions => <Blocks/>
        :purposes => <Purposes/>
        :custodians => <Custodians/>
        :wording => <OwnWords/>
        :print => <PrintStep/>
        :codes => <CodesStep/>
      }
    </tabs.Panel>
  </section>
}

// These show on every step, for as long as they're true.
view StorageWarnings() {
  if draft.is_unsaved {
    <p class="alert warning" role="alert">
      "This browser couldn't save your latest changes. Save the survey to a file."
    </p>
  }
  if records.are_records_lost {
    <p class="alert warning" role="alert">
      "The choices and withdrawals that this browser saved can't be read. Open your latest backup under Codes, and enter again whatever came after it."
    </p>
  }
  if records.are_codes_lost {
    <p class="alert warning" role="alert">
      "The codes that this browser saved earlier can't be read."
    </p>
  }
}
