// The form as it will be printed, laid out on a cutting mat.
import widgets/tabs
import ./close_up { CloseUp, page_of }
import ./drawing { SheetSide }
import ./envelopes { Envelopes }
import ./light_table { LightTable }
import ./rules/form { Form }
import ./rules/paper { Side }

table Look | label: Str {
  sheets   | "Sheets"
  light    | "Against the light"
  apart    | "Taken apart"
}

var look = Look.sheets
var enlarged: Int? = none

pub view Preview(form: Form) {
  <section class="mat dark" aria-label="Preview">
    <header>
      <tabs.Tabs
        id="looks"
        aria-label="Ways to look"
        items={Look.all}
        selected={@look}
        on.select={@look = value}
      >
        view label(choice) { {choice.label} }
      </tabs.Tabs>
      <p class="figures">{figures(form)}</p>
    </header>
    <tabs.Panel id="looks" class="spread" key={@look}>
      match @look {
        :sheets => <div class="sheets"><Sheets form={form}/></div>
        :light => <LightTable form={form}/>
        :apart => <Envelopes form={form}/>
      }
    </tabs.Panel>
  </section>
  if @enlarged is some(page) {
    <CloseUp form={form} first_page={page} on.close={@enlarged = none}/>
  }
}

fn figures(form: Form) -> Text {
  [
    form.parts.size.with_noun("part", "parts"),
    form.purposes.size.with_noun("consent choice", "consent choices"),
    form.sheets.size.with_noun("sheet", "sheets"),
    form.cut_count().with_noun("cut", "cuts"),
  ].join(" · ")
}

view Sheets(form: Form) {
  for index in 0..form.sheets.size {
    <figure class="sheet">
      <figcaption><b>"Sheet {index + 1}"</b> " {contents(form, index)}"</figcaption>
      for side in Side.all {
        <button
          class="plain side"
          aria-label="Enlarge sheet {index + 1}, {side.name}"
          on.click={@enlarged = page_of(index, side)}
        >
          <SheetSide form={form} index={index} side={side}/>
          <small>{side.name}</small>
        </button>
      }
    </figure>
  }
}

fn contents(form: Form, index: Int) -> Text {
  sheet = form.sheets.get(index) else return ""
  sheet.strips.map(strip => form.name_of(strip.piece)).join(", ")
}
