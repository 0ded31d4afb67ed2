// The form as it will be printed, laid out on a cutting mat.
import ./drawing { SheetSide }
import ./rules/form { Form }
import ./rules/paper { Side }

pub view Preview(form: Form) {
  <section class="mat" aria-label="Preview">
    <header>
      <p class="figures">{figures(form)}</p>
    </header>
    <div class="spread"><div class="sheets"><Sheets form={form}/></div></div>
  </section>
}

fn figures(form: Form) -> Text {
  [
    form.parts.size.with_noun("part", "parts"),
    form.purposes.size.with_noun("consent choice", "consent choices"),
    form.sheets.size.with_noun("sheet", "sheets"),
    form.cut_count().with_noun("cut", "cuts"),
  ].join(" · ")
}

view Sheets(form: Form) {
  for index in 0..form.sheets.size {
    <figure class="sheet">
      <figcaption><b>"Sheet {index + 1}"</b> " {contents(form, index)}"</figcaption>
      for side in Side.all {
        <div class="side">
          <SheetSide form={form} index={index} side={side}/>
          <small>{side.name}</small>
        </div>
      }
    </figure>
  }
}

fn contents(form: Form, index: Int) -> Text {
  sheet = form.sheets.get(index) else return ""
  sheet.strips.map(strip => form.name_of(strip.piece)).join(", ")
}
