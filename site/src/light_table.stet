// Each sheet of answers with a light behind it, so that its back shows through its front.
import icons { Icon }
import ./drawing { SheetSide }
import ./hues { holder_hue }
import ./rules/form { Form }
import ./rules/paper { Flip }
import ./rules/sheets { Sheet, Strip }

pub view LightTable(form: Form) {
  var is_flipped_wrongly = false
  live flip = if @is_flipped_wrongly {
    form.survey.sides.flip.other()
  } else {
    form.survey.sides.flip
  }

  live mixed = form.sheets.count(sheet => not sheet.clashes(form.survey.sides, @flip).is_empty())

  if form.parts.is_empty() {
    <p class="empty">"There are no parts to check yet."</p>
    return
  }

  <div class="controls">
    <p class="verdict" class.is-mixed={@mixed > 0} role="status">
      if @mixed == 0 {
        <Icon name={icons.circle_check}/>
        "Both sides checked. No piece has answers for two custodians."
      } else {
        <Icon name={icons.triangle_alert}/>
        "That would mix custodians on {@mixed.with_noun("sheet", "sheets")}, so print a sample first."
      }
    </p>
    <label>
      <input type="checkbox" role="switch" checked={edit @is_flipped_wrongly}/>
      "What if the printer flips on the wrong edge?"
    </label>
  </div>
  for index, sheet in form.sheets key index {
    if sheet.strips.any(strip => strip.piece.holder is :custodian(_)) {
      <LitSheet form={form} index={index} sheet={sheet} flip={@flip}/>
    }
  }
}

view LitSheet(form: Form, index: Int, sheet: Sheet, flip: Flip) {
  <div class="lit-sheet">
    <div class="glass">
      <SheetSide form={form} index={index} side={:front}/>
      <div class="through" data-flip={flip.name} aria-hidden="true">
        <SheetSide form={form} index={index} side={:back}/>
      </div>
      <svg
        class="clashes"
        viewBox="0 0 {sheet.paper.width} {sheet.paper.height}"
        aria-hidden="true"
      >
        for at, span in sheet.clashes(form.survey.sides, flip) key at {
          <rect y={span.top} width={sheet.paper.width} height={span.bottom - span.top}/>
        }
      </svg>
    </div>
    <ul aria-label="Pieces of sheet {index + 1}">
      for at, strip in sheet.strips key at {
        <StripNote form={form} sheet={sheet} strip={strip} flip={flip}/>
      }
    </ul>
  </div>
}

view StripNote(form: Form, sheet: Sheet, strip: Strip, flip: Flip) {
  behind = sheet.behind(strip, form.survey.sides, flip)
  names = behind.map(showing => form.name_of(showing.piece))

  <li
    data-hue={holder_hue(form.survey, strip.piece.holder)}
    class.is-mixed={behind.any(showing => showing.piece.holder != strip.piece.holder)}
    style.flex-grow="{strip.piece.height}"
  >
    <b>"{form.name_of(strip.piece)}: {form.keeper_of(strip.piece)?.name else ""}"</b>
    <span>"Behind it: {if names.is_empty() { "no answers" } else { names.join(", ") }}"</span>
  </li>
}
