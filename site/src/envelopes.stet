// One form after the cutting, with each piece in the envelope of whoever keeps it.
import ./drawing { PieceFace }
import ./rules/consent { custodians_of }
import ./rules/form { Form }
import ./rules/job { no_code }
import ./rules/paper { Side }
import ./rules/pieces { Piece }
import ./rules/plan { distinct }
import ./rules/sheets { Face }

// `sheet` is the index of the sheet that the piece was cut from.
data Cutting { sheet: Int, piece: Piece }

fn cuttings(form: Form) -> List<Cutting> {
  var all = List<Cutting>()
  for index, sheet in form.sheets {
    for strip in sheet.strips { all.push(Cutting { sheet: index, piece: strip.piece }) }
  }

  all
}

pub view Envelopes(form: Form) {
  live all = cuttings(form)

  <p class="hint">"Who holds what, once a form has been cut. Click a piece to turn it over."</p>
  <div class="envelopes">
    for custodian in custodians_of(form.survey, form.parts) {
      <Envelope
        form={form}
        name={custodian.name}
        held={@all.filter(it => form.keeper_of(it.piece) == custodian)}
      />
    }
    <Envelope
      form={form}
      name="The participant"
      held={@all.filter(it => it.piece.holder is :participant)}
    />
  </div>
}

view Envelope(form: Form, name: Str, held: [Cutting]) {
  <section class="envelope" aria-label="Envelope for {name}">
    <div class="contents">
      for cutting in held key (cutting.sheet, cutting.piece.column) {
        <LoosePiece form={form} cutting={cutting}/>
      }
    </div>
    <div class="pocket light">
      <h3>{name}</h3>
      <p>{distinct(held.map(it => form.name_of(it.piece))).join(" and ")}</p>
    </div>
  </section>
}

view LoosePiece(form: Form, cutting: Cutting) {
  var is_turned = false

  piece = cutting.piece

  <button
    class="plain piece"
    aria-label="Turn over {form.name_of(piece)}, from sheet {cutting.sheet + 1}"
    aria-pressed={@is_turned}
    on.click={@is_turned = not @is_turned}
  >
    for side in Side.all {
      <svg data-side={side.name} viewBox="0 0 {form.survey.paper.width} {piece.height}">
        if form.survey.sides.prints(side) {
          face = Face { piece, side, top: 0, is_upside_down: false }
          <PieceFace form={form} index={cutting.sheet} face={face} code={no_code}/>
        }
      </svg>
    }
  </button>
}
