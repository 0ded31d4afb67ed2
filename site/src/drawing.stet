// Draws a form's pages in SVG, where a unit is a millimetre. The preview and the printer both get
// these same drawings.
import ./hues { holder_hue }
import ./rules/form { Form }
import ./rules/galley { indent, left_edge, right_margin }
import ./rules/job { no_code }
import ./rules/labels { Label, code_width }
import ./rules/lettering { shorten }
import ./rules/paper { Mark, Row, Side, Style, reminder_above, reminder_room }
import ./rules/sheets { Face }

const note_width = 80

pub view SheetSide(form: Form, index: Int, side: Side, code: Str = no_code) {
  paper = form.survey.paper
  sheet = form.sheets.get(index) else return

  <svg
    class="page"
    viewBox="0 0 {paper.width} {paper.height}"
    role="group"
    aria-label="Sheet {index + 1}, {side.name}"
  >
    if form.survey.sides.prints(side) {
      for at, face in sheet.faces(side, form.survey.sides) key at {
        turn = if face.is_upside_down { 180 } else { 0 }
        middle = F64(face.piece.height) / 2.0
        <g transform="translate(0 {face.top}) rotate({turn} {paper.width / 2} {middle})">
          <PieceFace form={form} index={index} face={face} code={code}/>
          if at > 0 { <CutLine form={form}/> }
        </g>
      }
    }
  </svg>
}

// An inner <svg> clips what's in it, so no font can push a word over a cut.
pub view PieceFace(form: Form, index: Int, face: Face, code: Str) {
  (width, height) = (form.survey.paper.width, face.piece.height)
  label = form.labels.get(face.piece.column) else return
  rows = face.rows()

  <svg
    class="face"
    width={width}
    height={height}
    data-hue={holder_hue(form.survey, face.piece.holder)}
  >
    <rect class="band" x="8" y="9" width="3" height={height - 18} rx="1.5"/>
    <FaceLabel form={form} label={label} code={code}/>
    if not reminder_above(rows).is_empty() {
      <g class="line" transform="translate(0 {face.piece.head_room})">
        for place, mark in reminder_above(rows) key place { <Drawn mark={mark}/> }
      </g>
    }
    for at, top in tops_of(rows, face.piece.head_room) key at {
      <g class="line" transform="translate(0 {top})">
        for place, mark in rows[at].marks key place { <Drawn mark={mark}/> }
      </g>
    }
    <text class="pointer" x={width - right_margin} y={height - 8} font-size={Style.note.size}>
      {shorten(pointer(form, index, face), :note, note_width)}
    </text>
  </svg>
}

fn tops_of(rows: [Row], head_room: Int) -> List<Int> {
  var tops = List<Int>(), top = head_room + reminder_room(rows)
  for row in rows {
    tops.push(top)
    top += row.height
  }

  tops
}

// Tells whoever is filling in the form where the part goes on.
fn pointer(form: Form, index: Int, face: Face) -> Text {
  if face.rows().is_empty() { return form.survey.say(:empty_side) }
  if face.side is :front and not face.piece.back.is_empty() { return form.survey.say(:turn_over) }
  if form.continues(index, face.piece) { form.survey.say(:continues) } else { "" }
}

view FaceLabel(form: Form, label: Label, code: Str) {
  right_edge = form.survey.paper.width - right_margin
  middle = right_edge - code_width / 2
  from = if label.letter.is_empty() { left_edge } else { indent }
  lines = label.lines(form.survey.paper)
  title_height = lines.title.size * Style.strong.leading

  <g class="label">
    if not label.letter.is_empty() {
      <rect class="band" x={left_edge} y="11" width="9" height="9" rx="1.5"/>
      <text class="letter" x={F64(left_edge) + 4.5} y="17.4" font-size="5.2">{label.letter}</text>
    }
    for at, line in lines.title key at {
      y = 14.6 + F64(at * Style.strong.leading)
      <text class="bold tinted" x={from} y={y} font-size={Style.strong.size}>{line}</text>
    }
    for at, line in lines.detail key at {
      y = 14.4 + F64(title_height + at * Style.note.leading)
      <text class="detail" x={from} y={y} font-size={Style.note.size}>{line}</text>
    }
  </g>
  <rect class="code-box" x={right_edge - code_width} y="9" width={code_width} height="13" rx="1.5"/>
  <text class="code-name" x={middle} y="13" font-size="2.6">
    {shorten(form.survey.say(:code), :note, code_width)}
  </text>
  <text class="code" x={middle} y="19.4" font-size="5.4">{code}</text>
}

view Drawn(mark: Mark) {
  match mark {
    :words(x, y, style, text) => <text
      class="words"
      class.bold={style.is_bold}
      data-style={style.name}
      x={x}
      y={y}
      font-size={style.size}
    >
      {text}
    </text>
    :tick_box(x, y) => <rect class="tick-box" x={x} y={F64(y) + 0.6} width="4" height="4" rx="0.6"/>
    :writing_line(x, y, width) => <line class="rule" x1={x} y1={y} x2={x + width} y2={y}/>
    :frame(x, y, width, height) => <rect
      class="rule"
      x={x}
      y={y}
      width={width}
      height={height}
      rx="2"
    />
    :purpose_number(x, y, number) => {
      <circle class="ring" cx={F64(x) + 2.5} cy={F64(y) + 2.6} r="2.4"/>
      <text class="purpose-number" x={F64(x) + 2.5} y={F64(y) + 3.7} font-size="3">"{number}"</text>
    }
  }
}

view CutLine(form: Form) {
  <line class="cut" x1="0" y1="0" x2={form.survey.paper.width} y2="0"/>
  <text class="cut-name" x={left_edge} y="-1.4" font-size="2.8">
    "✂ {shorten(form.survey.say(:cut_here), :note, note_width)}"
  </text>
}
