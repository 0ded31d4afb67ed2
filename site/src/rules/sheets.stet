// Puts pieces on sheets, and says where each side of each piece has to be printed.
import ./paper { Flip, Paper, Row, Side, Sides }
import ./pieces { Column, Piece, pieces_of }

// A piece, and how far down the front of its sheet it begins.
pub data Strip { top: Int, piece: Piece }

pub fn Strip.bottom(self) -> Int { @top + @piece.height }

pub type Sheet { pub readonly paper: Paper, pub readonly strips: List<Strip> }
  claim every strip in @strips { 0 <= strip.top and strip.bottom() <= @paper.height }
  claim every later in 0..@strips.size {
    every earlier in 0..later { @strips[earlier].bottom() <= @strips[later].top }
  }

pub spec fn Sheet.rows(self) -> [Row] { @strips.flat_map(strip => strip.piece.rows()) }

// One column's rows, in the order that they're read: sheet by sheet, and front before back.
pub spec fn rows_from(sheets: [Sheet], column: Int) -> [Row] {
  sheets.flat_map(sheet => sheet.strips.flat_map(strip => strip.piece.rows_from(column)))
}

pub fn lay_out(columns: [Column], paper: Paper, sides: Sides) -> List<Sheet> {
  proved require every column in columns { column.is_unmixed() }

  // Nothing is dropped, repeated or put out of order.
  claim result.flat_map(sheet => sheet.rows()) == columns.flat_map(column => column.rows)
  claim every index, column in columns { rows_from(result, index) == column.rows }

  // Each piece knows which column it's from, and so which label it gets.
  claim every sheet in result {
    sheet.paper == paper and every strip in sheet.strips {
      0 <= strip.piece.column < columns.size
        and strip.piece.holder == columns[strip.piece.column].holder
        and strip.piece.head_room == columns[strip.piece.column].head_room
    }
  }

  claim every sheet in result {
    every strip in sheet.strips {
      if columns[strip.piece.column].stands_alone { sheet.strips.size == 1 }
    }
  }

  claim every sheet in result {
    every strip in sheet.strips {
      if sides is :fronts_only { strip.piece.back.is_empty() }
    }
  }

  var all = List<Piece>()
  for index, column in columns {
    invariant every other: Int {
      all.flat_map(piece => piece.rows_from(other))
        == if 0 <= other < index { columns[other].rows } else { [] }
    }

    invariant every piece in all {
      0 <= piece.column < index
        and piece.holder == columns[piece.column].holder
        and piece.head_room == columns[piece.column].head_room
        and (if columns[piece.column].stands_alone { piece.height == paper.height })
        and (if sides is :fronts_only { piece.back.is_empty() })
    }

    all.append(pieces_of(column, index, paper, sides))
  }

  sheets = share_sheets(all, paper)
  prove every sheet in sheets {
    every strip in sheet.strips {
      if strip.piece.height >= paper.height { sheet.strips.size == 1 }
    }
  } by {
    full_piece_is_alone(sheet)
  }

  sheets
}

proof fn full_piece_is_alone(sheet: Sheet) {
  claim every strip in sheet.strips {
    if strip.piece.height >= sheet.paper.height { sheet.strips.size == 1 }
  }
}

// Starts a new sheet whenever the next piece doesn't fit, so that the parts stay in order.
fn share_sheets(all: [Piece], paper: Paper) -> List<Sheet> {
  proved require every piece in all { piece.height <= paper.height }
  claim result.flat_map(sheet => sheet.rows()) == all.flat_map(piece => piece.rows())
  claim every column: Int {
    rows_from(result, column) == all.flat_map(piece => piece.rows_from(column))
  }

  claim every sheet in result {
    sheet.paper == paper and every strip in sheet.strips {
      any piece in all { is_placed(piece, strip) }
    }
  }

  var sheets = List<Sheet>(), start = 0, used = 0
  for at, next in all {
    invariant 0 <= start <= at
      and 0 <= used <= paper.height
      and used == total_height(all[start..at])
    invariant sheets.flat_map(sheet => sheet.rows()) == all[..start].flat_map(piece => piece.rows())
    invariant every column: Int {
      rows_from(sheets, column) == all[..start].flat_map(piece => piece.rows_from(column))
    }

    if next.height > paper.height - used {
      sheets.push(Sheet(all[start..at], paper))
      (start, used) = (at, 0)
    }

    used += next.height
  }

  if start < all.size { sheets.push(Sheet(all[start..], paper)) }
  sheets
}

// Placing a piece may make it taller, or bring its back to the front, and changes nothing else.
spec fn is_placed(piece: Piece, strip: Strip) -> Bool {
  strip.piece.column == piece.column
    and strip.piece.holder == piece.holder
    and strip.piece.head_room == piece.head_room
    and strip.piece.rows() == piece.rows()
    and strip.piece.height >= piece.height
    and (if piece.back.is_empty() { strip.piece.back.is_empty() })
}

spec fn total_height(group: [Piece]) -> Int { group.sum(piece => piece.height) }

// Spare room goes first to pieces that it would save turning over, and then to the last one.
fn Sheet.new(group: [Piece], paper: Paper) -> Sheet {
  proved require total_height(group) <= paper.height
  claim result.rows() == group.flat_map(piece => piece.rows())
  claim result.paper == paper and result.strips.size == group.size
  claim every at, piece in group { is_placed(piece, result.strips[at]) }
  claim every column: Int {
    result.strips.flat_map(strip => strip.piece.rows_from(column))
      == group.flat_map(piece => piece.rows_from(column))
  }

  var strips = List<Strip>(), top = 0
  for at, given in group {
    invariant 0 <= top and top + total_height(group[at..]) <= paper.height
    invariant every strip in strips { 0 <= strip.top and strip.bottom() <= top }
    invariant strips.flat_map(it => it.piece.rows()) == group[..at].flat_map(it => it.rows())

    var piece = copy given
    piece.flatten_within(paper.height - top - group[at..].sum(it => it.height))
    if at == group.size - 1 { piece.stretch(paper.height - top - piece.height) }
    strips.push(Strip { top, piece })
    top += piece.height
  }

  Sheet { paper, strips }
}

// One side of a piece, where it's drawn on the page that goes to the printer.
pub data Face { piece: Piece, side: Side, top: Int, is_upside_down: Bool }

pub fn Face.rows(self) -> read List<Row> {
  if @side is :front { @piece.front } else { @piece.back }
}

// A printer that flips on the short edge puts the top of one side behind the bottom of the other,
// so its backs are drawn upside down.
pub fn Sheet.faces(self, side: Side, sides: Sides) -> List<Face> {
  // Every piece has a face, which shows the rows for that side.
  claim result.map(face => face.rows())
    == @strips.map(strip => if side is :front { strip.piece.front } else { strip.piece.back })

  is_upside_down = side is :back and sides is :short_edge
  @strips.map(strip => Face {
    piece: strip.piece,
    side,
    top: if is_upside_down { @paper.height - strip.bottom() } else { strip.top },
    is_upside_down,
  })
}

// A stretch of a real sheet, measured down its front.
pub data Span { top: Int, bottom: Int }

// Where a face ends up, once it has been through a printer that turns the paper over in this way.
pub fn Face.lands_on(self, paper: Paper, flip: Flip) -> Span {
  bottom = @top + @piece.height
  if @side is :back and flip is :short_edge {
    Span { top: paper.height - bottom, bottom: paper.height - @top }
  } else {
    Span { top: @top, bottom }
  }
}

// A printed back, and the stretch of a strip that it's behind. Even one with no rows has a label.
pub data Showing { piece: Piece, span: Span }

// Holds a printed sheet up to the light, and finds what shows through one of its strips.
pub fn Sheet.behind(self, strip: Strip, sides: Sides, flip: Flip) -> List<Showing> {
  claim (every showing in result { showing.piece.holder == strip.piece.holder })
    == (not sides.prints(:back) or every back in @faces(:back, sides) {
      back.piece.holder == strip.piece.holder or misses(back.lands_on(@paper, flip), strip)
    })

  var found = List<Showing>()
  for back in @faces(:back, sides) {
    landed = back.lands_on(@paper, flip)
    span = Span { top: max(strip.top, landed.top), bottom: min(strip.bottom(), landed.bottom) }
    if span.top < span.bottom and sides.prints(:back) {
      found.push(Showing { piece: back.piece, span })
    }
  }

  found
}

// The stretches where one holder's back would be behind another's front.
pub fn Sheet.clashes(self, sides: Sides, flip: Flip) -> List<Span> {
  // It's all clear exactly when no strip has anything of another holder's on its back.
  claim result.is_empty()
    == (not sides.prints(:back) or every strip in @strips {
      every back in @faces(:back, sides) {
        back.piece.holder == strip.piece.holder or misses(back.lands_on(@paper, flip), strip)
      }
    })

  @strips.flat_map(
    strip => @behind(strip, sides, flip)
      .filter(showing => showing.piece.holder != strip.piece.holder)
      .map(showing => showing.span)
  )
}

spec fn misses(span: Span, strip: Strip) -> Bool {
  span.bottom <= strip.top or strip.bottom() <= span.top
}

// Cut a strip from a printed sheet, and look at either side of it. The only face there is that
// piece's own. It lies wholly on the strip, and every row of it is meant for the strip's holder.
pub proof fn no_strip_is_mixed(sheet: Sheet, sides: Sides, side: Side, cut: Size, drawn: Size) {
  require cut < sheet.strips.size and drawn < sheet.faces(side, sides).size

  spec strip = sheet.strips[cut]
  spec face = sheet.faces(side, sides)[drawn]
  spec span = face.lands_on(sheet.paper, sides.flip)
  spec touches = span.top < strip.bottom() and strip.top < span.bottom
  claim touches == (drawn == cut)
  claim if touches { face.piece == strip.piece }
  claim if touches { span.top == strip.top and span.bottom == strip.bottom() }
  claim if touches {
    every row in face.rows() { row.holder == strip.piece.holder }
  }
}
