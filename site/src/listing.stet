// Draws one custodian's list. These views are given nothing that's another custodian's.
import fields
import locale
import time
import extra/data_table
import ./rules/lists { Listing, headings }

data ListRow { code: Text, part: Text, answers: Text }

ListRow is fields.Fields

const columns = [
  data_table.column("code", headings[0], sortable: false),
  data_table.column("part", headings[1], sortable: false),
  data_table.column("answers", headings[2], sortable: false),
]

const no_rows = "Nothing is recorded for these parts yet."

pub view ListOnScreen(listing: Listing, day: time.Date) {
  live rows = listing.entries.map(entry => {
    cells = entry.cells()
    ListRow { code: cells[0], part: cells[1], answers: cells[2] }
  })

  live table = data_table.table(@rows, row => "{row.code} {row.part}", columns)

  <div class="listing">
    <Opening listing={listing} day={day}/>
    <data_table.Table
      table={@table}
      label="List for {listing.custodian}"
      empty={no_rows}
      cards={false}
    >
      view cell(row, field) { <Cell text={@table.cell_text(row, field)}/> }
    </data_table.Table>
    if @table.page_count > 1 { <data_table.Footer table={@table}/> }
  </div>
}

// A browser repeats a table's head on each page, so the whole list is in a table that names it.
pub view ListOnPaper(listing: Listing, day: time.Date) {
  <table class="paper-list">
    <thead>
      <tr>
        <th class="running-head">
          <div>
            <p>{listing.name.title}</p>
            if listing.name.version is not none {
              <p class="version">{listing.name.suffix()}</p>
            }
          </div>
          <p>{listing.custodian}</p>
        </th>
      </tr>
    </thead>
    <tbody>
      <tr>
        <td>
          <Opening listing={listing} day={day}/>
          <table class="entries">
            <thead>
              <tr>
                for heading in headings { <th>{heading}</th> }
              </tr>
            </thead>
            <tbody>
              for entry in listing.entries key (entry.code, entry.part) {
                <tr>
                  for at, cell in entry.cells() key at { <td><Cell text={cell}/></td> }
                </tr>
              }
            </tbody>
          </table>
          if listing.entries.is_empty() { <p>{no_rows}</p> }
        </td>
      </tr>
    </tbody>
  </table>
}

// A second clause wraps as a whole, or "don't use C4" could leave "use C4" on a line of its own.
view Cell(text: Text) {
  (first, rest) = text.cut_text("; ")

  if rest is some(second) { "{first}; " <span class="clause">{second}</span> } else { {text} }
}

view Opening(listing: Listing, day: time.Date) {
  <div class="opening">
    <h4>{listing.name.plain()}</h4>
    <p>"List for " <b>{listing.custodian}</b> ", {locale.date(day)}"</p>
    <ul>
      for part in listing.parts {
        <li><b>"Part {part.letter}."</b> " How long: {part.keeping}"</li>
      }
    </ul>
    <ul>
      for purpose in listing.purposes {
        <li><b>"Purpose {purpose.number}."</b> " {purpose.words} ({purpose.questions})"</li>
      }
    </ul>
    <p><b>{listing.unlisted_warning()}</b></p>
  </div>
}
