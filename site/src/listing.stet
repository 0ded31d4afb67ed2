// Draws one custodian's list. These views are given nothing that's another custodian's.
import locale
import time
import extra/data_table
import ./rules/list_words { Column, ListRow, between_clauses, name_questions, unlisted_warning }
import ./rules/lists { Listing }

const columns = Column.all.map(it => data_table.column(it.name, it.heading, has_data: false))

const no_rows = "Nothing is recorded for these parts yet."

pub view ListOnScreen(listing: Listing, day: time.Date) {
  live rows = listing.entries.map(entry => ListRow(entry))
  live table = data_table.table(@rows, row => "{row.code} {row.part}", columns)

  <div class="listing">
    <Opening listing={listing} day={day}/>
    <data_table.Table
      table={@table}
      label="List for {listing.custodian}"
      empty={no_rows}
      cards={false}
    >
      view cell(row, field) {
        if Column.from_name(field) is some(column) { <Cell row={row} column={column}/> }
      }
    </data_table.Table>
    if @table.page_count > 1 { <data_table.Footer table={@table}/> }
  </div>
}

// A browser repeats a table's head on each page, so the whole list is in a table that names it.
pub view ListOnPaper(listing: Listing, day: time.Date) {
  <table class="paper-list">
    <thead>
      <tr>
        <th class="running-head">
          <div>
            <p>{listing.name.title}</p>
            if listing.name.version is not none {
              <p class="version">{listing.name.suffix()}</p>
            }
          </div>
          <p>{listing.custodian}</p>
        </th>
      </tr>
    </thead>
    <tbody>
      <tr>
        <td>
          <Opening listing={listing} day={day}/>
          <table class="entries">
            <thead>
              <tr>
                for column in Column.all { <th>{column.heading}</th> }
              </tr>
            </thead>
            <tbody>
              for entry in listing.entries key (entry.code, entry.part) {
                row = ListRow(entry)
                <tr>
                  for column in Column.all { <td><Cell row={row} column={column}/></td> }
                </tr>
              }
            </tbody>
          </table>
          if listing.entries.is_empty() { <p>{no_rows}</p> }
        </td>
      </tr>
    </tbody>
  </table>
}

// A second clause wraps as a whole, or "don't use C4" could leave "use C4" on a line of its own.
view Cell(row: ListRow, column: Column) {
  if column is :answers and row.second_clause is some(second) {
    "{row.first_clause}{between_clauses}" <span class="clause">{second}</span>
  } else {
    {row.text_in(column)}
  }
}

view Opening(listing: Listing, day: time.Date) {
  <div class="opening">
    <h4>{listing.name.plain()}</h4>
    <p>"List for " <b>{listing.custodian}</b> ", {locale.date(day)}"</p>
    <ul>
      for part in listing.parts {
        <li><b>"Part {part.letter}."</b> " How long: {part.keeping}"</li>
      }
    </ul>
    <ul>
      for purpose in listing.purposes {
        <li>
          <b>"Purpose {purpose.number}."</b>
          " {purpose.words} ({name_questions(purpose.questions)})"
        </li>
      }
    </ul>
    <p><b>{unlisted_warning(listing)}</b></p>
  </div>
}
