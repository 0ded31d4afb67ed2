// A custodian's list as a file for a spreadsheet.
import csv
import time
import ./list_words { Column, ListRow, name_questions, unlisted_warning }
import ./lists { Listing }
import ./versions { Name }

// A disk allows a name of 255 bytes.
pub fn file_name(listing: Listing, day: time.Date) -> Text {
  short = Name { ..listing.name, title: listing.name.title.first_bytes(80) }
  "{short.plain()} - {listing.custodian.first_bytes(80)} - {day}.csv"
}

pub fn file_text(listing: Listing, date: Str) -> Text {
  var sheet = csv.Writer.for_people(',', [:general, :words])
  sheet.write_row(["Survey", listing.name.plain()])
  sheet.write_row(["Custodian", listing.custodian])
  sheet.write_row(["Date", date])
  for part in listing.parts { sheet.write_row(["Part {part.letter}", part.keeping]) }
  for it in listing.purposes {
    sheet.write_row(["Purpose {it.number}", it.words, name_questions(it.questions)])
  }

  sheet.write_row([unlisted_warning(listing)])
  sheet.write_row(Column.all.map(column => Text(column.heading)))
  for entry in listing.entries {
    row = ListRow(entry)
    sheet.write_row(Column.all.map(column => row.text_in(column)))
  }

  // Without this mark, Excel garbles macrons.
  "\u{feff}{sheet.take_text()}"
}
