// The lists that there are to hand to custodians, for each edition that has been printed.
import browser
import locale
import time
import ./calendar { today }
import ./listing { ListOnScreen }
import ./press
import ./records
import ./rules/edition { Edition }
import ./rules/labels { letter_for }
import ./rules/lists { custodians_in, parts_kept_by }
import ./rules/register { Run }
import ./rules/spreadsheet
import ./rules/versions { Versions }

// For each edition, the day of each run that's like it.
live printing_days = days_by_place(records.register.runs, records.versions)

fn days_by_place(runs: [Run], versions: Versions) -> List<List<time.Date>> {
  var days = List.filled(versions.editions.size, List<time.Date>())
  for at, run in runs {
    if versions.places[at] is some(place) { days[place].push(run.day) }
  }

  days
}

fn download(edition: Edition, custodian: Str) {
  day = today()
  records.catch_up()
  list = records.list_for(edition, custodian)
  text = spreadsheet.file_text(list, locale.date(day))
  Files.download(File([text], spreadsheet.file_name(list, day)))
}

pub view Handouts() {
  if not records.versions.editions.is_empty() {
    <h2>"Lists for custodians"</h2>
    <p class="lead">
      "A list tells one custodian which answers they may use. Give each only their own."
    </p>
  }
  for at, edition in records.versions.editions key edition {
    name = records.versions.name_of_lists(edition).plain()
    <section class="edition" aria-label={name}>
      <h3>{name}</h3>
      <small>{in_words(@printing_days[at])}</small>
      for custodian in custodians_in(edition) { <Handout edition={edition} custodian={custodian}/> }
    </section>
  }
}

fn in_words(days: [time.Date]) -> Text {
  first = days.min() else return ""
  "{days.size.with_noun("run", "runs")}, first printed on {locale.date(first)}"
}

view Handout(edition: Edition, custodian: Text) {
  var is_open = false
  var day = today()
  live letters = parts_kept_by(custodian, edition).map(letter_for)

  // A list may be left open overnight.
  task keep_date {
    run while @is_open

    loop {
      @day = today()
      await sleep(1m)
    }
  }

  <div class="entry handout">
    <b>{custodian}</b>
    <footer>
      <small>"{if @letters.size == 1 { "Part" } else { "Parts" }} {@letters.join(", ")}"</small>
      <button
        class="ghost small"
        aria-label="View the list for {custodian}"
        aria-expanded={@is_open}
        on.click={@is_open = not @is_open}
      >
        "View"
      </button>
      <button
        class="ghost small"
        aria-label="Print the list for {custodian}"
        on.click={press.print_list(edition, custodian)}
      >
        "Print"
      </button>
      <button
        class="ghost small"
        aria-label="Download the list for {custodian}"
        on.click={download(edition, custodian)}
      >
        "Download"
      </button>
    </footer>
    if @is_open {
      <ListOnScreen listing={records.list_for(edition, custodian)} day={@day}/>
    }
  </div>
}
