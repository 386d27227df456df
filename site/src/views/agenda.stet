// The outings that are still to come.
import browser
import fields
import icons { Icon }
import extra/data_table
import ../calendar_file
import ../rules/plan { Entry }
import ../state/planning
import ../state/today
import ../wording

data Row { id: Text, date: Text, activity: Text, outing: Text, note: Text, is_in_doubt: Bool }
Row is fields.Fields

pub view Agenda() {
  live coming = planning.entries.filter(entry => entry.outing.time.day() >= today.day)
  live columns = [
    data_table.column("date", "Date", sortable: false),
    data_table.column("activity", "Activity", sortable: false),
    data_table.column("outing", "Door to door", sortable: false),
    data_table.column("note", "Note", sortable: false, cell_class: "wrap"),
  ]
  live rows = @coming.map(entry => row_for(entry))
  live table = data_table.table(@rows, row => row.id, @columns)

  <section class="agenda panel">
    <div class="row">
      <h2>"Coming up"</h2>
      <button class="end" disabled={@coming.is_empty()} on.click={download(@coming)}>
        <Icon name={icons.calendar_plus}/>"Download for your calendar"
      </button>
    </div>
    <p class="muted">
      "The file doesn't remove outings imported earlier, so it's best kept in a calendar of its own that you replace each time."
    </p>
    <data_table.Table table={@table} label="Outings" empty="There are no outings to come.">
      view cell(row, field) {
        <span class.warning={row.is_in_doubt and field == "note"}>
          {@table.cell_text(row, field)}
        </span>
      }
    </data_table.Table>
    if @table.page_count > 1 { <data_table.Footer table={@table}/> }
  </section>
}

fn download(entries: [Entry]) {
  Files.download(File([calendar_file.write(entries, Clock.now())], "our-plan.ics"))
}

fn row_for(entry: Entry) -> Row {
  outing = entry.outing
  var notes = List<Text>()
  if outing.is_compulsory { notes.push("Compulsory") }
  if outing.is_makeup { notes.push("Makeup") }
  if entry.doubt is some(doubt) { notes.push(wording.doubt(doubt)) }
  Row {
    id: "{outing.id} {outing.time.start}",
    date: wording.date(outing.time.day()),
    activity: outing.name,
    outing: wording.hours(outing.trip.start, outing.trip.end),
    note: notes.join(". "),
    is_in_doubt: entry.doubt is not none,
  }
}
