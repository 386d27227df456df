// The outings that are still to come.
import browser
import fields
import icons { Icon }
import extra/data_table
import ../calendar_file
import ../rules/outing { Outing }
import ../rules/plan
import ../state/planning
import ../state/today
import ../wording

data Row { id: Text, date: Text, activity: Text, trip: Text, note: Text }
Row is fields.Fields

pub view Agenda() {
  live coming = planning.outings.filter(outing => outing.time.day() >= today.day)
  live columns = [
    data_table.column("date", "Date", sortable: false),
    data_table.column("activity", "Activity", sortable: false),
    data_table.column("trip", "Door to door", sortable: false),
    data_table.column("note", "Note", sortable: false, cell_class: "wrap"),
  ]
  live rows = @coming.map(outing => row_for(outing))
  live table = data_table.table(@rows, row => row.id, @columns)

  <section class="agenda panel">
    <div class="row">
      <h2>"Coming up"</h2>
      <button class="end" disabled={@coming.is_empty()} on.click={download(@coming)}>
        <Icon name={icons.calendar_plus}/>"Download for your calendar"
      </button>
    </div>
    <p class="muted">
      "The file doesn't remove outings imported earlier, so it's best kept in a calendar of its own that you replace each time."
    </p>
    <data_table.Table table={@table} label="Outings" empty="There are no outings to come."/>
    if @table.page_count > 1 { <data_table.Footer table={@table}/> }
  </section>
}

fn download(outings: [Outing]) {
  Files.download(File([calendar_file.write(outings, Clock.now())], "our-plan.ics"))
}

fn row_for(outing: Outing) -> Row {
  var notes = List<Text>()
  if outing.is_compulsory { notes.push("Compulsory") }
  if outing.is_makeup { notes.push("Makeup") }
  Row {
    id: "{outing.id} {outing.time.start}",
    date: wording.date(outing.time.day()),
    activity: outing.name,
    trip: wording.hours(outing.trip.start, outing.trip.end),
    note: notes.join(". "),
  }
}
