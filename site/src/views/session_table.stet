// Each session of a course, and what would become of it.
import fields
import extra/data_table
import ../rules/activity { Activity }
import ../rules/enrolment { Enrolment, Session }
import ../state/household
import ../wording
import ./explanations

data Row { session: Text, trip: Text, outcome: Text, is_shared: Bool }
Row is fields.Fields

pub view SessionTable(activity: Activity, enrolment: Enrolment) {
  live columns = [
    data_table.column("session", "Session", sortable: false),
    data_table.column("trip", "Door to door", sortable: false),
    data_table.column("outcome", "What happens", sortable: false, cell_class: "wrap"),
  ]
  live rows = enrolment.sessions.map(session => row_for(session, activity))
  live table = data_table.table(@rows, row => row.session, @columns)

  <data_table.Table table={@table} label="Sessions">
    view cell(row, field) {
      <span class.shared={row.is_shared and field == "outcome"} class.muted={not row.is_shared}>
        {@table.cell_text(row, field)}
      </span>
    }
  </data_table.Table>
}

fn row_for(session: Session, activity: Activity) -> Row {
  trip = household.history.trip(session.time, activity)
  note = if session.is_compulsory { " (compulsory)" } else { "" }
  Row {
    session: "{wording.date(session.time.day())}{note}",
    trip: wording.hours(trip.start, trip.end),
    outcome: outcome(session),
    is_shared: session.is_shared(),
  }
}

fn outcome(session: Session) -> Text {
  reason = explanations.obstacle(session.obstacle else return "Together")
  makeup = session.makeup else return "Missed: {reason}"
  "Made up on {wording.date(makeup.day())} at {wording.hour(makeup.start)}, as {reason}"
}
