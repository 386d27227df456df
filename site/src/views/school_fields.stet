// The child's hours for each day of the school week.
import ../rules/calendar { Weekday, clock }
import ../rules/school { Hours }
import ../state/household
import ./fields { Field, TimeField }

const usual_hours = Hours { starts: clock(8, 45), ends: clock(15) }

pub view SchoolFields() {
  week = household.family.school.week

  <div class="school">
    for weekday in Weekday.all[..5] { <SchoolDay weekday={weekday} hours={week.get(weekday)}/> }
    if week.get(:monday) is some(monday) and week.any((_, hours) => hours != monday) {
      <button class="small" on.click={use_on_every_school_day(monday)}>
        "Use Monday's hours all week"
      </button>
    }
    <Field
      label="Minutes between home and school"
      hint="Outings set off from home, so this comes first."
      type="number"
      min="0"
      max={school.max_trip_minutes}
      value={household.family.school.minutes_each_way}
      on.change={household.change(it => it.school.minutes_each_way = value)}
    />
  </div>
}

fn set_hours(weekday: Weekday, hours: Hours) {
  household.change(it => it.school.week[weekday] = hours)
}

fn clear_hours(weekday: Weekday) {
  household.change(it => _ = it.school.week.swap_remove(weekday))
}

fn use_on_every_school_day(hours: Hours) {
  household.change(it => {
    for weekday in it.school.week.keys() { it.school.week[weekday] = hours }
  })
}

// The two times are held here, since they may be the wrong way round while one is being typed.
view SchoolDay(weekday: Weekday, hours: Hours?) {
  var starts = (hours else usual_hours).starts
  var ends = (hours else usual_hours).ends

  task follow_saved_hours {
    restart on hours

    if hours is some(saved) { (@starts, @ends) = (saved.starts, saved.ends) }
  }

  fn save() {
    if @starts < @ends { set_hours(weekday, Hours { starts: @starts, ends: @ends }) }
  }

  fn set_is_on(is_on: Bool) {
    if @starts >= @ends { (@starts, @ends) = (usual_hours.starts, usual_hours.ends) }
    if is_on { save() } else { clear_hours(weekday) }
  }

  <div class="day">
    <label>
      <input
        type="checkbox"
        aria-label="School on {weekday.label}"
        checked={hours is not none}
        on.change={set_is_on(checked)}
      />
      {weekday.label.first_bytes(3)}
    </label>
    if hours is none {
      <span class="muted">"No school"</span>
    } else {
      <TimeField
        aria-label="{weekday.label} starts"
        at={@starts}
        on.pick={
          @starts = value
          save()
        }
      />
      <TimeField
        aria-label="{weekday.label} finishes"
        at={@ends}
        on.pick={
          @ends = value
          save()
        }
      />
      if @starts >= @ends {
        <small class="danger" role="alert">
          "School has to finish after it starts, so this isn't saved yet."
        </small>
      }
    }
  </div>
}
