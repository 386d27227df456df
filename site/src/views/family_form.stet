// Everything that the family enters. Each change takes effect at once.
import icons { Icon }
import ../rules/calendar { date_of }
import ../rules/roster
import ../rules/school
import ../state/household
import ../wording
import ./fields { Field, TimeField }
import ./school_fields { SchoolFields }

// These are days away and days home.
const common_rosters = [(14, 7), (14, 14), (8, 6), (7, 7), (28, 7)]

pub view FamilyForm() {
  // A family that has been here before starts with the form folded away.
  var is_first_visit = household.is_example

  (pattern, flights) = (household.family.roster.pattern, household.family.roster.flights)
  school_days = household.family.school.week.size

  <div class="family panel">
    <header>
      <h2>"Your family"</h2>
      if household.is_unreadable {
        <p class="alert warning" role="alert">
          "What was saved here couldn't be read, so this is the example."
        </p>
      } else if household.is_example {
        <p>"This is an example. Change it to yours, and it's kept in this browser."</p>
      }
    </header>
    <Part
      icon={icons.hard_hat}
      title="Roster"
      summary="{pattern.days_away} away, {pattern.days_home} home, {flights.recovery_days} to recover"
      is_open={@is_first_visit}
    >
      <RosterFields/>
    </Part>
    <Part
      icon={icons.plane}
      title="Flights"
      summary="Out at {wording.hour(flights.takes_off)}, back at {wording.hour(flights.lands)}"
    >
      <FlightFields/>
    </Part>
    <Part
      icon={icons.school}
      title="School"
      summary="{school_days.with_noun("day", "days")} a week in term"
    >
      <SchoolFields/>
    </Part>
    <Part
      icon={icons.house}
      title="Names and travel"
      summary="{household.worker} and {household.child}"
    >
      <HomeFields/>
    </Part>
  </div>
}

view Part(icon: icons.Drawing, title: Str, summary: Str, is_open: Bool = false, children: view()) {
  <details open={is_open}>
    <summary>
      <Icon name={icon}/><span><strong>{title}</strong><small>{summary}</small></span>
    </summary>
    <div class="fields">children()</div>
  </details>
}

view RosterFields() {
  (pattern, flights) = (household.family.roster.pattern, household.family.roster.flights)

  <div class="segmented whole" role="group" aria-label="Common rosters">
    for (away, home) in common_rosters key (away, home) {
      <button
        aria-label="{away} away, {home} home"
        aria-pressed={pattern.days_away == away and pattern.days_home == home}
        on.click={household.change(it => {
          it.roster.pattern.days_away = away
          it.roster.pattern.days_home = home
        })}
      >
        "{away}/{home}"
      </button>
    }
  </div>
  <Field
    label="Days away"
    type="number"
    min="1"
    max={roster.max_days}
    value={pattern.days_away}
    on.change={household.change(it => it.roster.pattern.days_away = value)}
  />
  <Field
    label="Days home"
    type="number"
    min="1"
    max={roster.max_days}
    value={pattern.days_home}
    on.change={household.change(it => it.roster.pattern.days_home = value)}
  />
  <Field
    label="A day of flying out"
    hint="Any usual one will do, past or future."
    type="date"
    required
    value={date_of(pattern.first_flight)}
    on.change={household.change(it => it.roster.pattern.first_flight = value.day_number())}
  />
  <Field
    label="Recovery days"
    hint="Whole days to rest, after the day of landing."
    type="number"
    min="0"
    max={roster.max_recovery_days}
    value={flights.recovery_days}
    on.change={household.change(it => it.roster.flights.recovery_days = value)}
  />
}

view FlightFields() {
  flights = household.family.roster.flights

  <label>
    "Flight out leaves"
    <TimeField
      at={flights.takes_off}
      on.pick={household.change(it => it.roster.flights.takes_off = value)}
    />
  </label>
  <Field
    label="Minutes before"
    type="number"
    min="0"
    max={roster.max_airport_minutes}
    value={flights.minutes_before}
    on.change={household.change(it => it.roster.flights.minutes_before = value)}
  />
  <label>
    "Flight home lands"
    <TimeField
      at={flights.lands}
      on.pick={household.change(it => it.roster.flights.lands = value)}
    />
  </label>
  <Field
    label="Minutes after"
    type="number"
    min="0"
    max={roster.max_airport_minutes}
    value={flights.minutes_after}
    on.change={household.change(it => it.roster.flights.minutes_after = value)}
  />
  <p class="whole door-to-door">
    "With the minutes for the airport and the drive, {household.worker} leaves the house at "
    "{wording.hour(flights.takes_off - flights.minutes_before)} and is back in at "
    "{wording.hour(flights.lands + flights.minutes_after)}."
  </p>
}

view HomeFields() {
  <Field
    label="Who flies"
    maxlength="20"
    value={household.names.worker}
    on.input={household.rename(it => it.worker = copy value)}
  />
  <Field
    label="Who's at school"
    maxlength="20"
    value={household.names.child}
    on.input={household.rename(it => it.child = copy value)}
  />
  <Field
    label="Extra minutes on each trip"
    hint="Travel to each activity is timed from the middle of town. Add to it if you live further out."
    type="number"
    min="0"
    max={school.max_trip_minutes}
    value={household.family.extra_minutes}
    on.change={household.change(it => it.extra_minutes = value)}
  />
}
