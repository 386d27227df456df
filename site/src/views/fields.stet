import time
import ../rules/calendar { ClockTime, clock }

// A field with a hint takes a whole row of its form.
pub view Field(label: Str, hint: Str? = none, ...input) {
  <div class="field" class.has-hint={hint is not none}>
    <label>{label} <input aria-description={hint} .../></label>
    if hint is some(words) { <small aria-hidden="true">{words}</small> }
  </div>
}

// A time of day to edit. It says nothing while it's blank or half typed.
pub view TimeField(at: ClockTime, on.pick: ClockTime, ...input) {
  <input
    type="time"
    required
    value={time.TimeOfDay { hour: at / 60, minute: at % 60, second: 0, ms: 0 }}
    on.change={on.pick(clock(value.hour, value.minute))}
    ...
  />
}
