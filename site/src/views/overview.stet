// How much time at home the roster leaves.
import ../rules/days
import ../scale { Scale }
import ../state/browsing
import ../state/household
import ../state/planning
import ./timeline { Legend, OutingDots, Timeline }

pub view Overview() {
  (roster, window) = (household.family.roster, browsing.window)
  home = days.time_at_home(roster, window.first, window.last)
  scale = Scale.covering(window.first, window.last)

  <section class="overview panel">
    <h2>
      "In the next {browsing.horizon.label}, {household.worker} is home and rested for "
      <em>{home.days.with_noun("whole day", "whole days")}</em>
      ", with "
      <em>{home.weekends.with_noun("weekend", "weekends")}</em>
      " to spend with {household.child}."
    </h2>
    <Timeline
      scale={scale}
      history={planning.drawn_history}
      label="The roster for the next {browsing.horizon.label}"
    >
      <OutingDots scale={scale} outings={planning.outings}/>
    </Timeline>
    <Legend/>
  </section>
}
