// The activities that the family could do, best first.
import ../state/browsing
import ./match_card { MatchCard }
import ./timeline { Legend }

pub view Directory() {
  <Legend/>
  <ol class="cards" aria-label="Ranked activities">
    for i, found in browsing.shown key found.activity.id {
      <MatchCard rank={i + 1} found={found}/>
    }
  </ol>
}
