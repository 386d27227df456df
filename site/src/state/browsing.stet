// The directory as it stands for this family, and the part of it that they've asked to see.
import ../catalogue/catalogue
import ../rules/ranking { Window }
import ./household
import ./today

// Today's sessions may be over already, so the soonest start is tomorrow.
pub live window = Window { first: today.day + 1, last: today.day + 13 * 7 }

live directory = ranking.directory(catalogue.activities, household.family, @window)

pub live shown = ranking.ranked(@directory.matches, :most_sessions, 1)
