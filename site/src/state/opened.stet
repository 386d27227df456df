// The activity whose details are showing.
import ../rules/activity { Activity }
import ../rules/calendar { Day }

// Until a start is chosen, the details follow the best one, or the best with the plan.
pub data Opened { activity: Activity, start: Day? }

pub var current: Opened? = none

pub fn open(take activity: Activity, start: Day? = none) { @current = Opened { activity, start } }

pub fn close() { @current = none }
