// What's on in Banksia Bay. The town and everything in it are made up. Each price is in cents, and
// covers one adult and one child.
import ../rules/activity { Activity }
import ./classes
import ./clubs
import ./events

pub const town = "Banksia Bay"

pub const activities: List<Activity> = classes.all + clubs.all + events.all
