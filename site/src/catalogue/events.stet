import ../rules/activity { Activity, Price }
import ../rules/calendar { clock }
import ../rules/timetable { Timetable }

pub const all: List<Activity> = [
  Activity {
    id: "stars",
    name: "Stargazing Nights",
    kind: :event,
    venue: "Mount Misery Lookout",
    about: "Three dark evenings with the astronomy club's big telescopes.",
    minutes_each_way: 35,
    timetable: Timetable {
      weekdays: [:friday],
      starts: clock(19, 30),
      minutes: 120,
      sessions: 3,
      every_weeks: 3,
      intake: :any_week,
      has_term_breaks: false,
    },
    price: Price { each_visit: 24_00 },
  },
  Activity {
    id: "camp",
    name: "Bushcraft Weekend",
    kind: :event,
    venue: "Yabby Creek Camp",
    about: "Two days of shelters, knots and damper, sleeping at home between.",
    minutes_each_way: 45,
    timetable: Timetable {
      weekdays: [:saturday, :sunday],
      starts: clock(9),
      minutes: 420,
      sessions: 2,
      intake: :week_of_month(3),
      has_term_breaks: false,
    },
    compulsory: 2,
    price: Price { fee: 110_00 },
  },
  Activity {
    id: "films",
    name: "Moonlight Movies",
    kind: :event,
    venue: "The Old Drive-In",
    about: "A season ticket for five family films on the grass.",
    minutes_each_way: 15,
    timetable: Timetable {
      weekdays: [:saturday],
      starts: clock(19),
      minutes: 120,
      sessions: 5,
      intake: :term_weeks([1, 6]),
    },
    price: Price { fee: 75_00 },
  },
  Activity {
    id: "fossils",
    name: "Fossil Dig",
    kind: :event,
    venue: "Limestone Cliffs",
    about: "A morning with the museum's palaeontologist. Keep what you find.",
    minutes_each_way: 50,
    timetable: Timetable {
      weekdays: [:saturday],
      starts: clock(8, 30),
      minutes: 210,
      sessions: 1,
      intake: :week_of_month(4),
      has_term_breaks: false,
    },
    compulsory: 1,
    price: Price { fee: 48_00 },
  },
]
