import ../rules/activity { Activity, Makeups, Price, Refunds }
import ../rules/calendar { clock }
import ../rules/timetable { Timetable }

pub const all: List<Activity> = [
  Activity {
    id: "climbing",
    name: "Climbing Buddies",
    kind: :club,
    venue: "The Silo",
    about: "Learn to belay each other on the first night, and then climb.",
    minutes_each_way: 20,
    timetable: Timetable {
      weekdays: [:friday],
      starts: clock(18, 30),
      minutes: 90,
      sessions: 12,
      intake: :any_week,
      has_term_breaks: false,
    },
    compulsory: 1,
    price: Price { fee: 45_00, each_visit: 14_00 },
  },
  Activity {
    id: "running",
    name: "Foreshore Fun Run",
    kind: :club,
    venue: "The Jetty",
    about: "Two flat kilometres before breakfast. Nobody minds a missed week.",
    minutes_each_way: 10,
    timetable: Timetable {
      weekdays: [:sunday],
      starts: clock(8),
      minutes: 45,
      sessions: 12,
      intake: :any_week,
      has_term_breaks: false,
    },
    price: Price { fee: 10_00 },
  },
  Activity {
    id: "robots",
    name: "Robot Workshop",
    kind: :club,
    venue: "High School Tech Block",
    about: "Build a robot between you, and teach it to get out of a maze.",
    minutes_each_way: 15,
    timetable: Timetable {
      weekdays: [:thursday],
      starts: clock(15, 30),
      minutes: 90,
      sessions: 8,
      intake: :term_weeks([1, 2, 3]),
    },
    compulsory: 1,
    price: Price { fee: 160_00 },
    policy: :makeups(Makeups {
      limit: 2,
      within_weeks: 3,
      weekday: :monday,
      starts: clock(17, 30),
    }),
  },
  Activity {
    id: "garden",
    name: "Community Garden Plot",
    kind: :club,
    venue: "Railway Reserve",
    about: "A bed of your own. The neighbours water it while you're away.",
    minutes_each_way: 5,
    timetable: Timetable {
      weekdays: [:saturday],
      starts: clock(8),
      minutes: 120,
      sessions: 14,
      intake: :week_of_month(1),
      has_term_breaks: false,
    },
    price: Price { fee: 60_00 },
    policy: :makeups(Makeups { limit: 3, within_weeks: 2, weekday: :monday, starts: clock(16) }),
  },
  Activity {
    id: "chess",
    name: "Chess and Toasties",
    kind: :club,
    venue: "The Corner Café",
    about: "A puzzle, a game and a cheese toastie each.",
    minutes_each_way: 5,
    timetable: Timetable {
      weekdays: [:tuesday],
      starts: clock(16),
      minutes: 75,
      sessions: 10,
      intake: :any_week,
    },
    price: Price { each_visit: 9_00 },
  },
  Activity {
    id: "choir",
    name: "All-Ages Choir",
    kind: :club,
    venue: "St Brigid's Hall",
    about: "No auditions and no sheet music, with a concert at the end of term.",
    minutes_each_way: 10,
    timetable: Timetable {
      weekdays: [:monday],
      starts: clock(18, 30),
      minutes: 75,
      sessions: 10,
      intake: :term_weeks([1, 2]),
    },
    price: Price { fee: 90_00 },
    policy: :refunds(Refunds { limit: 4, each: 6_00 }),
  },
  Activity {
    id: "archery",
    name: "Archery Pairs",
    kind: :club,
    venue: "Quarry Road Range",
    about: "A safety briefing comes first, and then it's ten metres and up.",
    minutes_each_way: 25,
    timetable: Timetable {
      weekdays: [:sunday],
      starts: clock(13, 30),
      minutes: 90,
      sessions: 9,
      intake: :any_week,
    },
    compulsory: 1,
    price: Price { fee: 198_00 },
    policy: :refunds(Refunds { limit: 3, each: 15_00 }),
  },
  Activity {
    id: "birds",
    name: "Wetland Bird Count",
    kind: :club,
    venue: "Black Swan Lake",
    about: "Count birds for a real survey, with binoculars and a thermos.",
    minutes_each_way: 20,
    timetable: Timetable {
      weekdays: [:sunday],
      starts: clock(6, 30),
      minutes: 120,
      sessions: 6,
      every_weeks: 2,
      intake: :week_of_month(2),
      has_term_breaks: false,
    },
    price: Price {},
  },
]
