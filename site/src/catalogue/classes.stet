import ../rules/activity { Activity, Makeups, Price, Refunds }
import ../rules/calendar { clock }
import ../rules/timetable { Timetable }

pub const all: List<Activity> = [
  Activity {
    id: "pottery",
    name: "Pottery for Two",
    kind: :class,
    venue: "The Old Butter Factory",
    about: "One wheel between you, and a wobbly dinner set to take home.",
    minutes_each_way: 15,
    timetable: Timetable {
      weekdays: [:saturday],
      starts: clock(10),
      minutes: 90,
      sessions: 8,
      intake: :term_weeks([1, 2, 3, 6, 7, 8]),
    },
    compulsory: 1,
    price: Price { fee: 240_00 },
    policy: :makeups(Makeups { limit: 3, within_weeks: 3, weekday: :sunday, starts: clock(14) }),
  },
  Activity {
    id: "swimming",
    name: "Side-by-Side Swimming",
    kind: :class,
    venue: "Banksia Bay Aquatic Centre",
    about: "Stroke correction in neighbouring lanes. The child usually wins.",
    minutes_each_way: 10,
    timetable: Timetable {
      weekdays: [:thursday],
      starts: clock(16, 30),
      minutes: 45,
      sessions: 10,
      intake: :any_week,
    },
    price: Price { fee: 180_00 },
    policy: :makeups(Makeups { limit: 4, within_weeks: 4, weekday: :saturday, starts: clock(8) }),
  },
  Activity {
    id: "karate",
    name: "Family Karate",
    kind: :class,
    venue: "Scout Hall, Wattle Street",
    about: "White belts together, twice a week, with a grading at the end.",
    minutes_each_way: 10,
    timetable: Timetable {
      weekdays: [:monday, :thursday],
      starts: clock(18),
      minutes: 60,
      sessions: 16,
      intake: :week_of_month(1),
    },
    compulsory: 1,
    price: Price { fee: 210_00 },
  },
  Activity {
    id: "ukulele",
    name: "Ukulele from Scratch",
    kind: :class,
    venue: "Library Annexe",
    about: "Four chords and forty songs. Instruments are lent for the term.",
    minutes_each_way: 10,
    timetable: Timetable {
      weekdays: [:monday],
      starts: clock(16),
      minutes: 45,
      sessions: 9,
      intake: :term_weeks([1, 2]),
    },
    price: Price { fee: 135_00 },
    policy: :refunds(Refunds { limit: 3, each: 10_00 }),
  },
  Activity {
    id: "cooking",
    name: "Cook the Friday Dinner",
    kind: :class,
    venue: "Community Kitchen",
    about: "Make a meal from a different country each week, and then eat it.",
    minutes_each_way: 15,
    timetable: Timetable {
      weekdays: [:friday],
      starts: clock(17),
      minutes: 120,
      sessions: 6,
      intake: :term_weeks([1, 3, 5]),
    },
    compulsory: 1,
    price: Price { fee: 40_00, each_visit: 22_00 },
  },
  Activity {
    id: "sailing",
    name: "Learn to Sail a Dinghy",
    kind: :class,
    venue: "Pelican Point Yacht Club",
    about: "Two to a boat. It opens with two weeks of capsize drills.",
    minutes_each_way: 25,
    timetable: Timetable {
      weekdays: [:sunday],
      starts: clock(9),
      minutes: 180,
      sessions: 8,
      intake: :term_weeks([1, 2, 3]),
    },
    compulsory: 2,
    price: Price { fee: 380_00 },
  },
  Activity {
    id: "woodwork",
    name: "Build a Billycart",
    kind: :class,
    venue: "The Town Shed",
    about: "Saw, sand and paint a cart, in time for the hill race.",
    minutes_each_way: 15,
    timetable: Timetable {
      weekdays: [:wednesday],
      starts: clock(17),
      minutes: 90,
      sessions: 6,
      intake: :term_weeks([1, 5]),
    },
    compulsory: 1,
    price: Price { fee: 150_00 },
    policy: :makeups(Makeups { limit: 2, within_weeks: 2, weekday: :saturday, starts: clock(13) }),
  },
  Activity {
    id: "riding",
    name: "Trail Riding",
    kind: :class,
    venue: "Red Gum Stables",
    about: "Groom, saddle up and ride the creek track, a long way out of town.",
    minutes_each_way: 40,
    timetable: Timetable {
      weekdays: [:friday],
      starts: clock(15, 45),
      minutes: 90,
      sessions: 6,
      intake: :any_week,
    },
    price: Price { each_visit: 65_00 },
  },
  Activity {
    id: "circus",
    name: "Holiday Circus School",
    kind: :class,
    venue: "The Showground",
    about: "Juggling, trapeze and a two-person pyramid, in three mornings.",
    minutes_each_way: 15,
    timetable: Timetable {
      weekdays: [:thursday, :friday, :saturday],
      starts: clock(9, 30),
      minutes: 150,
      sessions: 3,
      intake: :holidays,
      has_term_breaks: false,
    },
    compulsory: 1,
    price: Price { fee: 132_00 },
  },
]
