// What several test files share.
import json
import ./booking { Booking }
import ./cart { Cart, Load }
import ./floor { Floor }
import ./ledger { Ledger }
import ./minute { Minute, Span }
import ./name { Name }
import ./outing { Activity, Member, Outing, Step }
import ./planner { Plan }
import ./plant { Airlock, Grade, Plant, Room, ShortMinutes }
import ./task { Task, TaskMinutes }

//   outside - lobby =gowning= hall - packing
//                              |
//                           =inner=
//                              |
//                           assembly - testing
pub const plant_json = """
  \{
    "rooms": \{
      "lobby": \{"grade": "unclassified", "capacity": 10},
      "hall": \{"grade": "iso8", "capacity": 3},
      "packing": \{"grade": "iso8", "capacity": 4},
      "assembly": \{"grade": "iso7", "capacity": 4},
      "testing": \{"grade": "iso7", "capacity": 1}
    },
    "doors": [
      \{"from": "outside", "to": "lobby"},
      \{"from": "hall", "to": "packing"},
      \{"from": "assembly", "to": "testing"}
    ],
    "airlocks": \{
      "gowning": \{"from": "lobby", "to": "hall", "capacity": 2, "cart_capacity": 2, "change_minutes": 4},
      "inner": \{"from": "hall", "to": "assembly", "capacity": 1, "cart_capacity": 1, "change_minutes": 6}
    },
    "garments": \{"iso8": ["smock", "gloves"], "iso7": ["coverall", "gloves"]}
  }
  """

pub fn sample_plant() -> Plant { json.decode<Plant>(plant_json) }

// Adds a second way out from the hall, which takes a change into a room that's as clean as
// "assembly", and then this long in a hatch.
pub fn with_hatch(take plant: Plant, pass_minutes: ShortMinutes) -> Plant {
  side = Airlock { from: "hall", to: "staging", capacity: 1, change_minutes: 6, one_way: true }
  plant.rooms["staging"] = Room { grade: :iso7, capacity: 1 }
  plant.airlocks["side"] = side
  plant.airlocks["hatch"] = Airlock { ..side, from: "staging", to: "outside", pass_minutes }
  plant
}

// README.md's example.
//
//   outside - lobby =gowning= packing =inner= assembly
pub const corridor_json = """
  \{
    "rooms": \{
      "lobby": \{"grade": "unclassified", "capacity": 10},
      "packing": \{"grade": "iso8", "capacity": 4},
      "assembly": \{"grade": "iso7", "capacity": 3, "walk_minutes": 2}
    },
    "doors": [\{"from": "outside", "to": "lobby"}],
    "airlocks": \{
      "gowning": \{"from": "lobby", "to": "packing", "capacity": 2, "cart_capacity": 1, "change_minutes": 4},
      "inner": \{"from": "packing", "to": "assembly", "capacity": 1, "change_minutes": 6}
    },
    "garments": \{"iso8": ["smock", "hairnet"], "iso7": ["coverall", "hood", "gloves"]}
  }
  """

pub const bin = Cart { name: "bin", load: :waste }
pub const trays = Cart { name: "trays", load: :clean }

// Steps from minute 0 on, with no gaps. Each stop is a place, its minutes, the activity and the
// clothing.
pub fn steps_through(stops: [(Str, Int, Activity, Grade)]) -> List<Step> {
  var steps = List<Step>(), clock = 0
  for (place, minutes, activity, clothing) in stops {
    steps.push(Step {
      place,
      span: Span { start: clock, end: clock + minutes },
      activity,
      clothing,
    })

    clock += minutes
  }

  steps
}

pub fn to_assembly_and_back() -> List<Step> {
  steps_through([
    ("lobby", 1, :walk, :unclassified),
    ("gowning", 4, :change, :iso8),
    ("hall", 1, :walk, :iso8),
    ("inner", 6, :change, :iso7),
    ("assembly", 1, :walk, :iso7),
    ("assembly", 30, :work("fit"), :iso7),
    ("inner", 1, :pass, :iso7),
    ("hall", 1, :walk, :iso8),
    ("gowning", 1, :pass, :iso8),
    ("lobby", 1, :walk, :unclassified),
    ("outside", 1, :leave, :unclassified),
  ])
}

// This changes in "gowning" from minute 1 to 5, and is in "assembly" from 12 to 43.
pub fn outing_of(person: Name, cart: Cart? = none, carries: Load? = none) -> Outing {
  Outing { person, cart, carries, steps: to_assembly_and_back() }
}

// As in "lobby walk 0-1, gowning change 1-5".
pub fn describe(steps: [Step]) -> Text {
  steps.map(step => "{step.place} {step.activity} {step.span.start}-{step.span.end}").join(", ")
}

// A task for people who bring no carts.
pub fn task_for(people: [Str], name: Name, room: Name, minutes: TaskMinutes = 10) -> Task {
  Task { name, room, minutes, team: people.map(person => Member { person }) }
}

pub fn task_with_cart(person: Name, cart: Cart, name: Name, room: Name) -> Task {
  Task { name, room, minutes: 10, team: [Member { person, cart }] }
}

// The same task, with everyone in its team carrying this by hand.
pub fn carrying(load: Load?, task: Task) -> Task {
  Task { ..task, team: task.team.map(member => Member { person: member.person, carries: load }) }
}

pub fn ledger_of(plant: Plant, outings: [Outing] = [], start: Int = 0, end: Int = 300) -> Ledger {
  var ledger = Ledger(Floor(plant), Span { start, end })
  for outing in outings { ledger.reserve(outing) }
  ledger
}

pub fn booking_of(ledger: Ledger, tasks: [Task]) -> Booking {
  Booking { title: none, booked_by: "sofia", tasks, plan: planner.plan(ledger, tasks) }
}

// The outings of those who are inside at this minute, and have one of these tasks.
pub fn stayers_of(was: Plan, tasks: [Task], from: Minute) -> List<Outing> {
  was.outings.filter(outing => {
    outing.span().start < from
      and not outing.cut_at(from).is_finished()
      and tasks.any(task => task.has(outing.person))
  })
}
