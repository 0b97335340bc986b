// Bookings as a client sends and reads them, and what a day's views should then show. None of this
// calls the program's code.
import json { Json }
import ./cart { Cart, Load }
import ./name { Name }
import ./outing { Activity, Outing, Step }
import ./minute { Span }
import ./plant { Grade }
import ./task { Task }

pub fn moment_of(minute: Int) -> Moment { Moment.from_seconds(minute * 60) }
pub fn minute_of(moment: Moment) -> Int { moment.seconds() / 60 }

data WishedMember { person: Text, cart: Text?, carries: Load? }

data WishedTask {
  name: Text,
  room: Text,
  minutes: Int,
  team: List<WishedMember>,
  not_before: Moment?,
  after: List<Name>?,
}

data Wish is Json { from: Moment?, until: Moment?, tasks: List<WishedTask> }

pub fn wish_json(tasks: [Task], from: Int?, until: Int?) -> Text {
  wished = tasks.map(task => WishedTask {
    name: task.name,
    room: task.room,
    minutes: task.minutes,
    team: task.team.map(member => WishedMember {
      person: member.person,
      cart: member.cart?.name,
      carries: member.carries,
    }),
    not_before: task.not_before.map(moment_of),
    after: if task.after.is_empty() { none } else { task.after },
  })

  json.encode(Wish { from: from.map(moment_of), until: until.map(moment_of), tasks: wished })
}

pub data ShownStep {
  start: Moment,
  end: Moment,
  place: Name,
  activity: Text,
  task: Name?,
  put_on: List<Text> = [],
  clothing: Grade,
  cart: Cart?,
  carries: Load?,
}

fn ShownStep.step(self) -> Step {
  activity: Activity = match @activity {
    "walk" => :walk
    "wait" => :wait
    "work" => :work(@task else panic("work names its task"))
    "change" => :change
    "pass" => :pass
    "leave" => :leave
    else => panic("that isn't an activity")
  }

  span = Span { start: minute_of(@start), end: minute_of(@end) }
  Step { place: @place, span, activity, clothing: @clothing }
}

pub data Itinerary { person: Name, steps: List<ShownStep> }
pub Itinerary is Json

pub fn Itinerary.start(self) -> Moment { @steps[0].start }
pub fn Itinerary.end(self) -> Moment { @steps[@steps.size - 1].end }

pub fn Itinerary.outing(self) -> Outing {
  (cart, carries) = (@steps[0].cart, @steps[0].carries)
  expect @steps.all(step => step.cart == cart and step.carries == carries)
  Outing { person: @person, cart, carries, steps: @steps.map(step => step.step()) }
}

pub data ShownTask { name: Name, start: Moment, end: Moment }
pub data Stock { airlock: Text, garment: Text, count: Int }
pub Stock is Json

pub data ShownBooking {
  start: Moment,
  end: Moment,
  tasks: List<ShownTask>,
  itineraries: List<Itinerary>,
  garments: List<Stock>,
}

pub ShownBooking is Json

// Its itineraries, cut after each minute outside.
pub fn ShownBooking.outings(self) -> List<Itinerary> {
  var outings = List<Itinerary>()
  for itinerary in @itineraries {
    var steps = List<ShownStep>()
    for step in itinerary.steps {
      steps.push(step)
      if step.place == "outside" {
        outings.push(Itinerary { person: itinerary.person, steps: replace(edit steps, []) })
      }
    }

    expect steps.is_empty()
  }

  outings
}

pub fn stock_for(steps: [ShownStep]) -> List<Stock> {
  used = steps.flat_map(step => step.put_on.map(garment => (step.place, garment)))
  Set.of(used).keys().sorted().map(((airlock, garment)) => {
    Stock { airlock, garment, count: used.count(each => each == (airlock, garment)) }
  })
}
