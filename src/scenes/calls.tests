// How the scenes in this folder call the server, and sum up its replies.
import json
import time
import server/scenarios { Reply, TestClient, as_user }
import ../replies { Itinerary, ShownBooking, minute_of, wish_json }
import ../task { Task }

pub fn client(name: Str) -> TestClient {
  as_user(name).with_header("authorization", "Bearer token-of-{name}-0123456789")
}

// A scene begins at 03:00 on March 1 by the plant's clocks.
pub fn at(clock: Str) -> Text { "2027-03-01T{clock}:00-06:00" }

pub fn minute_at(clock: Str) -> Int { minute_in(at(clock)) }
pub fn minute_in(text: Str) -> Int { minute_of(time.parse(text) else panic("that's a time")) }

fn clock_at(moment: Moment) -> Text {
  minutes = minute_of(moment) - minute_at("00:00")
  "{(minutes / 60).zero_pad(2)}:{(minutes % 60).zero_pad(2)}"
}

// The body of a booking or a revision.
pub fn wish_from(from: Str?, wanted: [Task], until: Str? = none) -> Text {
  wish_json(wanted, from.map(clock => minute_at(clock)), until.map(clock => minute_at(clock)))
}

// Returns the new booking's path.
pub fn book_from_seven(wanted: [Task]) -> Text {
  "/bookings/{client("sofia").post("/bookings", wish_from("07:00", wanted)).text_at("id")}"
}

// Previews a revision and then makes it. Only that is saved, and both give the same reply.
pub fn revise(path: Str, from: Str?, wanted: [Task] = [], until: Str? = none) -> Reply {
  (marco, wish) = (client("marco"), wish_from(from, wanted, until))
  before = marco.get(path).body
  preview = marco.post("{path}/plans", wish)
  expect marco.get(path).body == before

  reply = marco.post("{path}/revisions", wish)
  expect (reply.status(), reply.body) == (preview.status(), preview.body)
  expect marco.get(path).body == if reply.status() == 200 { reply.body } else { before }
  reply
}

// Previews the tasks from 07:00, books them, replaces the booking and cancels it. The first three
// have the same outline. Returns the booking's reply.
pub fn expect_outline(wanted: [Task], expected: Str) -> Reply {
  (sofia, wish) = (client("sofia"), wish_from("07:00", wanted))
  expect outline(sofia.post("/plans", wish)) == expected

  booked = sofia.post("/bookings", wish)
  path = "/bookings/{booked.text_at("id")}"
  expect outline(booked, 201) == expected and outline(sofia.put(path, wish)) == expected
  expect sofia.delete(path).status() == 204
  booked
}

// Each task, each outing and the changes, as in "bond 08:00-09:00, ana 07:46-09:05, 2 changes".
pub fn outline(reply: Reply, status: Int = 200) -> Text {
  expect reply.status() == status
  booking = json.decode<ShownBooking>(reply.body)
  work = booking.tasks.map(each => "{each.name} {clock_at(each.start)}-{clock_at(each.end)}")
  outings = booking.outings().map(each => {
    "{each.person} {clock_at(each.start())}-{clock_at(each.end())}"
  })

  "{(work + outings).join(", ")}, {reply.int_at("changes")} changes"
}

// A person's day, as in "lobby walk 07:46-07:47, gowning change 07:47-07:51".
pub fn steps_of(person: Str) -> Text {
  reply = client("screen").get("/people/{person}/itinerary?date=2027-03-01")
  json.decode<Itinerary>(reply.body).steps
    .map(step => "{step.place} {step.activity} {clock_at(step.start)}-{clock_at(step.end)}")
    .join(", ")
}

pub fn refusal_of(reply: Reply) -> (Int, Text) { (reply.status(), reply.text_at("field")) }

pub fn expect_clock_set_back(reply: Reply) {
  expect reply.status() == 409 and reply.text_at("error") == "clock_set_back"
  expect reply.text_at("message").contains("set back")
    and reply.text_at("message").contains("later `from`")
}
