import ./samples { bin, booking_of, ledger_of, sample_plant, task_for, task_with_cart }

fn view_of(tasks: [Task]) -> BookingView {
  of_booking(none, booking_of(ledger_of(sample_plant()), tasks), sample_plant().garments)
}

test "each change takes a fresh outfit from its airlock" {
  view = view_of([
    task_for(["ana", "beto"], "fit", "assembly"),
    task_for(["ana"], "pack", "packing"),
    task_for(["ana"], "probe", "testing"),
  ])

  expect view.changes == 5
  expect view.garments.map(line => "{line.airlock} {line.garment} {line.count}")
    == ["gowning gloves 2", "gowning smock 2", "inner coverall 3", "inner gloves 3"]
}

test "a person's outings make one itinerary, which says what to put on and what to push" {
  view = view_of([
    task_for(["beto", "ana"], "sweep", "lobby"),
    task_with_cart("ana", bin, "clear", "hall"),
  ])

  expect view.itineraries.map(itinerary => itinerary.person) == ["ana", "beto"]
  steps = view.itineraries[0].steps
  expect steps.map(step => step.activity).join(" ")
    == "walk work leave walk change walk work pass walk leave"

  expect steps[1].task == "sweep" and steps[1].cart is none and steps[1].put_on is none
  expect steps[4].put_on == ["smock", "gloves"]
    and steps[4].cart == bin
    and steps[4].clothing is :iso8
}
