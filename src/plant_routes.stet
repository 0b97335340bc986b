// The routes for the plant's layout.
import json
import server/http { Request, Response, SignedIn, Staff }
import server/verbs { Verbs }
import ./plant { Plant }
import ./state { database }

pub fn add_routes(edit router: http.Router<Text>) {
  router.read("GET /plant", show)

  // allow(mass-assignment): a supervisor is meant to set every field of the layout.
  router.write("PUT /plant", replace_layout)
}

fn show(_: SignedIn<Text>, request: Request) -> Plant {
  database.read(request, state => state.plant)
}

fn replace_layout(caller: Staff<Text>, request: Request, plant: Plant) -> Response {
  plant.validate()
  database.write(request, caller, (state, tx) => {
    if state.first_unsafe_day(plant, tx.now) is some(date) {
      return http.json(
        409,
        json.object()
          .put("error", "bookings_in_the_way")
          .put("message", "a booking doesn't fit that layout")
          .put("date", "{date}")
          .finish(),
      )
    }

    state.set_plant(plant)
    http.json_of(200, plant)
  })
}
