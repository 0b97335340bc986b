// The routes for the people who can be booked.
import error
import json { Json }
import server/http { Created, Reply, Request, Response, Staff }
import server/verbs { Verbs }
import ./name { Label, Name }
import ./state { database, Person }

pub fn add_routes(edit router: http.Router<Text>) { router.write("POST /people", add_person) }

data PersonEntry is Json { name: Name, full_name: Label }

fn add_person(caller: Staff<Text>, request: Request, new: PersonEntry) -> Response {
  database.write(request, caller, (state, _) => {
    if state.people.has(new.name) { fail error.conflict(code: "name_taken") }
    state.people.insert(new.name, Person { full_name: new.full_name })
    Created(new).respond()
  })
}
