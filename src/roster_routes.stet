// The routes for the people and the carts that can be booked.
import error
import json { Json }
import server/http { Created, Request, Response, SignedIn, Staff }
import server/verbs { Verbs }
import ./cart { Cart }
import ./name { Label, Name }
import ./state { database, Person }

pub fn add_routes(edit router: http.Router<Text>) {
  router.read("GET /people", list_people)
  router.write("POST /people", add_person)
  router.write("DELETE /people/:name", remove_person)
  router.read("GET /carts", list_carts)
  router.write("POST /carts", add_cart)
  router.write("DELETE /carts/:name", remove_cart)
}

type PageSize = Int where 1 <= it <= 500
data WantedPage is http.Query { from: Text = "", limit: PageSize = 100 }

data PersonEntry is Json { name: Name, full_name: Label }
data People is Json { people: List<PersonEntry>, next: Text? }

fn list_people(_: SignedIn<Text>, request: Request, wanted: WantedPage) -> People {
  database.read(request, state => {
    page = state.people.all().page(wanted.from, wanted.limit, (name, person) => {
      some(PersonEntry { name, full_name: person.full_name })
    })

    People { people: page.items, next: page.next }
  })
}

fn add_person(caller: Staff<Text>, request: Request, new: PersonEntry) -> Response {
  database.write(request, caller, (state, _) => {
    if state.people.has(new.name) { fail error.conflict(code: "name_taken") }
    state.people.insert(new.name, Person { full_name: new.full_name })
    Created(new).respond()
  })
}

fn remove_person(caller: Staff<Text>, request: Request, name: Name) -> Response {
  database.write(request, caller, (state, _) => {
    if not state.people.has(name) { fail error.not_found() }
    state.people.remove(name)
    http.empty(204)
  })
}

data Carts is Json { carts: List<Cart>, next: Text? }

fn list_carts(_: SignedIn<Text>, request: Request, wanted: WantedPage) -> Carts {
  database.read(request, state => {
    page =
      state.carts.all().page(wanted.from, wanted.limit, (name, load) => some(Cart { name, load }))
    Carts { carts: page.items, next: page.next }
  })
}

fn add_cart(caller: Staff<Text>, request: Request, new: Cart) -> Response {
  database.write(request, caller, (state, _) => {
    if state.carts.has(new.name) { fail error.conflict(code: "name_taken") }
    state.carts.insert(new.name, new.load)
    Created(new).respond()
  })
}

fn remove_cart(caller: Staff<Text>, request: Request, name: Name) -> Response {
  database.write(request, caller, (state, _) => {
    if not state.carts.has(name) { fail error.not_found() }
    state.carts.remove(name)
    http.empty(204)
  })
}
