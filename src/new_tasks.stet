// The tasks that a supervisor sends in a booking or a revision, and how their names are looked up.
import ./cart { Cart, Load }
import ./minute { rounded_up }
import ./name { Name }
import ./outing { Member }
import ./plant { invalid }
import ./state { State }
import ./task { Task, TaskMinutes }

pub const most_tasks = 30

pub type TaskNames = List<Name> where it.size <= most_tasks

pub data NewMember { person: Name, cart: Name?, carries: Load? }
pub type NewTeam = List<NewMember> where 1 <= it.size <= 20

pub data NewTask {
  name: Name,
  room: Name,
  minutes: TaskMinutes,
  team: NewTeam,
  not_before: Moment?,
  after: TaskNames = [],
}

// Looks up the tasks' names. In a revision, they follow the tasks that are `kept`.
pub fn resolve(wanted: [NewTask], state: State, kept: [Task] = []) -> List<Task> {
  var tasks = copy kept
  for i, new in wanted { tasks.push(new.resolve(state, tasks, "tasks[{i}]")) }
  tasks.split_off(kept.size)
}

fn NewTask.resolve(self, state: State, earlier: [Task], field: Str) -> Task {
  if earlier.any(task => task.name == @name) { fail invalid("{field}.name", "is used twice") }
  if not state.plant.rooms.has(@room) { fail invalid("{field}.room", "isn't a room") }
  for i, name in @after {
    if not earlier.any(task => task.name == name) {
      fail invalid("{field}.after[{i}]", "isn't an earlier task")
    }
  }

  var team = List<Member>()
  for i, new in @team { team.push(new.resolve(state, team, "{field}.team[{i}]")) }

  not_before = @not_before.map(moment => rounded_up(moment))
  Task { name: @name, room: @room, minutes: @minutes, team, not_before, after: @after }
}

fn NewMember.resolve(self, state: State, teammates: [Member], field: Str) -> Member {
  if not state.people.has(@person) { fail invalid("{field}.person", "isn't a known person") }
  if teammates.any(other => other.person == @person) {
    fail invalid("{field}.person", "is already in the team")
  }

  name = @cart else return Member { person: @person, carries: @carries }
  if @carries is not none {
    fail invalid("{field}.carries", "can't be given with a cart")
  }

  load = state.carts.get(name) else fail invalid("{field}.cart", "isn't a known cart")
  if teammates.any(other => other.cart?.name == name) {
    fail invalid("{field}.cart", "is already in the team")
  }

  Member { person: @person, cart: Cart { name, load } }
}
