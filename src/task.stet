// What a supervisor asks for.
import ./minute { Minute }
import ./name { Name }
import ./outing { Member }

pub type TaskMinutes = Int where 1 <= it <= 1_440

// `after` names earlier tasks of the same booking, which have to end before this one starts.
pub data Task {
  name: Name,
  room: Name,
  minutes: TaskMinutes,
  team: List<Member>,
  not_before: Minute? = none,
  after: List<Name> = [],
}

// Whether this task has to wait for one that's listed before it.
pub fn Task.waits_for(self, earlier: Task) -> Bool {
  @after.has(earlier.name) or @team.any(member => {
    earlier.team.any(other => {
      other.person == member.person or (member.cart is not none and other.cart == member.cart)
    })
  })
}

pub fn Task.has(self, person: Str) -> Bool { @team.any(member => member.person == person) }
