// The lemmas behind state.stet's claims.
part of state

spec fn State.copies_in(self, ids: [Text], outing: Outing) -> Int {
  ids.sum(id => @outings_of(id).count_of(outing))
}

// If `ids` and `except` cover each booking that has the outing, they cover each stored copy of it.
proof fn covers_every_copy(state: State, outing: Outing, ids: [Text], except: Str?) {
  require every id: Text {
    id == except or ids.has(id) or not state.outings_of(id).has(outing)
  }

  claim state.all_outings().count_of(outing)
    <= state.outings_of(except).count_of(outing) + state.copies_in(ids, outing)

  count_by_ids(state, state.ids(), outing)
  ids_differ(state)
  if except is some(id) {
    sum_within(state.ids(), ids + [id], each => state.outings_of(each).count_of(outing))
  } else {
    sum_within(state.ids(), ids, each => state.outings_of(each).count_of(outing))
  }
}

proof fn ids_differ(state: State) {
  claim every j in 0..state.ids().size {
    every i in 0..j { state.ids()[i] != state.ids()[j] }
  }
}

proof fn count_by_ids(state: State, ids: [Text], outing: Outing) {
  claim ids.flat_map(id => state.outings_of(id)).count_of(outing) == state.copies_in(ids, outing)
}

// A sum over different ids is at most the sum over a list that has each of those that count.
proof fn sum_within(few: [Text], many: [Text], amount: fn(Text) -> Int) {
  require every j in 0..few.size {
    every i in 0..j { few[i] != few[j] }
  }

  require every id in many { amount(id) >= 0 }
  require every id in few { amount(id) == 0 or many.has(id) }
  claim few.sum(amount) <= many.sum(amount)
  decreases few.size

  last = few.last() else return
  if many.find(last) is some(at) {
    sum_without(many, at, amount)
    sum_within(few[..few.size - 1], many.without(at), amount)
  } else {
    sum_within(few[..few.size - 1], many, amount)
  }
}
