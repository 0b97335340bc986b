// The lemmas behind state.stet's claims.
part of state

spec fn State.copies_in(self, ids: [Text], outing: Outing) -> Int {
  ids.sum(id => @outings_of(id).count_of(outing))
}

// If `ids` and `except` cover each booking that has the outing, they cover each stored copy of it.
proof fn covers_every_copy(state: State, outing: Outing, ids: [Text], except: Str?) {
  require every id: Text {
    id == except or ids.has(id) or not state.outings_of(id).has(outing)
  }

  claim state.all_outings().count_of(outing)
    <= state.outings_of(except).count_of(outing) + state.copies_in(ids, outing)

  count_by_ids(state, state.ids(), outing)
  ids_differ(state)
  if except is some(id) {
    sum_within(state.ids(), ids + [id], each => state.outings_of(each).count_of(outing))
  } else {
    sum_within(state.ids(), ids, each => state.outings_of(each).count_of(outing))
  }
}

proof fn ids_differ(state: State) {
  claim every id: Text { state.ids().count_of(id) <= 1 }

  prove every j in 0..state.ids().size {
    every i in 0..j { state.ids()[i] != state.ids()[j] }
  }
}

proof fn count_by_ids(state: State, ids: [Text], outing: Outing) {
  claim ids.flat_map(id => state.outings_of(id)).count_of(outing) == state.copies_in(ids, outing)
}

proof fn empty_plant_is_safe(state: State, plant: Plant, minute: Minute) {
  require every id: Text {
    every outing in state.outings_of(id) { not outing.is_out_at(minute) }
  }

  claim state.is_safe_at(plant, minute)

  prove every outing: Outing {
    if outing.is_out_at(minute) { state.all_outings().count_of(outing) == 0 }
  } by {
    covers_every_copy(state, outing, [], none)
  }

  safety.checking_everyone_is_enough(plant, [], state.all_outings(), minute)
}
