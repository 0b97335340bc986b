// The lemmas behind state.stet's claims.
part of state

spec fn State.copies_in(self, ids: [Text], outing: Outing) -> Int {
  ids.sum(id => @outings_of(id).count_of(outing))
}

// If `ids` covers each booking that has the outing, it covers each stored copy of it.
proof fn covers_every_copy(state: State, outing: Outing, ids: [Text], except: Str?) {
  require every id: Text {
    id == except or ids.has(id) or not state.outings_of(id).has(outing)
  }

  claim state.all_outings(except).count_of(outing) <= state.copies_in(ids, outing)

  count_by_ids(state, state.ids(except), outing)
  ids_differ(state, except)
  sum_within(state.ids(except), ids, id => state.outings_of(id).count_of(outing))
}

proof fn ids_differ(state: State, except: Str?) {
  claim every id: Text { state.ids(except).count_of(id) <= 1 }

  prove every j in 0..state.ids(except).size {
    every i in 0..j { state.ids(except)[i] != state.ids(except)[j] }
  }
}

proof fn count_by_ids(state: State, ids: [Text], outing: Outing) {
  claim ids.flat_map(id => state.outings_of(id)).count_of(outing) == state.copies_in(ids, outing)
}

proof fn empty_plant_is_safe(state: State, plant: Plant, minute: Minute) {
  require every id: Text {
    every outing in state.outings_of(id) { not outing.is_out_at(minute) }
  }

  claim state.is_safe_at(plant, minute)

  safety.checking_everyone_is_enough(plant, [], state.all_outings(none), minute)
}

pub proof fn new_state_is_safe(first: Minute) { claim State {}.is_safe_from(first) }

// After one booking is saved or removed, the plant is safe at each minute at which that booking was
// checked, and as safe as it was at those when it has nobody out.
proof fn one_change_is_safe(before: State, after: State, id: Text, minute: Minute) {
  require after.bookings.differs_only_at(before.bookings, id)
  claim if safety.is_safe_at(before.plant, after.outings_of(id) + before.all_outings(id), minute) {
    after.is_safe_at(before.plant, minute)
  }

  claim if before.is_safe_at(before.plant, minute)
      and every outing in after.outings_of(id) { not outing.is_out_at(minute) } {
    after.is_safe_at(before.plant, minute)
  }

  spec checked = after.outings_of(id) + before.all_outings(id)
  prove every outing: Outing {
    after.all_outings(none).count_of(outing) <= checked.count_of(outing)
      and before.all_outings(id).count_of(outing) <= before.all_outings(none).count_of(outing)
  } by {
    others_stay(before, after, id, outing)
  }

  if safety.is_safe_at(before.plant, checked, minute) {
    safety.checking_everyone_is_enough(before.plant, checked, after.all_outings(none), minute)
  } else if before.is_safe_at(before.plant, minute)
      and every outing in after.outings_of(id) { not outing.is_out_at(minute) } {
    safety.checking_everyone_is_enough(
      before.plant,
      before.all_outings(none),
      after.all_outings(none),
      minute,
    )
  }
}

proof fn others_stay(before: State, after: State, id: Text, outing: Outing) {
  require after.bookings.differs_only_at(before.bookings, id)
  claim after.all_outings(none).count_of(outing)
    <= after.outings_of(id).count_of(outing) + before.all_outings(id).count_of(outing)
  claim before.all_outings(id).count_of(outing) <= before.all_outings(none).count_of(outing)

  covers_every_copy(after, outing, before.ids(id) + [id], none)
  count_by_ids(before, before.ids(id), outing)
  sum_same(
    before.ids(id),
    other => after.outings_of(other).count_of(outing),
    other => before.outings_of(other).count_of(outing),
  )

  covers_every_copy(before, outing, before.ids(none), id)
  count_by_ids(before, before.ids(none), outing)
}

// A minute before a revision takes effect isn't checked again. It's safe since nothing has changed.
proof fn kept_minute_is_safe(state: State, id: Text, revised: [Outing], minute: Minute) {
  require state.is_safe_at(state.plant, minute)
  require crowd_check.has_same_crowd(state.outings_of(id), revised, minute)
  require every outing in revised {
    state.outings_of(id).has(outing) or safety.has_safe_route(state.plant, outing)
  }

  claim safety.is_safe_at(state.plant, revised + state.all_outings(id), minute)

  spec (was, others) = (state.outings_of(id), state.all_outings(id))
  prove every outing: Outing {
    (was + others).count_of(outing) <= state.all_outings(none).count_of(outing)
  } by {
    parts_are_stored(state, id, outing)
  }

  safety.checking_everyone_is_enough(state.plant, state.all_outings(none), was + others, minute)
  safety.same_crowd_is_safe(state.plant, was, revised, others, minute)
}

proof fn parts_are_stored(state: State, id: Text, outing: Outing) {
  claim state.outings_of(id).count_of(outing) + state.all_outings(id).count_of(outing)
    <= state.all_outings(none).count_of(outing)

  count_by_ids(state, state.ids(id), outing)
  count_by_ids(state, state.ids(none), outing)
  ids_differ(state, id)
  sum_within(state.ids(id) + [id], state.ids(none), each => state.outings_of(each).count_of(outing))
}
