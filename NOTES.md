# Notes

## Open questions
SPEC.md is a short brief. These are the answers that the program assumes.

- **May someone with no cart share an airlock turn with a waste cart?** Yes. Materials travel on
  carts, and the garments that people put on aren't counted as clean materials.
- **Is an empty waste cart waste?** Yes. A cart is for waste or for clean materials, for good.
- **Can a cart be left in a room?** No. Carts are kept outside, and one person pushes a cart in and
  out again. Someone who needs another cart, or none, goes outside first.
- **Does clothing last from one booking to the next?** No. Everyone starts and ends a booking
  outside, so tasks that should share a change belong in one booking.
- **Is clothing still good after a visit to a dirtier room?** No. Going back takes a fresh change.
  It doesn't wear out with time, though.
- **Do a layout's new garments apply to bookings that were already made?** No, by rule 6. A booking
  keeps the garments that it was given, and a day's stock counts those. To give it the new ones,
  replace it before it begins.

## Rules that must always hold
1. Nobody is sent from a dirtier room to a cleaner one without changing in an airlock on the way.
2. No room or airlock ever holds more people than its limit, counting those who are only passing
   through or waiting.
3. Waste and clean materials are never in an airlock together.
4. No person or cart is expected in two places at once.
5. A task's whole team is in its room, with its carts, from its start to its end.
6. An itinerary that has been given out stays as it is, unless a supervisor changes or cancels that
   booking before it begins.

## Other rules
- Bookings are first come, first served. A new one never moves another, and canceling one doesn't
  move the rest up.
- Tasks are placed one at a time, each as early as the planner finds room for it, even if that takes
  a route with another change. It doesn't try every arrangement, so it can answer `no_time` for a
  tight booking that a cleverer plan would fit.
- People set out as late as they can. Those who have to be early wait in the task's room if it has
  places. To get ahead of others, nobody is sent in over an hour earlier than the first of their
  team would set out in an empty plant. The task starts later instead.
- Between two tasks, a person waits inside for up to about 30 minutes for each change that this
  saves, and at most about an hour, on top of the time that going out and back would take.
  Otherwise they go outside.
- Those who share an airlock turn enter together, go the same way and leave together. They may be
  from different bookings.
- Someone may enter a room or an airlock in the same minute that another leaves it.
- An outing ends with one minute outside, before that person or cart can go in again.
- If `from` has passed, planning begins at the next whole minute. If `until` has, it's refused.
- A suggestion covers one booking, and is as of when that was planned. It may end later than the
  order given. Every order is considered for up to four tasks whose teams add up to at most 25
  people. Beyond that, a better order can be missed.
- Any supervisor may replace or cancel any booking until its first step. One that has ended can be
  deleted, and is kept until then.
- A layout is refused if a booking that hasn't ended would break a rule in it. The reply's `date` is
  the first such day. A person or a cart can't be removed until their bookings have ended.
- An outing that crosses midnight is in both days' itineraries. A turn and its garments belong to
  the day on which the turn starts.
