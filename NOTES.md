# Notes

## Open questions
SPEC.md is a short brief. These are the answers that the program assumes.

- **May someone with no cart share an airlock turn with a waste cart?** Yes. Materials travel on
  carts, and the garments that people put on aren't counted as clean materials.
- **Is an empty waste cart waste?** Yes. A cart is for waste or for clean materials, for good.
- **Can a cart be left in a room?** No. Carts are kept outside, and one person pushes a cart in and
  out again. Someone who needs another cart, or none, goes outside first.
- **Does clothing last from one booking to the next?** No. Everyone starts and ends a booking
  outside, so tasks that should share a change belong in one booking.
- **Is clothing still good after a visit to a dirtier room?** No. Going back takes a fresh change.
  It doesn't wear out with time, though.
- **May allowed waits add up?** Yes. Each gap is judged by itself, and tasks start as early as they
  can. So four five-minute tasks can be spread over the five hours that a way out is blocked, with
  their person inside throughout. The alternative is a limit on all the waiting in one outing.
- **After the clock is set back, should a preview be refused whenever its booking would be?** No.
  `clock_set_back` only replaces a 500. If an old booking's places are all still there, but with a
  lower limit or another turn length, `POST /plans` gives a plan that `POST /bookings` may refuse.

## Rules that must always hold
1. Nobody is sent from a dirtier room to a cleaner one without changing in an airlock on the way.
2. No room or airlock ever holds more people than its limit, counting those who are only passing
   through or waiting.
3. Waste and clean materials are never in an airlock together.
4. No person or cart is expected in two places at once.
5. A task's whole team is in its room, with its carts, from its start to its end.
6. An itinerary that has been given out stays as it is, unless a supervisor changes or cancels that
   booking before it begins. So no other booking moves to let someone out.
7. No new plan shuts anyone in. Someone who goes outside after a task is out at most an hour later
   than the last of that task's team would be with the plant to themselves. The same goes for a gap
   between two tasks that's too long to wait inside. Bookings that were stored with longer waits stay
   as they are, and are no reason to refuse another booking or a layout.
8. A clock that was set back never makes planning, booking or replacing answer 500.

## Other rules
- Bookings are first come, first served. A new one never moves another, and canceling one doesn't
  move the rest up.
- Tasks are placed one at a time, each as early as the planner finds room for it, even if that takes
  a route with another change. It doesn't try every arrangement, so it can answer `no_time` for a
  tight booking that a cleverer plan would fit.
- People set out as late as they can. Those who have to be early wait in the task's room if it has
  places. To get ahead of others, nobody is sent in over an hour earlier than the first of their
  team would set out in an empty plant. The task starts later instead.
- Between two tasks, a person waits inside for up to about 30 minutes for each change that this
  saves, and at most about an hour, on top of the time that going out and back would take.
  Otherwise they go outside, as soon as there's a way. If others hold up their way out, going out and
  back is timed as in an empty plant, with their own team's queues, so being held up excuses nothing.
- To keep rule 7, the task before the wait starts later, as early as the planner finds room, or else
  the answer is `no_time`. First, though, the planner tries a faster way out that takes another
  change, and for a gap, sending the person out and back in time for their next task.
- Those who share an airlock turn enter together, go the same way and leave together. They may be
  from different bookings.
- Someone may enter a room or an airlock in the same minute that another leaves it.
- An outing ends with one minute outside, before that person or cart can go in again.
- If `from` has passed, planning begins at the next whole minute. If `until` has, it's refused.
- A suggestion covers one booking, and is as of when that was planned. It may end later than the
  order given. Every order is considered for up to four tasks whose teams add up to at most 25
  people. Beyond that, a better order can be missed. `no_time` comes with no order, even if another
  would fit.
- Any supervisor may replace or cancel any booking until its first step. One that has ended can be
  deleted, and is kept until then. In between it can't be called off, even in part, so it holds its
  people, carts and places, and the layout can't drop an airlock that it uses.
- A layout's new garments don't reach bookings that were already made. A booking keeps the garments
  that it was given, and a day's stock counts those. To give it the new ones, replace it.
- A layout is refused if a booking that hasn't ended would break a rule in it. The reply's `date` is
  the first such day. It's also refused if it regrades a room that such a booking uses, even to a
  dirtier grade. A person or a cart can't be removed until their bookings have ended.
- The server believes its clock. If that's set back, a booking that had begun can be canceled, and
  one that had ended counts again. A request gets `clock_set_back` if, between its `from` and `until`,
  such a booking is in a place that the layout no longer has. A booking or a replacement also gets it
  if its plan overlaps any other kind of misfit.
- An outing that crosses midnight is in both days' itineraries. A turn and its garments belong to
  the day on which the turn starts.
