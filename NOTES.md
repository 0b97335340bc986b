# Notes

## Open questions
SPEC.md is a short brief. These are the answers that the program assumes.

- **What if someone with a new task can neither wait where a revision leaves them, nor go anywhere
  but a cleaner room that they don't need?** The revision gets `no_time`, and a slightly later
  `from` should work. If their stored outing already had such a detour, they go out by it and come
  back.
- **May work carry on while it blocks someone else's way to their next task?** For up to an hour
  extra. Beyond that it counts as shutting them in, and the team steps aside, if that gets them on
  sooner.
- **Is an empty waste cart waste?** Yes. A cart is for waste or for clean materials, for good.
- **Can a cart be left in a room?** No. Carts are kept outside, and one person pushes a cart in and
  out again. Someone who needs another cart, or none, goes outside first.
- **Does clothing last from one booking to the next?** No. Everyone starts and ends a booking
  outside, so tasks that should share a change belong in one booking.
- **Is clothing still good after a visit to a dirtier room?** No. Going back takes a fresh change.
  It doesn't wear out with time, though.

## Rules that must always hold
1. Nobody is sent from a dirtier room to a cleaner one without changing in an airlock on the way.
2. No room or airlock ever holds more people than its limit, counting those who are only passing
   through or waiting.
3. Waste and clean materials are never in an airlock together, whether on carts or carried by hand.
4. No person or cart is expected in two places at once.
5. A task's whole team is in its room, with its carts and what it carries, from its start to its
   end.
6. An itinerary that has been given out stays as it is, unless a supervisor revises that booking, or
   replaces or cancels it before it begins. So no other booking moves to let someone out, or to make
   way for a revision.
7. No new plan shuts anyone in. Someone who goes outside after a task is out at most an hour later
   than the last of that task's team would be with the plant to themselves. The same goes for a gap
   between two tasks that's too long to wait inside. Bookings that were stored with longer waits
   stay as they are, and are no reason to refuse another booking or a layout. Work that a revision
   keeps can't be put off, so if the way out after it is blocked, people wait.
8. A clock that was set back never makes planning, booking, replacing or revising answer 500.
9. A revision never rewrites what has happened, or anything else before its `from`. Rules 1 to 5
   hold across it.
10. Calling off always gets everyone outside, no later than they'd have been. So does any revision,
    for those who have no new task. It's never refused for lack of room for them.
11. Carrying something by hand never takes a cart's place in an airlock.
12. Nobody picks anything up or puts it down inside, and their itinerary shows it all the way.
13. In an empty plant, tasks that would fit one after another as separate bookings never get
    `no_time`.
14. No new plan takes anyone into a cleaner room than their trip needs. A trip runs from outside, a
    task or where a revision's kept steps leave them, to their next task or outside. It needs its
    cleaner end's grade, or the least that the layout allows for them and their cart. A busy room is
    no excuse, except where rule 10 can't be kept otherwise. Stored bookings stay as they are, and
    are no reason to refuse a booking, a revision or a layout.
15. No request takes so much planning that it runs into a timeout. If planning has to give up, the
    answer is `too_hard_to_plan`, and nothing is saved. A call-off never gets that.
16. Work that can carry on through a revision is never stopped because of where it's listed.
    README.md says which can, and what may still put it off.

## Other rules
- Bookings are first come, first served. A new one never moves another, and canceling one doesn't
  move the rest up.
- Tasks are placed one at a time, each as early as the planner finds room for it, even if that takes
  a route with another change. If they don't fit that way, everyone goes outside, and each task's
  team sets out once the last one's is out. It doesn't try every arrangement, so it can answer
  `no_time` for a tight booking that a cleverer plan would fit.
- People set out as late as they can. Those who have to be early wait in the task's room if it has
  places. To get ahead of others, nobody is sent in over an hour earlier than the first of their
  team would set out in an empty plant. The task starts later instead.
- Between two tasks, a person waits inside for up to about 30 minutes for each change that this
  saves, and at most about an hour, on top of the time that going out and back would take. Otherwise
  they go outside, as soon as there's a way. If others hold up their way out, going out and back is
  timed as in an empty plant, with their own team's queues, so being held up excuses nothing.
- Allowed waits may add up. Each gap is judged by itself, and tasks start as early as they can.
- To keep rule 7, the task before the wait starts later, as early as the planner finds room, or else
  the answer is `no_time`. First, though, the planner tries a faster way out that takes another
  change, and for a gap, sending the person out and back in time for their next task.
- Those who share an airlock turn enter together, go the same way and leave together. They may be
  from different bookings.
- Someone who brings nothing may share a turn with waste. Fresh garments aren't clean materials.
- A `carries` that's null is the same as none, as a `cart` is.
- Someone may enter a room or an airlock in the same minute that another leaves it.
- An outing ends with one minute outside, before that person or cart can go in again.
- If `from` has passed, planning begins at the next whole minute. If `until` has, it's refused.
- A suggestion covers one booking, and is as of when that was planned. It may end later than the
  order given. Every order is considered for up to four tasks whose teams add up to at most 25
  people, until the limit in README.md. Beyond that, a better order can be missed. `no_time` comes
  with no order, even if another would fit.
- Any supervisor may replace or cancel any booking until its first step. One that has ended can be
  deleted, and is kept until then. In between it can only be revised.
- A revision takes effect at a whole minute, which has to be after the booking's first step begins
  and before its last one ends. It may be earlier than the last revision's, and both are listed.
- At that minute, work and waits stop. A walk is finished, and so is an airlock turn with the step
  after it, even if the turn ends just then. A task that would start just then is dropped.
- Those with no new task get their ways out first, even if someone who has one must leave a full
  room to let them through. They don't, if that would leave the other with nowhere to be, or
  only a cleaner room.
- Someone who's called off takes the fastest way out, that rule 14 allows, even if that takes a
  change. After a task, a way that's a little slower may save a change.
- A revision's change into a grade that its booking has no garments for uses the layout's. That
  happens if the layout has gained a grade since.
- A team that finishes just as a revision takes effect is still at work, and one that's only about
  to start isn't. Work carries on even if a task that's listed earlier wants one of its carts.
- After work that carries on, a wait for the next task is allowed if it's no longer than rule 7
  gives for getting out, even if it saves no change.
- Rule 7 holds for a revision's new tasks. So one may be put off while its person waits inside.
- A revision's `until` has to be after it takes effect, even if there are no new tasks.
- A revision's preview has the booking's id, and lists the revision. A day's list of bookings only
  sums them up, and has no `revisions`.
- A layout's new garments don't reach bookings that were already made. A booking keeps the garments
  that it was given, and a day's stock counts those. To give it the new ones, replace it.
- A layout is refused if a booking that hasn't ended would break a rule in it. The reply's `date` is
  the first such day. It's also refused if it regrades a room that such a booking uses, even to a
  dirtier grade. A person or a cart can't be removed until their bookings have ended.
- The server believes its clock. If that's set back, a booking that had begun can be canceled, and
  one that had ended counts again. A request gets `clock_set_back` if, between its `from` and
  `until`, such a booking is in a place that the layout no longer has. A booking or a replacement
  also gets it if its plan overlaps any other kind of misfit, so a preview may succeed where its
  booking is refused. A revision gets it if a misfit overlaps the booking's old plan or its new one,
  from its `from` on, or if one of the booking's people or carts has been removed.
- An outing that crosses midnight is in both days' itineraries. A turn and its garments belong to
  the day on which the turn starts.
