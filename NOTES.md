# Notes

## Rules that must always hold
Comments in the source cite these by number.

1. **Changing.** Nobody is sent from a dirtier room to a cleaner one without changing in an airlock
   on the way. Clothing doesn't wear out with time, but after a visit to a dirtier room, going back
   takes a fresh change. Everyone starts and ends a booking outside, so clothing never lasts from
   one booking to the next.
2. **Head counts.** No room or airlock ever holds more people than its limit, counting those who are
   only passing through or waiting.
3. **Waste** and clean materials are never in an airlock together, whether on carts or carried by
   hand. A cart is for one kind for good, so an empty waste cart is waste. Fresh garments aren't
   clean materials, so someone who brings nothing may share a turn with waste.
4. **One place.** No person or cart is expected in two places at once.
5. **Whole teams.** A task's whole team is in its room, with its carts and what it carries, from its
   start to its end.
6. **An itinerary that has been given out stays as it is,** unless a supervisor revises that
   booking, or replaces or cancels it before it begins. So no booking moves to make way for another
   or for a revision, or to let someone out, and canceling one doesn't move the rest up. Rules 7 and
   14 bind only new plans, so a stored booking with a longer wait or a detour is no reason to refuse
   a booking, a revision or a layout.
7. **No new plan shuts anyone in.** Someone who goes outside after a task is out at most an hour
   later than the last of that task's team would be with the plant to themselves. The same goes for
   a gap between two tasks that's too long to wait inside.
   - In a gap, a person waits inside for up to about 30 minutes for each change that this saves, and
     at most about an hour, on top of the time that going out and back would take. Otherwise they go
     outside, as soon as there's a way. If others hold up their way out, going out and back is timed
     as in an empty plant, with their own team's queues, so being held up excuses nothing.
   - To keep the rule, the planner first tries a faster way out that takes another change, and for a
     gap, sending the person out and back in time for their next task. Failing that, the task before
     the wait starts later, as early as the planner finds room, or else the answer is `no_time`.
   - The rule holds for a revision's new tasks, so one may be put off while its person waits inside.
     Work that a revision keeps can't be put off, so if the way out after it is blocked, people
     wait.
   - Work that carries on may block someone else's way to their next task for up to an hour extra.
     Beyond that it shuts them in, and its team steps aside if that gets them on sooner. Its own
     people may wait for their next task for as long as this rule gives them to get out, even if
     that saves no change.
8. **A clock that was set back** never makes planning, booking, replacing or revising answer 500. A
   booking that had ended counts again, and is a *misfit* if it doesn't fit a layout that was saved
   since. The answer is `clock_set_back`:
   - for any of those requests, if a misfit is in a place that the layout no longer has, between the
     request's `from` and `until`;
   - for a booking or a replacement, if its plan overlaps any other misfit;
   - for a revision, if a misfit overlaps the booking's old plan or its new one from its `from` on,
     or if one of the booking's people or carts has been removed.
9. **A revision never rewrites what has happened,** or anything else before its `from`. Rules 1 to 5
   hold across it.
10. **Calling off always gets everyone outside,** no later than they'd have been. So does any
    revision, for those who have no new task. It's never refused for lack of room for them.
    - They get their ways out first, even if someone who has a new task must leave a full room to
      let them through. They don't if that would leave the other with nowhere to be, or with only a
      cleaner room.
    - Each takes the fastest way out that rule 14 allows, even if that takes a change.
11. **Carrying something by hand** never takes a cart's place in an airlock.
12. **Nobody picks anything up or puts it down inside,** and their itinerary shows it all the way.
    That goes for carts too. They're kept outside, and one person pushes a cart in and out again.
13. **Work that fits isn't refused.** In an empty plant, tasks that would fit one after another as
    separate bookings never get `no_time`.
14. **No new plan takes anyone into a cleaner room than their trip needs,** which is a *detour*. A
    trip runs from outside, a task or where a revision's kept steps leave them, to their next task
    or outside. It needs its cleaner end's grade, or the least that the layout allows for them and
    their cart. A busy room is no excuse, except where rule 10 can't be kept otherwise.
    - If someone with a new task can neither wait where a revision leaves them nor move on without a
      detour, the revision gets `no_time`, and a slightly later `from` should work. But if their
      stored outing already had a detour, they go out by it and come back.
15. **No request takes so much planning that it runs into a timeout.** If planning has to give up,
    the answer is `too_hard_to_plan`, and nothing is saved. A call-off never gets that. README.md
    gives the limits.
16. **Work that can carry on** through a revision is never stopped because of where it's listed.
    README.md says which can, and what may still put it off.

## Other rules
### Planning
- Tasks are placed one at a time, each as early as the planner finds room for it, even if that takes
  a route with another change. If they don't fit that way, everyone goes outside, and each task's
  team sets out once the last one's is out. It doesn't try every arrangement, so it can answer
  `no_time` for a tight booking that a cleverer plan would fit.
- People set out as late as they can. Those who have to be early wait in the task's room if it has
  places. To get ahead of others, nobody is sent in over an hour earlier than the first of their
  team would set out in an empty plant. The task starts later instead.
- After a task, someone may take a way out that's a little slower, if it saves a change.
- Those who share an airlock turn enter together, go the same way and leave together. They may be
  from different bookings.
- Someone may enter a room or an airlock in the same minute that another leaves it.
- An outing ends with one minute outside, before that person or cart can go in again.
- A suggestion covers one booking, and is as of when that was planned. It may end later than the
  order given. Every order is considered for up to four tasks whose teams add up to at most 25
  people, until the limit in README.md. Beyond that, a better order can be missed. `no_time` comes
  with no order, even if another would fit.

### Revisions
- A revision may take effect earlier than the last one did, and both are listed.
- An airlock turn that ends just as a revision takes effect still keeps the step after it. A task
  that would start just then is dropped.
- A team that finishes just as a revision takes effect is still at work, and one that's only about
  to start isn't. Work carries on even if its `not_before` is that very minute, or a task that's
  listed earlier wants one of its carts.
- A revision's `until` has to be after it takes effect, even if there are no new tasks.
- A revision's change into a grade that its booking has no garments for uses the layout's. That
  happens if the layout has gained a grade since.
- A revision's preview has the booking's id, and lists the revision.

### Requests and days
- A `cart` or a `carries` that's null is the same as none.
- A booking whose `until` has passed is refused.
- An outing that crosses midnight is in both days' itineraries. A turn and its garments belong to
  the day on which the turn starts.
