# Reviews

Both bugs below have since been fixed. Of the questions for the owner, waste no longer goes through
a cleaner room, and an overrun no longer stops a team because of where it's listed. The owner has
settled the rest, which stay as they are.

## 2027-01-09, at 5bf2a21
One bug was found. No reply that was checked broke a safety rule, and nothing was lost.

### Bug: `no_time` for three short tasks, in an empty plant with the whole day free
**Input.** Take README.md's layout, and give `gowning` `"pass_minutes": 3`. Add the people `ana`,
`beto`, `caro` and `dani`, and book nothing else. Send this to `POST /bookings` or `POST /plans`,
with any day that's still to come:

```json
{"from": "2027-03-01T07:00:00-06:00", "tasks": [
  {"name": "prep", "room": "packing", "minutes": 10, "team": [{"person": "ana"}]},
  {"name": "pack", "room": "packing", "minutes": 10, "team": [
    {"person": "beto", "carries": "waste"}, {"person": "caro", "carries": "waste"},
    {"person": "dani", "carries": "clean"}, {"person": "ana"}]},
  {"name": "hand-over", "room": "lobby", "minutes": 10, "team": [{"person": "dani", "carries": "clean"}]}
]}
```

**The right answer** is a plan. It's 30 minutes of work in a window of 24 hours. The program books
it if `ana` is listed first in the team of `pack`: the tasks start at 07:06, 07:16 and 07:36, and
everyone is out by 07:47. NOTES.md allows `no_time` for "a tight booking", which this isn't.

**The program** answers 409 `no_time` for `tasks[2]`: "doesn't fit in the time allowed, around
what's already booked". Nothing is booked, so the supervisor is told to look for a conflict that
isn't there.

- A revision does the same. Book a fifth person for 30 minutes in `lobby` from 07:00, and revise
  that from 07:10 with these three tasks.
- It also happens with README.md's airlocks as they are, given rooms for 20 and teams of 6 to 11.
- It hit about 1 in 300 random bookings of 3 to 30 short tasks, in an empty plant like README.md's
  with rooms for 20, passes of 1 to 3 minutes and a mix of carts and loads.

### For the owner to decide
README.md or NOTES.md allows each of these, but they could hurt someone. The first two use
README.md's layout with a `capacity` of 1 in `packing`.

- **A call-off can leave someone inside for hours.** Beto has 300 minutes in `packing` from 07:30.
  Ana has 330 in `assembly` from 07:00, and is called off from 08:00. She waits in `assembly` until
  12:35, since no other booking moves to let her out. The reply is a plain 200, and only her steps
  show the wait. Should it warn the supervisor, or name the booking that's in the way?
- **Allowed waits add up.** Beto has 300 minutes in `packing` from 07:10. Ana is then given four
  tasks of 5 minutes in `assembly`, from 07:00. They start at 07:14, 08:22, 09:46 and 11:10, so she's
  inside until 12:19 for 20 minutes of work. Should there be a limit on an outing's waits in all?
- **People put on fresh garments beside a bag of scrap.** Ana carries `waste` to `packing`, and Beto
  goes there with nothing. They share the change in `gowning` from 07:01 to 07:05. This is the second
  open question in NOTES.md. Do fresh garments count as clean materials?

### What was tried
All of it was against the built server.

- About 17,000 random plants, with 69,000 bookings, 60,000 revisions and 10,000 new layouts. A
  separate model checked the replies for head counts, loads, shared turns, double bookings, the
  order of tasks, `until`, long waits, and the fastest way out after a call-off. Previews were
  compared with what was saved, and suggestions with every order of up to four tasks.
- Over a million previews in empty plants, looking for refusals, 500s and slow answers. With 100
  rooms and 30 teams of 20, a plan took under a second.
- Odd values of `carries`, far-off times and dates, odd text, and `until` at its exact limit.
- Strangers and viewers on the routes that plan or change a booking, 12 retries at once, and
  bookings and revisions that race.
- A restart after `kill -9`, which kept the bookings and the retry's reply, and a journal that was
  cut short, which the server refuses to open. A booking was also begun, called off and deleted by
  the real clock.

Not tried: setting the clock back, which would have meant changing the machine's, and a full year of
bookings.

## 2027-01-09, a second look, at d35677b
One more bug was found. The code hasn't changed since the review above, so its bug is open too.

### Bug: a booking of six tasks runs for 30 seconds and gets 503, though it fits
**Input.** Take README.md's layout, and make these changes:

- Give its three rooms a `capacity` of 20.
- Give `gowning` a `capacity` of 1 and `pass_minutes` 2, and `inner` 2 and 3.
- Add 97 rooms of `{"grade": "iso8", "capacity": 4}`, each with a door from `packing`. No task uses
  them.

Add the people `p0` to `p39`. On one day, book `p20` to `p39` into `lobby` twice: for 120 minutes
from 05:00, and for 240 from 09:30. Then send these tasks to `POST /bookings`, from 00:00 that day:

| `name` | `room` | `minutes` | `team` | `not_before` |
|-|-|-|-|-|
| `a` | `packing` | 10 | `p6` | |
| `b` | `assembly` | 5 | `p0` to `p7` | |
| `c` | `packing` | 10 | `p2` | |
| `d` | `assembly` | 10 | `p0` to `p19` | 05:00 |
| `e` | `packing` | 30 | `p14` | |
| `f` | `packing` | 120 | `p0` to `p19` | 07:00 |

**The right answer** is 201 within seconds. The tasks fit at 00:06, 00:54, 01:07, 05:45, 05:59 and
10:29, and everyone is out by 14:11. The program gives that plan in 3 seconds if each task is `after`
the one before it. README.md allows about 3 seconds for the largest booking, and several times that
if its way out is blocked. This one has a fifth of its tasks, and 51 places in teams against 600.

**The program** works for 30 seconds, saves nothing, and answers 503 `unavailable`: "it can't be done
now". A retry gets the same, and `POST /plans` gets 504. Nothing tells the supervisor what to change.

- With 40 rooms in all, the plan takes 15 seconds, and with just the first three, 2.5. With all 100
  and nothing in `lobby`, it takes 0.3. A faster machine may get in under the 30.
- It's rare: it took a search for slow inputs to find it. That also found six tasks for eight people
  that take 9 seconds, in another plant of 100 rooms. No random request took over 2.
- Other callers were served meanwhile, and a call-off took no longer than usual.

### For the owner to decide
README.md or NOTES.md allows each of these, but they could hurt someone. They use README.md's layout.

- **Waste can be sent through the cleanest room.** Add a one-way airlock from `assembly` to
  `outside`. Ana carries `waste` for 30 minutes in `packing`, from 07:00, and ten people fill `lobby`
  for 20 minutes from 07:10. Called off from 07:15, she changes and takes the scrap through
  `assembly`, since that's the fastest way out. Should waste stay out of rooms that are cleaner than
  its task's?
- **A short overrun can stop a team for hours.** From 07:00, Ana has 240 minutes in `assembly`, and
  four others have 230 in `packing`. Revise that from 08:00, with the 194 minutes that she has left,
  and then 199 for them, which is 15 more. The four are sent outside at 08:00, and start again at
  11:17, after she has passed through. With their task listed first, they work on and she waits 5
  minutes. The `suggestion` has that order, but only as saving 4 changes. Should work that's under
  way be placed first, or the reply say that it was stopped?
- **A revision forgets the booking's `until`.** That same booking was made with an `until` of 12:00.
  The revision gives none, and gets a plain 200 with people inside until 14:39. Should the booking's
  own `until` be the default?

### What was tried
All of it was against the built server, and mostly where the review above hadn't looked.

- Time in busy plants: 87,000 random bookings and revisions in plants of 4 to 100 rooms, call-offs
  of up to 600 people (none over a second), and searches for the slowest input.
- 270,000 small bookings and 1.5 million previews of their revisions, in empty plants that included
  one-way airlocks and rooms for one. None got `no_time` or 500.
- Nine minutes by the real clock in 30 plants, with layouts, carts and revisions changing while
  bookings were under way. Nothing got 500 or `clock_set_back`, and no booking changed by itself.
- A year of 36,300 bookings, which took 120 MB of memory. A new layout took a second, and so did a
  restart at most.
- Twelve stops and kills while four callers booked across midnight. All 4,629 confirmed bookings
  were kept, no retry booked twice, and the days' garments and turns added up. The data folder works
  through a link, and a second server won't start on it.
- Misspelled and repeated JSON fields, odd dates and page markers, and one `Idempotency-Key` used on
  another route, by another supervisor and by a viewer with the same name.

Not tried: setting the clock back, and a full disk. Replies weren't checked against a separate model
of the safety rules again.
