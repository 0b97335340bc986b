# Reviews

## 2027-01-09, at 5bf2a21
One bug was found. No reply that was checked broke a safety rule, and nothing was lost.

### Bug: `no_time` for three short tasks, in an empty plant with the whole day free
**Input.** Take README.md's layout, and give `gowning` `"pass_minutes": 3`. Add the people `ana`,
`beto`, `caro` and `dani`, and book nothing else. Send this to `POST /bookings` or `POST /plans`,
with any day that's still to come:

```json
{"from": "2027-03-01T07:00:00-06:00", "tasks": [
  {"name": "prep", "room": "packing", "minutes": 10, "team": [{"person": "ana"}]},
  {"name": "pack", "room": "packing", "minutes": 10, "team": [
    {"person": "beto", "carries": "waste"}, {"person": "caro", "carries": "waste"},
    {"person": "dani", "carries": "clean"}, {"person": "ana"}]},
  {"name": "hand-over", "room": "lobby", "minutes": 10, "team": [{"person": "dani", "carries": "clean"}]}
]}
```

**The right answer** is a plan. It's 30 minutes of work in a window of 24 hours. The program books
it if `ana` is listed first in the team of `pack`: the tasks start at 07:06, 07:16 and 07:36, and
everyone is out by 07:47. NOTES.md allows `no_time` for "a tight booking", which this isn't.

**The program** answers 409 `no_time` for `tasks[2]`: "doesn't fit in the time allowed, around
what's already booked". Nothing is booked, so the supervisor is told to look for a conflict that
isn't there.

- A revision does the same. Book a fifth person for 30 minutes in `lobby` from 07:00, and revise
  that from 07:10 with these three tasks.
- It also happens with README.md's airlocks as they are, given rooms for 20 and teams of 6 to 11.
- It hit about 1 in 300 random bookings of 3 to 30 short tasks, in an empty plant like README.md's
  with rooms for 20, passes of 1 to 3 minutes and a mix of carts and loads.

### For the owner to decide
README.md or NOTES.md allows each of these, but they could hurt someone. The first two use
README.md's layout with a `capacity` of 1 in `packing`.

- **A call-off can leave someone inside for hours.** Beto has 300 minutes in `packing` from 07:30.
  Ana has 330 in `assembly` from 07:00, and is called off from 08:00. She waits in `assembly` until
  12:35, since no other booking moves to let her out. The reply is a plain 200, and only her steps
  show the wait. Should it warn the supervisor, or name the booking that's in the way?
- **Allowed waits add up.** Beto has 300 minutes in `packing` from 07:10. Ana is then given four
  tasks of 5 minutes in `assembly`, from 07:00. They start at 07:14, 08:22, 09:46 and 11:10, so she's
  inside until 12:19 for 20 minutes of work. Should there be a limit on an outing's waits in all?
- **People put on fresh garments beside a bag of scrap.** Ana carries `waste` to `packing`, and Beto
  goes there with nothing. They share the change in `gowning` from 07:01 to 07:05. This is the second
  open question in NOTES.md. Do fresh garments count as clean materials?

### What was tried
All of it was against the built server.

- About 17,000 random plants, with 69,000 bookings, 60,000 revisions and 10,000 new layouts. A
  separate model checked the replies for head counts, loads, shared turns, double bookings, the
  order of tasks, `until`, long waits, and the fastest way out after a call-off. Previews were
  compared with what was saved, and suggestions with every order of up to four tasks.
- Over a million previews in empty plants, looking for refusals, 500s and slow answers. With 100
  rooms and 30 teams of 20, a plan took under a second.
- Odd values of `carries`, far-off times and dates, odd text, and `until` at its exact limit.
- Strangers and viewers on the routes that plan or change a booking, 12 retries at once, and
  bookings and revisions that race.
- A restart after `kill -9`, which kept the bookings and the retry's reply, and a journal that was
  cut short, which the server refuses to open. A booking was also begun, called off and deleted by
  the real clock.

Not tried: setting the clock back, which would have meant changing the machine's, and a full year of
bookings.
