# Notes

## Open questions
SPEC.md is a short brief. These are the answers that the program assumes.

- **May someone with no cart share an airlock turn with a waste cart?** Yes. Materials travel on
  carts, and the garments that people put on aren't counted as clean materials.
- **Is an empty waste cart waste?** Yes. A cart is for waste or for clean materials, for good.
- **Can a cart be left in a room?** No. Carts are kept outside, and one person pushes a cart in and
  out again. Someone who needs another cart, or none, goes outside first.
- **Does clothing last from one booking to the next?** No. Everyone starts and ends a booking
  outside, so tasks that should share a change belong in one booking.
- **Is clothing still good after a visit to a dirtier room?** No. Going back takes a fresh change.
  It doesn't wear out with time, though.

## Rules that must always hold
1. Nobody is sent from a dirtier room to a cleaner one without changing in an airlock on the way.
2. No room or airlock ever holds more people than its limit, counting those who are only passing
   through or waiting.
3. Waste and clean materials are never in an airlock together.
4. No person or cart is expected in two places at once.
5. A task's whole team is in its room, with its carts, from its start to its end.
6. An itinerary that has been given out stays as it is, unless a supervisor changes or cancels that
   booking before it begins.
