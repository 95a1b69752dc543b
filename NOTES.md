# Notes

## Open questions about the spec
- **Where should a group without a hotel ask for rooms?** The spec doesn't say. It asks the hotel
  that lacks the fewest room-nights for it, and the higher ranked one if two tie.
- **May a later group keep a hotel while an earlier one has none?** Yes, if the later one is smaller
  or needs other nights. "Housed first" is taken to mean that the earlier group chooses first.
- **Who is first when two departures share a date?** The one that's listed first.
- **Is a visit on a fixed day of its stop?** Yes. The program doesn't move it to an open day.
- **Can the tour get longer or shorter?** Not on the screen, where nights only move between stops.

## Rules that must always hold
1. No hotel is given more guests' rooms on a night than its block has.
2. A group sleeps in one hotel for its whole stop: the highest ranked one that has space.
3. A group never loses a room to a later departure.
4. A room that a group is counting on is never listed to give back.
5. If the hotels grant the request list and take the give-back list, every group has a hotel.
6. Rearranging the tour never loses or adds a stop, a night or a hotel.
7. A saved list always belongs to the saved tour, and a save never overwrites someone else's edit.
