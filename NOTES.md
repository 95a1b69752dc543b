# Notes

## Open questions about the spec
- Should more notes be refused, for rule 17's sake? Two kinds can still hide a line, and are accepted
  since they have no date like 2027-05-15, and other notes have to be read as before. In one, the
  hidden line's date is written in another way, such as 15/05/2027, which is refused outside a note.
  The other needs many columns of notes, with ditto marks placed so that the cells still add up and
  the date lands in a note of its own. Under `a,date,rooms,b,c,d,e`, the lines `x,2027-05-01,10,",,,`
  and `",2027-05-08,10,",,,"` are read as one.

## Rules that must always hold
1. No hotel is given more rooms on a night than its block has.
2. A group sleeps in one hotel for its whole stop: the highest ranked one that has space.
3. A group never loses a room to a later departure.
4. Giving back the listed rooms, or some of them, never changes any group's hotel, whichever part of
   the request is granted, down to single rooms on single nights.
5. If the hotels grant the whole request, every group has a hotel, whether or not any of the listed
   rooms have gone back.
6. Rearranging the tour never loses or adds a stop, a night or a hotel.
7. A save never leaves one arrangement's list beside another, or overwrites someone else's edit to
   tour.json. It never overwrites the notes in a list unless the planner has agreed to it at that
   save.
8. Nothing is requested unless a group is short, and the search for the request ends.
9. A list's lines add up to its rooms, by name and date. Those of request.csv and give-back.csv can
   be copied into blocks.csv.
10. The grid, the problems and the panel agree with how the groups were housed.
11. The program never calls everything saved beside a list that's wrong for the files it has read.
12. Every room in the blocks is exactly one of used now, listed to give back, held or wasted, and
    none is listed after its deadline.
13. The deadlines list has just the rooms to give back and the held ones, and acting on a line's
    deadline is in time for all of its nights.
14. The cost is exact to the cent. On any one day, entering the whole request, or giving back any
    listed rooms, doesn't change it.
15. Sold-out nights don't change who sleeps where now, or which rooms are listed to give back, held
    or wasted.
16. Without sold-out.csv, no night is sold out, so no hotel is passed over.
17. No line of the departures, the blocks, the terms or the sold-out nights is lost inside another
    line's note without a refusal, apart from the two cases in the open question.
18. At 80 by 24, "Saved" is never shown without the warnings that the request calls for.

## Other rules
- "Housed first" means that the earlier group chooses first. A later one may keep a hotel while an
  earlier one has none, if it's smaller or needs other nights.
- Of two departures that share a date, the one that's listed first is housed first.
- A group without a hotel holds no rooms at that stop, and still goes on to its later stops.
- A group without a hotel asks the one that lacks the fewest room-nights for it, and the higher
  ranked one if two tie. It passes over a hotel where it lacks rooms on a sold-out night.
- A group that passes over every hotel waits until no other has anything left to ask, since their
  new rooms may free some for it. Only then, as a last resort, does it ask as if nothing were sold
  out. That line also covers any earlier group that would move into those rooms.
- The panel calls a hotel sold out by the rooms that are free now, and names the first sold-out night
  on which the group lacks any. The request may also pass over a hotel that earlier groups would fill
  once it's granted.
- The request needn't be the smallest possible. If groups of 10 and 20 rooms share a night, and
  hotels A and B have 9 and 20, it asks B for 10 rooms, though 1 more at A would house both.
- The request also covers a later group that a short one would push out once it's housed.
- Rooms that a group uses now stay off the give-back list, even if the request would move it. They
  are listed once the granted rooms are in blocks.csv, unless another shortage holds their night or
  they're late.
- If only part of the request is granted, groups on held nights may change hotels or lose them.
- A town can be a stop more than once, with one ranking. An earlier departure's last stop is housed
  before a later departure's first.
- A visit is on a fixed day of its stop, and the program doesn't move it to an open day.
- A visit can be as late as the day that the group leaves. If its stop is too short, it's missed.
- On the screen, nights only move between stops, so the tour gets no longer or shorter. A stop keeps
  at least one night.
- The panel's nights stay scrolled while the cursor moves along a stop's row, and start again at
  another stop or after a change.
- Page 5 leaves out the value whenever the largest would leave a hotel's name less than six columns.
- The help can cover the warnings about the request while it's open.
- A file that's a link has to lead to another in the same folder, or below it.
- Names of towns and hotels match if they have the same words, whatever their case and the spaces
  between them. Accents and punctuation count, and Turkish ı and İ don't match I and i.
- These are refused: a tour with no stops, a town with no hotels, a season with no departures, a
  block for an unknown hotel or that adds up to less than zero, a block's line with more than
  2,147,483,647 rooms, and an unknown field in tour.json.
- These are refused in terms.csv: a negative number, a price with more than two decimals or a mark
  between its thousands, a price of more than 92,233,720,368,547,758.07, release days that aren't
  whole, an unknown hotel, two lines with the same hotel and date, and a hotel with no line, even if
  it has no block or its town isn't a stop.
- These are refused in sold-out.csv: an unknown hotel, a bad date, and fewer than one night.
- If there are terms and no `--today`, a time zone that the computer doesn't know is refused.
- A line that's in blocks.csv twice counts twice, and isn't questioned.
- A sheet's cells may be separated by commas, semicolons, tabs or bars. Its header decides which.
  Its columns may be in any order, and others are ignored. Two can't have the same name.
- A date in a note is four digits, two and two, with hyphens between them and no digit on either
  side, even if there's no such day. A note in a saved list may have both a date and a line break.
- Capitals don't matter in a heading, or in a weekday in tour.json, which a save writes in small
  letters. If a sheet has both `rooms` and `Rooms`, the one in small letters is read.
- The lists have the separator that blocks.csv had at the save. request.csv and give-back.csv have
  its headings too.
- A save is refused if tour.json, departures.csv, blocks.csv, terms.csv or sold-out.csv has changed
  since it was read, if either of the last two has come or gone, or if there are terms and today has
  changed. Without terms, a new day doesn't stop a save, and the screen shows neither today nor a cost.
- `r` counts as a move for the change in the cost and the other totals, unless it reads a new
  tour.json. Then no change is shown.
- `r` keeps the arrangement and its undo steps, unless tour.json is what changed. Then unsaved
  changes don't survive, even if the edit only adds a hotel, and `r` asks before it discards them.
- A save that's refused doesn't ask about notes. The files are looked at again at `y`, which only
  covers the lists that the question named. `n` or Escape says "Not saved", and doesn't quit.
- A list can't be read if it couldn't be read as blocks.csv, as when a line has a cell too many or a
  hotel that the tour doesn't have. So a save also asks about a list that still has a hotel which
  has been renamed or removed, since that can't be told from a note beside a name. In
  deadlines.csv, the same goes for a deadline, a value or a status that isn't one.
- A save replaces a list's link or permissions without asking, if the list can be read.
- At the start and after `r`, a saved list that has other rooms than the files call for, or that
  can't be read, counts as an unsaved change, and the screen says so. A missing list doesn't.
- A list whose columns are in another order than the blocks' is out of date even if it has no lines.
  Another separator, or other capitals in its headings, don't make it so.
- deadlines.csv is also out of date if any of its lines differs, though not if they're only in
  another order, and whenever it's there without terms.csv.
- A save that's cut short may have replaced tour.json, and may leave the lists missing. Saving again
  writes them. A list that someone writes after the save has removed the old one cuts it short too.
  "Not saved" means that no file has changed.
- Only `s`, or `y` on quitting, starts a save. `q`, and Ctrl-C on any page or in any other dialog,
  ask about unsaved changes. Ctrl-C at that question, or a signal, discards them.
