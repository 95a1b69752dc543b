# Notes

## Rules that must always hold
The top of src/promises.stet leads from each rule's number to its claims.

1. No hotel is given more rooms on a night than its block has.
2. A group sleeps in one hotel for its whole stop: the highest ranked one that has space.
3. A group never loses a room to a later departure.
4. Giving back the listed rooms, or some of them, never changes any group's hotel, whichever part of
   the request is granted, down to single rooms on single nights.
5. If the hotels grant the whole request, every group has a hotel, whether or not any of the listed
   rooms have gone back.
6. Rearranging the tour never loses or adds a stop, a night or a hotel.
7. A save never leaves one arrangement's list beside another, or overwrites someone else's edit to
   tour.json. It never overwrites the notes in a list unless the planner has agreed to it at that
   save.
8. Nothing is requested unless a group is short, and the search for the request ends.
9. A list's lines add up to its rooms, by name and date. Those of request.csv and give-back.csv can
   be copied into blocks.csv.
10. The grid, the problems and the panel agree with how the groups were housed.
11. The program never calls everything saved beside a list that's wrong for the files it has read.
12. Every room in the blocks is exactly one of used now, listed to give back, held or wasted.
13. The deadlines list has just the rooms to give back and the held ones. None of them is listed
    after its deadline, and acting on a line's deadline is in time for all of its nights.
14. The cost is exact to the cent. On any one day, entering the whole request, or giving back any
    listed rooms, doesn't change it.
15. Sold-out nights don't change who sleeps where now, or which rooms are listed to give back, held
    or wasted.
16. At 80 by 24, "Saved" is never shown without the warnings that the request calls for.
17. No line of the departures, the blocks, the terms or the sold-out nights is lost inside another
    line's note without a refusal, except in two kinds of note, which are accepted. In one, the
    hidden line's date is written in another way, such as 15/05/2027. In the other, there are many
    columns of notes, and the ditto marks fall so that the cells still add up and the date lands in
    a note of its own. Under `a,date,rooms,b,c,d,e`, the lines `x,2027-05-01,10,",,,` and
    `",2027-05-08,10,",,,"` are read as one.

## Other rules
### Housing and visits
- An earlier departure chooses first, at all of its stops. A later one may still have a hotel where
  an earlier one has none, if it's smaller or needs other nights.
- Each stop begins on the day that the one before it ends, which isn't one of that one's nights.
- A town can be a stop more than once, with one ranking.
- A group without a hotel holds no rooms at that stop, and still goes on to its later stops.
- A visit stays on its day of the stop, even if another is open. That can be as late as the day
  that the group leaves, and if the stop is shorter, it's missed.

### The request and the deadlines
- A group that passes over every hotel waits until no other has anything left to ask, and only then
  asks as if nothing were sold out. Its line also covers any earlier group that would move into
  those rooms, in place of that group's own line at a hotel that hasn't said no.
- The request has just the new rooms that are used in the end.
- A warning about the request doesn't stop a save. A room-night that's both past and sold out counts
  in both warnings.
- Terms don't change who sleeps where, the request or which nights a shortage reaches.
- A line of the deadlines is a longest run of nights at one hotel with the same rooms, status, price
  and release days. It has its first night's deadline.

### The screen
- Nights only move between stops, and a stop keeps at least one.
- The totals and the cost show their change at the last move, undo or `r`. Without terms, the screen
  shows neither today nor a cost.
- The panel names the first sold-out night on which the group lacks rooms at a hotel, or else its
  worst night there. It goes by the rooms that are free now, so the request may also pass over a
  hotel that earlier groups would fill once it's granted.
- The panel's nights stay scrolled while the cursor moves along a stop's row, and start again at
  another stop or after a change.
- Page 5 also gives the wasted room-nights and their value. It leaves out the lines' values whenever
  the largest would leave a hotel's name less than six columns.
- The help can cover the warnings about the request while it's open.
- `q`, and Ctrl-C on any page or in any other dialog, ask about unsaved changes. Ctrl-C at that
  question, or a signal, discards them. Only `s`, or `y` at that question, starts a save.

### Reading the files
- `r` keeps the arrangement and its undo steps. But after any edit to tour.json it starts afresh,
  with no change beside the totals, and asks first if that discards unsaved changes.
- A file that's a link has to lead to another in the same folder, or below it.
- Names of towns and hotels match if they have the same words, whatever their case and the spaces
  between them. Accents and punctuation count, and Turkish ı and İ don't match I and i.
- A sheet's cells may be separated by commas, semicolons, tabs or bars. Its header decides which.
  Its columns may be in any order, and two can't have the same name.
- Capitals don't matter in a heading, or in a weekday in tour.json, which a save writes in small
  letters. If a sheet has both `rooms` and `Rooms`, the one in small letters is read.
- A price's decimals follow a point or a comma. If commas separate the cells, "89,50" needs quotes.
- Lines of sold-out.csv may overlap.
- A date in a note is four digits, two and two, with hyphens between them and no digit on either
  side, even if there's no such day. The refusal covers a note's heading too, and names the file and
  the line with the quote mark. A note in a saved list may have both a date and a line break.
- These are refused:
  - in any sheet, an unknown hotel or a bad date;
  - in tour.json, no stops, a town with no hotels, an unknown field, or two towns, or two hotels in
    a town, with the same name;
  - in departures.csv, no departures;
  - in blocks.csv, a line with more than 2,147,483,647 rooms, or a night that adds up to less than
    zero;
  - in terms.csv, a negative number, a price with more than two decimals or a mark between its
    thousands, a price of more than 92,233,720,368,547,758.07, release days that aren't whole, two
    lines with the same hotel and date, or a hotel with no line, even if it has no block or its town
    isn't a stop;
  - in sold-out.csv, fewer than one night;
  - with terms and no `--today`, a time zone that the computer doesn't know.

### Saving
- The lists have the separator that blocks.csv had at the save. request.csv and give-back.csv have
  its headings too. With semicolons, the values in deadlines.csv have a decimal comma.
- A save is refused, before it asks about notes, if tour.json or one of the four sheets has changed,
  come or gone since it was read, or if there are terms and today has changed.
- Empty cells and headings in a list aren't notes. The lists are looked at as the save begins, so a
  note that reaches the disk in the moment before they're removed isn't seen.
- At the question about notes, `y` only covers the lists that it named, and the files are looked at
  again. `n` or Escape says "Not saved", and doesn't quit.
- A list can't be read if it couldn't be read as blocks.csv, as when a line has a cell too many or a
  hotel that has since been renamed or removed. In deadlines.csv, the same goes for a deadline, a
  value or a status that isn't one.
- A save replaces a list's link or permissions without asking, if the list can be read.
- A list is out of date if it can't be read or has other rooms than the files call for, but not if
  it's missing. That's checked at the start and after `r`, and counts as an unsaved change.
  - request.csv or give-back.csv is also out of date if its five columns are in another order than
    the blocks', even if it has no lines. Notes, the separator and capitals don't count.
  - deadlines.csv is out of date if any line differs, or if there's no terms.csv. The order of its
    lines and its columns doesn't count.
- A save that's cut short may have replaced tour.json, and may leave the lists missing. Saving again
  writes them. A list that someone writes after the save has removed the old one cuts it short too.
  "Not saved" means that no file has changed.
