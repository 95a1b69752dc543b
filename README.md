# tourstops
Tests a bus tour's overnight stops against its blocks of hotel rooms, for every departure of the
season at once. Reorder the towns, move nights between them and rank the hotels, and see at each key
who has no hotel and who reaches a museum on its closed day. Then save the lists of rooms to request
and to give back. With the hotels' terms, it also says what has to go back when, and what it costs.

    stet build
    cp -r example trip
    tmp/main trip

```
 Classic Italy         1 Plan  2 Problems  3 Request  4 Give back  5 Deadlines
 X 3 short  ! 14 missed  request 38  give back 9,924
╭ Stops 1–7 × departures 1–20 ─────────────────────────────────────────────────╮
│             2027 May                        Jun                        Jul   │
│Town      Nights   1  3  8 12 15 16 22 24 29  2  5  6 12 14 19 23 26 27  3  5 │
│Rome           3   1  2  1  1  1  2  1  3  1  1  1  3  1  3  1  1  1  3! 1  X │
│Assisi         1   1  1  1  1  2  1  1  1  2  1  1  1  2  1  1  1  2  1  1  1 │
│Florence       2   1  1  1  1! 1  2  1  1  1  1! 1  2  X  3  3  3! 3  2  3  2 │
│Siena          2   1  1  1  1  1  2  1  1  1  1  1  2  1  1  1  1  1  X  1  1 │
```

A number is the rank of the hotel that the group gets, `X` means that no hotel has space, and `!`
that it misses a visit. A panel below the grid says why. The totals to request and give back are in
room-nights. Try `j` `j` `J`, which puts Siena before Florence and leaves one shortage, and then `s`.

A hotel's name that doesn't fit in the panel or on pages 3 to 5 keeps its beginning and its end, so
**names that differ only in the middle can still look alike.** On a narrow screen, such as one of 60
columns, page 5 leaves out the value to make room. The saved lists always have the whole names.

| Key | What it does |
|-|-|
| arrows, `h` `j` `k` `l` | Choose a departure and a stop. `n` goes to the next problem |
| `J` `K` | Move the stop later or earlier |
| `[` `]` | Give one of its nights to the stop above or below. Repeat to carry it further |
| Tab, `+` `-` | Pick one of the town's hotels, and rank it higher or lower |
| `<` `>` | Scroll the panel through the nights of a long stay |
| `u` `U` | Undo and redo |
| `1` to `5` | Show the plan, the problems, the rooms to request, the rooms to give back or the deadlines |
| `s` `r` | Save, and read the files again after you've edited them |
| `?` `q` | Help and quit |

## The folder
You write the first three files, as in example/, and terms.csv and sold-out.csv if you like. A save
rewrites tour.json, and writes the lists that follow those.

| File | What it has |
|-|-|
| tour.json | The `stops` in order, and the `towns` with their `hotels`, best first. A stop's `visits` each have a `day` (1 is the day of arrival), and may have `closed_on` weekdays and `closed_dates` |
| departures.csv | `date,rooms`, where the date is the first night |
| blocks.csv | `town,hotel,first_night,nights,rooms`. Lines for the same night add up |
| terms.csv | `town,hotel,from,price,release_days`, as below |
| sold-out.csv | `town,hotel,first_night,nights`, for the nights on which a hotel has no rooms beyond your block |
| request.csv | The rooms that would give every group a hotel, in the same columns as your blocks.csv |
| give-back.csv | The rooms that nobody needs, whichever part of the request is granted, and that aren't late |
| deadlines.csv | The lines of page 5, as `deadline,town,hotel,first_night,nights,rooms,value,status`. Without terms.csv, a save removes it |

Other columns in the four sheets that you write are ignored, so you can keep notes there. But in CSV,
a `"` that's typed as a ditto mark begins a note that swallows every line up to the next one. So **a
note or its heading is refused if it has both a line break and a date written like 2027-05-15.** The
message names the file, and the line with the quote mark. A ditto mark that a spreadsheet saved is
fine. **A file that's been cut short can't always be told from a whole one,** and the rooms of a
departure that's missing are listed to give back.

When a hotel grants a line, copy it into blocks.csv. When it takes rooms back, copy that line with a
minus before its rooms. Then press `r` and `s`. The screen says when the saved lists are out of date.
That includes when the five columns of request.csv or give-back.csv are in another order than in
blocks.csv, since a copied line would be misread. Columns of notes don't count.

A hotel's answer can move other groups, so the nights that a shortage can reach are **held** in its
town. They're the nights of a stay that has no hotel, then all the nights of any stay in that town
that includes one of them, and so on, earlier and later. The day that a group leaves isn't one of
its nights. No room in the town is listed to give back on a held night. The give-back page says how
many room-nights are held: those in the blocks on held nights that no group has now, unless they're
late.

You can keep notes in a list, in any column other than those that the program fills. If a list
has notes, or can't be read as a list, a save names it and asks before it changes any file. `y`
saves, and the notes are then gone. Empty cells and headings aren't notes. A list that's missing or
only out of date is replaced without asking. **A date or a number that you changed by hand can't be
told from that, so it's replaced too.** The lists are looked at as the save begins, so an edit that
reaches the disk in the moment before they're removed isn't seen.

## When a hotel turns a line down
Add the line to sold-out.csv, press `r` and `s`, and send the new request. The first time, you can
copy request.csv and keep its header and the lines that were turned down, since other columns are
ignored. After that, add to the file, so that the earlier answers stay. Lines may overlap.

    town,hotel,first_night,nights
    Florence,Hotel Arno,2027-06-16,2

With this, the example asks Villa Fiesole for 22 rooms on 16 June instead. A group passes over a
hotel where it lacks rooms on a sold-out night, and the panel says `sold out` beside that hotel. Of
the others, it asks the one that lacks the fewest room-nights, or the higher ranked of two that tie.
The cost follows the request. Who sleeps where now, and the rooms to give back, held or wasted,
don't change.

The rooms in your block are used as ever. So if a hotel finds some or all of the rooms, add them to
blocks.csv, and leave sold-out.csv as it is. To ask it again, remove its line. A save never writes
this file.

**If every hotel in the town is sold out for a group, the request asks one of them again,** because
it always has enough rooms for every group. Every page then says how many of its room-nights are
sold out, and a save still goes ahead. Move the stop or its nights, or add a hotel to the town in
tour.json, before you send it. A room-night that's also past, as below, counts in both warnings.

## Deadlines and cost
terms.csv needs a line for every hotel. These would do for a tour that only has two in Rome:

    town,hotel,from,price,release_days
    Rome,Hotel Aurora,2027-05-01,89.50,30
    Rome,Hotel Aurora,2027-06-15,120,45
    Rome,Termini Inn,2027-05-01,60,14

A line applies from the night `from` until that hotel's next line by date, and its earliest line
also covers earlier nights. The price is for one room-night, with up to two decimals after a point
or a comma. If commas separate the cells, write `"89,50"` in quotes.

A night's **deadline** is its date less its release days. Once today is after that, its rooms are
**late**. They're neither listed to give back nor held, and those that no group has now are
**wasted**. Terms don't change who sleeps where, the request or which nights are held. Today is the
computer's local date when the files were last read, so after midnight, press `r` before you save.
To use another day, start with `tmp/main trip --today 2027-04-07`.

If the request has nights before today, every page says how many of its room-nights are **past**.
Tonight isn't past, and a save still goes ahead. **This warning needs terms.csv,** since without it
the program doesn't look at the date. Check for a mistyped year in departures.csv before you send
either list, as that group's real rooms may be listed to give back. In mid-season, **a move also
moves the groups that have already travelled,** so it can request nights that have gone.

Page 5 lists the rooms to give back and the held ones, with the soonest deadline first, and gives
the wasted room-nights and their value. A line is a longest run of nights at one hotel with the same
rooms, status, price and release days, and has its first night's deadline. In deadlines.csv, a value
has a decimal comma if blocks.csv has semicolons. To give rooms back, copy the lines of
give-back.csv, since deadlines.csv has other columns than the blocks.

The **cost** is the price of every room that a group would have if the whole request were granted,
and of every other late room in the blocks. So a shortage never looks like a saving. Every page
shows it, with its change at the last move, undo or `r`.

## What's proved
These hold for any tour and season, whenever the program comes to an answer. The proofs begin once
the files' text has been read, and stop before anything is drawn or written as text.

**Hotels**
- No hotel is given more rooms on a night than its block has. Each hotel has its own block, and no
  two in a town have the same name.
- A group has one hotel for its whole stop: the highest ranked one in which the groups before it
  left space on every night. It has none only if no hotel has that space.
- Departures are housed in order of date, and then in the order that they're listed. Nothing that's
  housed later changes an earlier group's hotel. Each stop begins on the day that the one before it
  ends.
- Moving a stop, a night or a hotel loses none and adds none.

**The rooms to request and to give back**
- If no group is short, nothing is requested.
- Otherwise each group with no space asks one hotel for just what it lacks. It passes over those
  where it lacks rooms on a sold-out night. Of the others, it asks the one that lacks the fewest
  room-nights, or the higher ranked of two that tie.
- A group that passes over every hotel waits until no other group has anything to ask. Then it
  chooses among them all.
- New rooms can move other groups, so the asking is repeated until every group has a hotel. It always
  ends, though there's no proof of how soon. The request has just the new rooms that are used in the
  end, and may not be the smallest possible.
- Nothing is requested on a sold-out night, unless a group is in that town on that night, and every
  hotel there has a sold-out night during its stay. **That doesn't mean there was no other way.** A
  different request might need no sold-out night. And the sold-out rooms may also be for an earlier
  group, in place of its line at a hotel that hasn't said no.
- Sold-out nights don't change who sleeps where now, or the rooms to give back, held or wasted.
- A night is held just when overlapping stays in its town lead to it from a stay with no hotel.
- A room is listed to give back just when its night is neither held nor late, and no group has it,
  either now or with the whole request. A room that no group has now is wasted just when it's late,
  and counts as held just when its night is held and isn't late.
- Every room in the blocks is exactly one of used now, listed to give back, held or wasted.
- Giving back the listed rooms, or some of them, changes no group's hotel, whichever part of the
  request is granted, down to single rooms on single nights.
- If the whole request is granted, every group has a hotel, whether none, some or all of the listed
  rooms have gone back.
- In both lists and in the blocks, a hotel's lines add up to just its rooms on each date. So the last
  two promises still hold when you copy lines into blocks.csv, if the program accepts the file.

**Deadlines and cost**
- A night has the price and the release days of its hotel's latest line by that date, or else of its
  earliest. It's late just when today is after its date less those days.
- The deadlines' lines add up to just the rooms to give back and the held ones, for each hotel,
  night and status, and the soonest comes first. That each is as long as it can be, the order of
  ties and the hotels' names on them are only tested.
- No line's deadline has passed, and acting on it is in time for all of the line's nights. Its value
  is its room-nights times their price.
- The cost is the exact price, in cents, of the rooms that the groups would have with the whole
  request, and of the other late rooms in the blocks.
- With the same day, terms and sold-out nights, the cost is the same after the whole request has
  been added to the blocks, after any listed rooms have been taken out of them, or after both.

**What the screen draws from**
- The results are those for the current tour and season.
- Each cell of the grid is that departure's stay at that stop.
- The problems are exactly the stays with no hotel and the visits that are missed, because they fall
  on a closed day or after the group has left. Each is listed once.
- The count of past room-nights is above zero just when there are terms and a room is requested for
  a night before today. That of sold-out ones is above zero just when a room is requested on a
  sold-out night. The numbers themselves are only tested.
- The panel's free rooms are what the earlier groups left. It says that a hotel has space only if
  those are enough for the group on every night.
- It calls a hotel sold out just when the group lacks rooms there on a sold-out night, and names the
  first such night. Any other hotel where the group lacks rooms is short, and its worst night is
  named. So a hotel in sold-out.csv isn't called sold out while it has enough free rooms.

## What's only tested
- Reading and writing the files' text, that the stops and ranks are the ones in tour.json, which
  spellings count as one name, and that good lines are accepted. Lists are read back with generated
  names, and copied into blocks with generated columns and separators.
- That no line of a sheet is lost inside a note, with one column of generated notes, in any place.
- That a list is out of date when its columns are in another order, with generated orders and notes.
- Finding today's date, refusing bad terms, and refusing a save once the terms or the date have
  changed.
- That the sold-out nights are the ones in sold-out.csv, and none without it, and refusing a save
  once that file has changed.
- The keys, undo, the totals, the panel's notes on other groups and the request, and all that's
  drawn.
- A plain model is compared with the program on generated seasons: every stay, the three lists and
  the cost, through moves, undo, redo, saving, edits to the files, new days, reading them again and
  restarting. So are the grid, the panel and the cost as they're drawn.
- The counts of the request's past and sold-out room-nights, and that every page has them at 80 by
  24, before and after a save. They're compared with the model's.
- That a hotel's name keeps both ends, with generated names on screens of 60 columns or more.
- Saving, with power cuts, a full or failing disk, and two planners at once. So is what the screen
  says of a save, and its warning that the saved lists are out of date.
- Finding the notes in a list, and asking before they're overwritten. A model of the questions is
  compared with the screen and the files, through generated keys and edits.
- Speed. A year of daily departures with 40 stops takes about a fifth of a second for each change,
  and a second to read again, even with terms that change every week. With a sold-out line for every
  hotel and night, those are about half a second and two and a half seconds.

Indexes and arithmetic that aren't proved safe are checked as the program runs.
