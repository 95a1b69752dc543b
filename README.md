# tourstops
tourstops is for the planner of a bus tour that runs many times a season, with blocks of hotel rooms
reserved in each town. As you reorder the towns, move nights and rank the hotels, it shows which
groups have no hotel and which reach a museum on its closed day. Then it saves the lists of rooms to
request from the hotels and to give back.

## Planning a season
### 1. Open the tour
Build the program, and start it on a copy of the example.

    stet build
    cp -r example trip
    tmp/main trip

```
 Classic Italy         1 Plan  2 Problems  3 Request  4 Give back  5 Deadlines
 X 3 short  ! 14 missed  request 38  give back 9,924
╭ Stops 1–7 × departures 1–20 ─────────────────────────────────────────────────╮
│             2027 May                        Jun                        Jul   │
│Town      Nights   1  3  8 12 15 16 22 24 29  2  5  6 12 14 19 23 26 27  3  5 │
│Rome           3   1  2  1  1  1  2  1  3  1  1  1  3  1  3  1  1  1  3! 1  X │
│Assisi         1   1  1  1  1  2  1  1  1  2  1  1  1  2  1  1  1  2  1  1  1 │
│Florence       2   1  1  1  1! 1  2  1  1  1  1! 1  2  X  3  3  3! 3  2  3  2 │
│Siena          2   1  1  1  1  1  2  1  1  1  1  1  2  1  1  1  1  1  X  1  1 │
```

Each row is a stop, and each column is a departure. A number is the rank of the hotel that the group
gets, `X` means that no hotel has space, and `!` means that it misses a visit. A panel below the
grid says why. The totals to request and give back count room-nights, which are one room for one
night.

### 2. Arrange it
Press `j` `j` `J`. That puts Siena before Florence, and leaves one group short in place of three.

| Key | What it does |
|-|-|
| arrows, `h` `j` `k` `l` | Choose a departure and a stop. `n` goes to the next problem |
| `J` `K` | Move the stop later or earlier |
| `[` `]` | Give one of its nights to the stop above or below. Repeat to carry it further |
| Tab, `+` `-` | Pick one of the town's hotels, and rank it higher or lower |
| `<` `>` | Scroll the panel through the nights of a long stay |
| `u` `U` | Undo and redo |
| `1` to `5` | Show the plan, the problems, the rooms to request, the rooms to give back or the deadlines |
| `s` `r` | Save, and read the files again after you've edited them |
| `?` `q` | Help and quit |

### 3. Send the lists
Press `s` to save the arrangement and two lists in trip/. Then send each hotel its lines.
give-back.csv has the rooms that nobody needs, however the hotels answer. request.csv has the rooms
that would give every group a hotel:

    town,hotel,first_night,nights,rooms
    Rome,Hotel Aurora,2027-07-05,1,10

### 4. Enter the hotels' answers
When a hotel turns a line down, add that line to trip/sold-out.csv. The first time, copy the
request's header too. Say that Hotel Aurora has no more rooms, so that the new file is just the two
lines above. Press `r` and `s`, and the request goes to another hotel:

    Rome,Casa Trastevere,2027-07-05,3,14

When a hotel grants a line, copy it to the end of blocks.csv. When it takes rooms back, copy that
line of give-back.csv with a minus before its rooms. Add Casa Trastevere's line, and this one:

    Rome,Hotel Aurora,2027-05-01,3,-4

Press `r` and `s` again. Now no group is short, and the request is empty.

### 5. Add the hotels' terms, if you want deadlines and the cost
Every hotel needs a price for one room-night, and its release days, which say how long before a
night its rooms have to go back. Save these lines as trip/terms.csv:

    town,hotel,from,price,release_days
    Rome,Hotel Aurora,2027-05-01,89.50,30
    Rome,Hotel Aurora,2027-06-15,120,45
    Rome,Casa Trastevere,2027-05-01,80,30
    Rome,Termini Inn,2027-05-01,60,14
    Assisi,La Rocca,2027-05-01,70,30
    Assisi,San Damiano,2027-05-01,65,30
    Florence,Palazzo Verde,2027-05-01,110,30
    Florence,Hotel Arno,2027-05-01,95,30
    Florence,Villa Fiesole,2027-05-01,90,30
    Siena,Il Campo,2027-05-01,85,30
    Siena,Porta Romana,2027-05-01,75,30
    Ravenna,Hotel Mosaico,2027-05-01,70,30
    Venice,Ca' dei Sogni,2027-05-01,140,45
    Venice,Lido Mare,2027-05-01,100,30
    Como,Bellavista,2027-05-01,105,30
    Como,Albergo del Lago,2027-05-01,90,30

Deadlines go by today's date. To see them as they are before the example's season, quit with `q` and
start again on another day:

    tmp/main trip --today 2027-03-01

Every page now shows the cost, which is 439,756.00. Page 5 lists what has to go back, with the
soonest deadline first, and `s` saves that as deadlines.csv.

## The files
For a tour of your own, write the first three as in example/. The next two are optional, and a save
writes the last three. The four CSV files that you write are called sheets.

| File | What it has |
|-|-|
| tour.json | The `stops` in order, and the `towns` with their `hotels`, best first. A stop's `visits` each have a `day` (1 is the day of arrival), and may have `closed_on` weekdays and `closed_dates`. A save rewrites it |
| departures.csv | `date,rooms`, where the date is the first night |
| blocks.csv | `town,hotel,first_night,nights,rooms`. Lines add up, so one that's copied twice counts twice |
| terms.csv | `town,hotel,from,price,release_days`. A line applies until that hotel's next by date, and its earliest also covers earlier nights |
| sold-out.csv | `town,hotel,first_night,nights`, for the nights on which a hotel has no rooms beyond your block |
| request.csv, give-back.csv | The same columns as your blocks.csv |
| deadlines.csv | `deadline,town,hotel,first_night,nights,rooms,value,status`, which can't be copied into the blocks. Without terms.csv, a save removes it |

## Fine points
### The request
A group with no space asks one hotel for just the rooms that it lacks. It passes over a hotel where
it lacks rooms on a sold-out night, and the panel says `sold out` there. Of the others, it asks the
one that lacks the fewest room-nights, or the higher ranked of two that tie. New rooms can move
other groups, so this is repeated until all have a hotel. The request may not be the smallest
possible.

If every hotel in the town is sold out for a group, the request asks one of them again, and every
page says how many of its room-nights are sold out. Move the stop or its nights, or add a hotel to
tour.json, before you send it.

A line from request.csv only fits a sold-out.csv that has the same columns, including `rooms`, which
is ignored. If a sold-out hotel finds rooms after all, just add them to blocks.csv. To ask it again,
remove its line.

### Held, late and past nights
An answer that grants part of the request can move other groups, or cost them their hotel. So the
nights that a shortage can reach are *held* in its town, and no room is listed to give back on them.
They're the nights of a stay that has no hotel, then all the nights of any stay in that town that
includes one of them, and so on. Pages 4 and 5 count the held rooms that no group has now.

A night's *deadline* is its date less its release days. Once today is after that, its rooms are
*late*. They're neither listed to give back nor held, and those that no group has now are *wasted*.
The *cost* is the price of every room that a group would have if the whole request were granted, and
of every other late room in the blocks, so a shortage never looks like a saving. Today is the
computer's date when the files were last read, so press `r` after midnight.

If there are terms, every page says how many of the request's room-nights are *past*, which means
before today. Look for a mistyped year in departures.csv, since that group's real rooms may be
listed to give back. In mid-season, a move also moves the groups that have already traveled.

### Notes
The sheets' other columns are ignored, so you can keep notes there. But a `"` that's typed as a
ditto mark begins a note that swallows every line up to the next one. So a note is refused if it has
both a line break and a date written like 2027-05-15. A note can still hide a line if that line's
date is written in another way, or if there are many columns of notes and the ditto marks fall so
that the cells still add up.

You can keep notes in a list's other columns too. If a list has notes or can't be read, a save asks
before it overwrites them. It doesn't ask about a date or a number that you changed by hand.

### Other limits
- The screen says when the saved lists are out of date. It checks when it starts and after `r`.
- A file that's been cut short can't always be told from a whole one, and a missing departure's
  rooms are listed to give back.
- A link called terms.csv or sold-out.csv that leads nowhere counts as no file.
- Another planner's save can count as an edit to tour.json, even if they moved nothing. Your own
  save is then refused, and `r` has to discard your changes.
- A full panel can leave out a hotel or a missed visit. Tab and page 2 show them.
- A hotel's name that doesn't fit loses its middle, so two can look alike on the screen. The saved
  lists have the whole names.

## What's proved
These hold for any tour and season, whenever the program comes to an answer. The proofs begin once
the files' text has been read, and stop before anything is drawn or written as text. The top of
src/promises.stet says where the claims are.

- No hotel is given more rooms on a night than its block has.
- A group has one hotel for its whole stop, the highest ranked one in which the groups before it
  left space. It has none only if no hotel has that space.
- Departures are housed in order of date, and then as they're listed. Nothing that's housed later
  changes an earlier group's hotel.
- Moving a stop, a night or a hotel loses none and adds none.
- Nothing is requested unless a group is short. The groups ask as described above, and the asking
  ends, though there's no proof of how soon.
- Nothing is requested on a sold-out night, unless a group is in that town on that night and every
  hotel there has a sold-out night during its stay. Another request might still have needed none.
- Sold-out nights don't change who sleeps where now, or the rooms to give back, held or wasted.
- Every room in the blocks is exactly one of used now, listed to give back, held or wasted. A room
  is listed just when no group has it and its night is neither held nor late.
- Giving back any of the listed rooms changes no group's hotel, whichever part of the request is
  granted. If all of it is granted, every group has a hotel. Both promises still hold when you copy
  the lists' lines into blocks.csv, if the program accepts the file.
- Each night has the price and the release days that the terms give it. The deadlines' lines add up
  to just the rooms to give back and the held ones, with the right values and the soonest first. No
  line's deadline has passed, and acting on it is in time for all of its nights.
- The cost is exact to the cent. With the same day, terms and sold-out nights, entering the whole
  request or giving back any listed rooms doesn't change it.
- Each cell of the grid is that departure's stay at that stop, for the current tour. The problems
  are exactly the stays with no hotel and the missed visits.
- The panel's free rooms are what the earlier groups left, and those decide whether it says that a
  hotel has space, is short or is sold out, and on which night.
- The counts of past and sold-out room-nights are above zero just when the request has such a night.

## What's only tested
- Reading and writing the files is tested, with generated names, columns, separators and notes. So
  are finding today's date and refusing a bad file.
- Saving is tested with power cuts, a full or failing disk, and two planners at once. So are the
  questions about notes, and the warning that the lists are out of date.
- The keys, undo and all that's drawn are tested, including the numbers in the totals and warnings.
  So are the hotels' names on the deadlines, the order of ties and that each line is as long as it
  can be.
- A plain model is compared with the program on generated seasons, through moves, saves, edits to
  the files and restarts. A script follows the five steps above in the built program.
- Speed is measured on a year of daily departures with 40 stops. A change takes about a fifth of a
  second, and reading again takes a second. With every night sold out, those are about half a second
  and two and a half seconds.

Indexes and arithmetic that aren't proved safe are checked as the program runs.
