# Reviews
Gaps 3, 6, 10, 11, 13 and 15 have since been dealt with, as README.md describes, apart from the file
that's cut short in 10. The first review's open question is settled too. The other gaps stand.

## 8 January 2027, of fd342d5
**No bug was found.** All of this was tried in the built program, on a terminal:
- 1,200 random small seasons, each with and without sold-out.csv, against a model written for this
  review. Every request agreed, and sold-out.csv never changed give-back.csv or deadlines.csv. In 247
  the request had sold-out nights, and in none of those would its other rooms have housed everyone.
- 35 forms of sold-out.csv: empty, cut short, with repeated headers, stray quotes, other encodings,
  and bad or huge numbers. Also a folder or a link in its place.
- 21 odd hotel names, such as `=SUM(1)`, `'t Zand`, `007` and one with a line break, with each of the
  four separators, copying each request into sold-out.csv in turn.
- Turning down the example's requests until no hotel was left, two planners in one folder, and
  editing or removing sold-out.csv before a save and during the question about notes.
- The years 0 and 9999, a leap day, the largest group and price, and a block of 999,999 nights.
- A year of daily departures with up to 40 stops, and 3% to 90% of the nights sold out. A start took
  at most 2 s, and a move 0.6 s.

### For the owner to decide
These follow the ticket, README.md or NOTES.md, but could hurt a planner. The first three bear on
the open question in NOTES.md. Dates are in 2027, and the first two have one stop of two nights in
Rome, with hotels A and B in that order.

1. **A group with nowhere to ask can cost another group its good line.** Departures of 10 rooms on
   1 May and 20 on 2 May, the block `Rome,A,2027-05-01,1,10`, and `Rome,A,2027-05-01,3` and
   `Rome,B,2027-05-03,1` sold out. The first group alone gets the request `Rome,B,2027-05-01,2,10`,
   which B hasn't refused. With both, that line is gone, and the request is `Rome,A,2027-05-02,1,30`
   and `Rome,A,2027-05-03,1,20`, all of it sold out. When A says no again, neither group has a hotel,
   and the program goes on asking A. Should a line that can be granted stay in the request?
2. **A sold-out night can be requested when another request would need none.** Departures of 10
   rooms on 1 and 2 May, the block `Rome,A,2027-05-02,2,10`, and `Rome,A,2027-05-02,2` and
   `Rome,B,2027-05-03,1` sold out. The request is `Rome,A,2027-05-01,2,10`, whose second night is sold
   out, and page 3 says "a group has nowhere else to ask". Yet `Rome,B,2027-05-01,2,10` houses both.
   And if A grants just the night that it has, the second group loses the hotel that it has now.
   Should a group pass over a hotel where it would push out a group that has nowhere else to go?
3. **Only page 3 warns that the request repeats a refused line.** In the ticket's folder, with A, B
   and C all sold out on both nights, `s` on the plan says "Saved", and request.csv has
   `Rome,A,2027-05-01,2,2` again, unmarked. README.md's steps are "press `r` and `s`, and send the new
   request". The total can also look better for it: the example's falls back to 38 once every hotel
   has said no. Should the save say so?
4. **A line that's copied into blocks.csv twice makes rooms that don't exist.** For a group of 10,
   `Rome,A,2027-05-01,1,6` twice requests nothing, and lists 2 rooms to give back, with no warning.
5. **A link called sold-out.csv that leads nowhere counts as no file,** so the refused hotel is asked
   again with no warning. If it leads to request.csv, each save replaces the refusals.
6. **Two lone `"` ditto marks in a notes column swallow the sold-out line between them,** with no
   warning. That's how CSV is read, and a spreadsheet wouldn't write it, but a person might.
7. **A line from request.csv doesn't fit under the header that README.md shows** for sold-out.csv,
   since it has a fifth cell. It's refused with its line number, so nothing is lost.
8. **A sold-out hotel can be out of sight in the panel.** In the example with terms, at 80 by 24, the
   last departure's stay in Rome shows "Hotels 1–2 of 3". That Termini Inn is sold out takes two Tabs.
9. A number that's changed by hand in request.csv is replaced at the next save without a question,
   and a request can be larger than it need be. Both happen just as README.md and NOTES.md say.

## 8 January 2027, second review, of adee816
**No bug was found.** This one looked where the first didn't, in the built program, on a terminal:
- 800 random sessions with terms, visits and towns that are a stop twice, against a model written for
  this review. Each had six rounds of moves, undo, saving, and hotels granting, refusing or taking
  back some lines. The grid, the three lists, the cost, the wasted rooms, tour.json and the warning
  that the lists are out of date all agreed.
- 1,974 generated pairs of odd town and hotel names, copied from request.csv into blocks.csv and
  terms.csv, then saved and read again. Also names that differ in accents, case or spaces.
- About 90 forms of blocks.csv, departures.csv, tour.json and a list with notes: blank, repeated or
  formula-like headings, a spreadsheet's numbers and dates, and repeated JSON keys.
- The folder replaced or relinked while it's open, links and odd paths, a lock that's held, writes
  that fail partway through a save, and 16 ways to give the time zone.
- 143 screen sizes from 0 by 0 to 500 by 200, pasted text, bursts of keys, keys in dialogs, signals
  and a closed terminal.
- Regular seasons that were picked to make the search for the request repeat most often. The worst,
  three departures a day for a year with 40 stops, took 10 s to start and 5 s for a move.

### For the owner to decide
Nothing in the spec, README.md or NOTES.md rules these out, but they could hurt a planner. Dates are
in 2027 unless a year is given. The first three have one stop of two nights in Rome, with hotels A
and B, and 10 rooms at A for the two nights from each of 1, 8 and 15 May.

10. **A departure that drops out of departures.csv has its rooms listed to give back,** with no
    warning. Take departures of 10 rooms on those three dates, and a `guide` column with `Anna`, `"`
    and `"`. The ditto marks swallow the third, and give-back.csv has `Rome,A,2027-05-15,2,10`. This is
    gap 6, but rooms that have gone back are gone for good. A file that's cut off at `2027-05-08,1`
    gives back 38 room-nights that are needed. Should an ignored cell that spans lines be questioned?
11. **A departure in the past is planned like any other,** even when terms make today known. With
    `2026-05-08` typed for the second departure, on 8 January 2027, the request is
    `Rome,A,2026-05-08,2,10`, and that group's real rooms are listed to give back. And in mid-season a
    move also moves the groups that have already travelled, so it can request nights that have gone,
    and add them to the cost. Should a request for a night before today be pointed out?
12. **A link called terms.csv that leads nowhere counts as no terms,** as gap 5 says of sold-out.csv.
    With one departure on 1 May, 30 release days at A and `--today 2027-05-01`, nothing can go back.
    Rename the link's target, and `s` lists 40 late room-nights to give back, and removes deadlines.csv.
13. **Reordering the columns of blocks.csv doesn't make the saved lists out of date.** Save the request
    `Rome,A,2027-05-01,2,6`, swap the `nights` and `rooms` columns in blocks.csv, and press `r`. There's
    no warning, and the line, once it's copied in, is read as 2 rooms for 6 nights. Nights that the
    hotel never granted are then listed to give back.
14. **Another planner's save can cost you your arrangement, even if they changed nothing.** Two open a
    folder whose tour.json was written by hand. One moves a hotel, and the other just presses `s`, which
    only lays tour.json out anew. The first is refused at `s`, and `r` has to discard the move and its
    undo steps, though it asks first. Should `r` keep the arrangement if the file has the same tour?
15. **Long names can make two hotels look the same.** At 80 columns, `Best Western Plus Universo` and
    `Best Western Plus Spring House` are both `Best Western Plus …` in the panel, where they're ranked,
    and `Best Western…` on page 5. The saved lists have the whole names.
16. **The panel can hide why a cell has a `!`.** In the example at 80 by 24, put five open visits before
    the Vatican Museums, and go to Rome for the departure of 27 June. The panel shows just the open
    ones, and no key scrolls to the closed one. Page 2 has it.
