# Notes

## Rules that must always hold
1. A reading that I've stored is never changed or lost, whatever I do with fixes.
2. My readings and dives stay in the logger's order, and their times never run backward.
3. A fix that would make time run backward is kept but set aside, and I'm told why. Withdrawing a
   fix gives the times that I'd have had without it.
4. A power-on with no fix is never given an exact time.
5. If my fixes are right and the clock is within its tolerance, the true time is inside every range
   that I'm shown, and a search by date with `dives` never misses a dive that happened on that date,
   unless my `--min-depth` drops it. A sealed wild tick is the limit of this: it can put every later
   dive on the wrong date.
6. A crash or a power cut leaves all of a command's change or none of it, and a damaged file is
   reported and never read as data.
7. Once a change has been reported as done, if one file of my store is lost, I'm told which, or my
   answers are unchanged. No change takes the place of a lost file, and putting its copy back mends
   the store. No file is ever rewritten or removed.
8. The same readings give the same answers, however they were split into downloads and in whatever
   order those came.
9. Every dive is counted in exactly one row of `days`. If my fixes are right and the clock is within
   its tolerance, it truly started on one of that row's days. So my true count for any dates is at
   least the total, and at most the total plus the "perhaps". A sealed wild tick is the limit of
   that too, though each dive is still in one row.
10. Whatever the options, no fix adds, drops, splits or joins a dive.
11. Dates only choose the dives, and never alter a surface interval.
12. An interval with no shallow reading in it is never shown as a plain figure.
13. Whatever is lost or damaged, I can get back every reading that an intact file holds, and never a
    wrong one. If intact files give one reading different depths, nothing says which is right, so
    `readings --raw` prints neither, reports both, and exits with 3.

## Other rules
- A dive is a run of readings at 0.5 m or deeper. A shallower reading ends it, and so does a power
  loss or a silence of more than five minutes.
- `--min-depth` and `--join` apply to those dives, before any dates do. A gap runs from one dive's last
  reading to the next one's first, by ticks at the store's rate, and never across a power loss.
- A joined dive has its first part's stamp and its parts' greatest depth. Its length and its readings
  include all that lies between them, even a dive that was dropped.
- `readings` exits with 2 if it has either option without `--dive`, even if the value is 0.
- A dive's possible days go from the earliest to the latest local date in the range of its first
  reading, to the millisecond. If the clocks go back across midnight, those needn't be at its ends.
- Rows of `days` are in order of first day, and then of last day. Having no first day sorts before any
  date, and having no last day after. Dates only choose the rows, and never alter one.
- A row's TIME adds up the lengths as `dives` prints them, each to the nearest second. Its first and
  last dives go by the logger's order. IN and OUT drop the seconds without rounding, so a start at
  08:10:59.6 is 08:10 there, and 08:11:00 in `dives`.
- A dive is timed if its power-on has a fix in use, however far away, and its margin grows with the
  distance. One with a fix on only one side is unplaced, and its one limit is shown.
- Downloads may overlap and arrive in any order. One is refused whole if it gives a sealed reading
  another depth. Filling a hole can deepen a dive, split one or join two.
- The limit of 3,650 days is only for new readings, and not for fixes or for readings that are already
  sealed. A download with a malformed or misplaced line is refused for that line first.
- A reading can't be withdrawn. So a wild tick that's sealed makes its power-on look that long for
  good, and fixes on both sides of it may not be usable together. In an older store, one near 10^15
  makes later downloads be refused too.
- A header is optional, but has to be `power_on,tick,depth_m` or `power_on,tick,time`, so that other
  units or columns aren't taken for these.
- A download of readings has to end with a line ending, since one that was cut short could otherwise
  seal a wrong depth. A download of fixes only needs one after an offset with no minutes, such as `+10`.
- A power-on is under 2^32, the store's power-ons add up to at most 10^15 ticks, and a clock ticks
  from 1 to 1,000,000 times a second. A depth is within 11,000 m of 0, with at most three decimals.
- The ticks in a second are fixed when a store is made. The tolerance for drift is 1% unless the owner
  sets another, of up to 50%. A fix that needs more drift than that is set aside.
- `init` refuses a store that has lost its `logger` file. If there's no copy, make another store with
  the same options, and copy that one's. A damaged receipt can just be deleted.
- A repeated `init` exits with 3 if anything in `fixes/` is lost or damaged, or the newest receipt is
  damaged, since it then can't tell which tolerance is in force. It doesn't read `segments/`.
- If only some of a file's segments fail their checksums, `readings --raw` prints the others. A file
  that's the wrong size, or whose index is damaged, gives none.
- `readings --raw` names a lost file if it's `logger`, or an intact receipt counts it, or a later one
  of its folder is intact. If there's no store at all, it fails as `verify` does, with no header.
- A change whose receipt can't be written exits with 3, though it's stored. Repeating it is safe.
- A file from another store is only noticed if it clashes with this one's. Otherwise its readings,
  fixes or rate are taken as this logger's.
- Of two conflicting fixes, the one that arrived later is set aside, and its reason names the other.
  If the earlier one was the bad one, withdraw it.
- The warning that fixes are set aside comes before any output, and before `readings --dive` says that
  there's no such dive.
- A fix that runs backward by under two seconds is set aside, even if it's right. That takes two
  fixes under two seconds apart, so the other one gives nearly the same times.
- A store is meant for up to some tens of thousands of fixes, since each command judges them all
  again. 25,000 take under 0.3 s, or 3 s if they're in one power-on whose clock is just outside its
  tolerance. 200,000 that arrived newest first take 25 s.
- A fix is trusted to within a second, so every range is two seconds wider at each end.
- A fix is also set aside if it gives a tick a second time, or leaves too little time for the ticks
  that the logger ran. So new readings can set a fix aside, and `seal` says when they do.
- A fix has to agree with every fix in use, however far away. The two seconds aren't added up.
- A fix may be for a power-on or a tick that has no readings yet. Its time is kept to the millisecond.
- Adding a fix that's already stored changes nothing, even if it was withdrawn. A restored fix gets
  back its place in the order of arrival.
- Between two fixes of one power-on, time runs evenly. Beyond them, it runs at the drift from the
  first to the last, unless they're within two seconds of showing none.
- A dive's length runs from its first reading under water to its last.
- A surface interval is worked out from the times before they're rounded, so it can be a second off
  what START and LENGTH add up to. It spans a power loss only if both dives are timed, and then counts
  all the time that the logger lay dead. The power-ons between them need no fix.
- A time or a day outside the years 0 to 9999 is printed as `before-0000` or `after-9999`.
- If a zone's clocks go back across midnight, a search for either day covers the time that they share.
- A time is printed in UTC if its zone's offset then wasn't a whole number of minutes. `days`
  prints no offset, so its days and times are always local.
