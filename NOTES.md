# Notes

## Rules that must always hold
1. A reading that I've stored is never changed or lost, whatever I do with fixes.
2. My readings and dives stay in the logger's order, and their times never run backward.
3. A fix that would make time run backward is kept but set aside, and I'm told why. Withdrawing a
   fix gives the times that I'd have had without it.
4. A power-on with no fix is never given an exact time.
5. If my fixes are right and the clock is within its tolerance, the true time is inside every range
   that I'm shown, and a search by date with `dives` never misses a dive that happened on that date,
   unless my `--min-depth` drops it. A sealed wild tick is the limit of this: it can put every later
   dive on the wrong date.
6. A crash or a power cut leaves all of a command's change or none of it, and a damaged file is
   reported and never read as data.
7. Once a change has been reported as done, if one file of my store is lost, I'm told which, or my
   answers are unchanged. No change takes the place of a lost file, and putting its copy back mends
   the store. No file is ever rewritten or removed.
8. The same readings give the same answers, however they were split into downloads and in whatever
   order those came.
9. Every dive is counted in exactly one row of `days`. On the conditions of rule 5, and with its
   limit, it truly started on one of that row's days. So my true count for any dates is at least the
   total, and at most the total plus the "perhaps".
10. Whatever the options, no fix adds, drops, splits or joins a dive.
11. Dates only choose the dives, and never alter a surface interval.
12. An interval with no shallow reading in it is never shown as a plain figure.
13. Whatever is lost or damaged, I can get back every reading that an intact file holds, and never a
    wrong one. If intact files give one reading different depths, nothing says which is right, so
    `readings --raw` prints neither, reports both, and exits with 3.

## Other rules
### Downloads
- A header is optional, but has to be `power_on,tick,depth_m` or `power_on,tick,time`, so that other
  units or columns aren't taken for these.
- A download of readings has to end with a line ending, since one that was cut short could otherwise
  seal a wrong depth. A download of fixes only needs one after an offset with no minutes, such as `+10`.
- A download with a malformed or misplaced line is refused for that line first.
- The limit of 3,650 days isn't for fixes, or for readings that are already sealed. In an older store,
  a wild tick near 10^15 makes later downloads be refused.
- Filling a hole can deepen a dive, split one or join two. It adds a copy of the segment around the
  hole, of up to 16,384 readings.

### Fixes and times
- A fix may be for a power-on or a tick that has no readings yet. Its time is kept to the millisecond,
  and trusted to within a second, so every range is two seconds wider at each end.
- A download's fixes are numbered in the order of its lines. Adding one that's already stored changes
  nothing, even if it was withdrawn. A restored fix gets back its place in the order of arrival.
- Two fixes conflict, however many lie between them, if they give one tick two times, if time runs
  backward at all, or if it doesn't fit the ticks between them, given the tolerance and two seconds.
  Across a power loss, extra time is taken as time that the logger lay dead. New readings add to
  those ticks, so `seal` can set a fix aside, and says when it does.
- Between two fixes of one power-on, time runs evenly. Beyond them, it runs at the drift from the
  first to the last, unless they're within two seconds of showing none.
- The warning that fixes are set aside goes to standard error before any output, and before
  `readings --dive` says that there's no such dive.
- A time or a day outside the years 0 to 9999 is printed as `before-0000` or `after-9999`.
- A time is printed in UTC if its zone's offset then wasn't a whole number of minutes. `days`
  prints no offset, so its days and times are always local.

### Dives and accounts
- A dive's length runs from its first reading under water to its last. It goes by their times if
  they're timed, and otherwise by the ticks.
- `--min-depth` and `--join` apply before any dates do. A gap runs from one dive's last reading to the
  next one's first. A joined dive has its first part's stamp, and all the readings between its parts,
  even those of a dive that was dropped.
- A surface interval is between the dives that those options leave, and a dropped dive's readings
  aren't shallow ones. It's worked out before the times are rounded, so it can be a second off what
  START and LENGTH add up to. Any power-ons between the two dives need no fix.
- A dive's possible days go by the range of its first reading, to the millisecond. If the clocks go
  back across midnight, they needn't be at that range's ends, and a search for either day covers the
  time that the two share.
- Rows of `days` are in order of first day, and then of last day. Having no first day sorts before any
  date, and having no last day after. Dates alter none of a row's figures.
- A row's TIME adds up the lengths as `dives` prints them, each to the nearest second. Its first and
  last dives go by the logger's order. IN and OUT drop the seconds without rounding, so a start at
  08:10:59.6 is 08:10 there, and 08:11:00 in `dives`.

### The command line
- An option that takes a value can only be given once. A flag can be repeated.
- `readings` exits with 2 if it has `--min-depth` or `--join` without `--dive`, even if the value is 0.

### The store's files
- Stores that earlier versions wrote still open. A version from before holes could be filled can't
  read what this one seals.
- A lost receipt isn't reported, and a damaged one can just be deleted.
- A change that's cut short may be stored with no receipt, and exits with 3 if it can't write one. The
  first version wrote none. Rule 7 covers such a store from its next change on, even one that adds
  nothing, so repeating a change is safe. Repeating `init` doesn't count.
- A search or an account needs only the segments' index, so damaged readings don't stop it.
  `dives --surface` reads some of the readings too, whatever its dates.
- A repeated `init` doesn't read `segments/`. It exits with 3 if `logger` or anything in `fixes/` is
  lost or damaged, or the newest receipt is damaged, since it then can't tell the rate in force. With
  no copy of `logger`, make another store with the same options, and copy that one's.
- If only some of a file's segments fail their checksums, `readings --raw` prints the others. A file
  that's the wrong size, or whose index is damaged, gives none.
- `readings --raw` names a lost file if it's `logger`, or an intact receipt counts it, or a later one
  of its folder is intact. If there's no store at all, it fails as `verify` does, with no header.
