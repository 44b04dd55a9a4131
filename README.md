# divelog

An append-only store for a depth logger that loses its clock whenever its battery dies. Readings are
sealed with a stamp, `POWER_ON:TICK`, and never with a time. Clock fixes are kept apart from them,
and each query works out real times from the fixes that are in use.

Build it with `stet build`, and copy tmp/main to your PATH as `divelog`.

## An example
```console
$ divelog log init --ticks-per-second 1
$ printf '%s\n' 1,0,0 1,600,4 1,840,6.5 1,2000,0 2,300,3 2,420,8 2,900,0 3,60,5 3,150,5.2 3,400,0 4,30,2 4,90,2.5 > readings.csv
$ divelog log seal readings.csv
sealed 12 readings, 0 already stored
$ divelog log fix 1:0 2027-01-04T08:00:00+11:00
fix 1: in use
$ divelog log fix 1:2000 2027-01-04T08:33:26+11:00
fix 2: in use
$ divelog log fix 3:400 2027-01-03T09:00:00+11:00
fix 3: set aside: time would run backward between it and fix 2 (1:2000 at 2027-01-03T21:33:26Z)
$ divelog log fix 3:400 2027-01-05T09:00:00+11:00
fix 4: in use
$ divelog log dives --on 2027-01-01
divelog: 1 fix is set aside, so the times may be wrong. `fixes` tells why
DIVE  LENGTH  DEPTH  STATUS  START
$ divelog log withdraw 3
fix 3: withdrawn
$ divelog log dives --from 2027-01-04 --to 2027-01-05 --zone Australia/Hobart
DIVE    LENGTH  DEPTH  STATUS    START
1:600  0:04:01  6.5 m  timed     2027-01-04T08:10:02+11:00 ±10s
2:300  0:02:00    8 m  bounded   between 2027-01-04T08:38:21+11:00 and 2027-01-05T08:43:32+11:00
3:60   0:01:30  5.2 m  timed     2027-01-05T08:54:20+11:00 ±6s
4:30   0:01:00  2.5 m  unplaced  not before 2027-01-05T09:00:27+11:00
```
- A **timed** dive has a fix in its own power-on. Its time is corrected for drift, and has a margin.
- A **bounded** dive has none, but lies between two. It gets a range, less the time that the logger
  is known to have run on either side.
- An **unplaced** dive lacks a fix on one side or both.

A search lists each dive that its dates can't rule out, so a dive can turn up on several days.

**A wrong fix or a sealed wild tick can put dives on the wrong dates,** and get the right fix set
aside. So while any fix is set aside, `dives`, `days`, `clock` and `readings` say so on standard error,
even if they list nothing. Look at `fixes`, and withdraw the one that's wrong.

## A month's account
`days` counts each dive once, on the day that it started, even if it ran past midnight.
```console
$ divelog log days --from 2027-01-01 --to 2027-01-31 --zone Australia/Hobart --min-depth 1.5 --join 300
DAY                       DIVES     TIME  DEPTH  IN     OUT
2027-01-04                    1  0:04:01  6.5 m  08:10  08:14
2027-01-04 to 2027-01-05      1  0:02:00    8 m  -      -
2027-01-05                    1  0:01:30  5.2 m  08:54  08:55
2027-01-05 or later           1  0:01:00  2.5 m  -      -
total: 3 dives, 0:07:31
perhaps also: 1 dive, 0:01:00
```
Dives with the same possible days share a row, which has their count, their time and their greatest
depth. IN is when its first dive started and OUT when its last ended, or `-` if that one isn't timed.

A row is shown if any of its days was asked for. The total adds up those whose days all were, and
"perhaps also" the others. So if the fixes are right, the clock kept within its tolerance and no wild
tick has been sealed, January had three dives or four.

Two options say what counts as a dive, for `dives`, `days` and `readings --dive`. Both are 0 by default.
- `--min-depth METERS` drops shallower dives, such as those that swell makes. It's from 0 to 11000,
  with at most three decimals.
- `--join SECONDS` then joins those that are at most that far apart, such as the parts of a dive that
  a trip up with a bag has split. It's a whole number from 0 to 86400.

## Surface intervals
`dives --surface` adds the time from the last reading of the dive before to the first of this one.
```console
$ divelog log fix 2:900 2027-01-04T10:15:00+11:00
fix 5: in use
$ divelog log dives --surface --zone Australia/Hobart
DIVE    LENGTH  DEPTH   SURFACE  STATUS    START
1:600  0:04:01  6.5 m         -  timed     2027-01-04T08:10:02+11:00 ±10s
2:300  0:02:00    8 m   1:50:57  timed     2027-01-04T10:05:00+11:00 ±8s
3:60   0:01:30  5.2 m  22:47:20  timed     2027-01-05T08:54:20+11:00 ±6s
4:30   0:01:00  2.5 m   unknown  unplaced  not before 2027-01-05T09:00:27+11:00
```
It's measured as LENGTH is, so it's corrected for drift if both dives are timed. The dive before is
the previous one that `--min-depth` and `--join` leave, even if your dates don't list it.
- `-` marks the first of all your dives.
- `at most 0:10:00` means that no reading shallower than 0.5 m lies between the two dives, so you may
  have been under water throughout. A dropped dive's readings aren't shallow ones.
- `unknown` means that the logger lost power between the two dives, and they aren't both timed, so
  nothing says how long it lay dead. A fix in each of their power-ons gives the interval.
- A figure that spans a power loss is only as good as the two dives' times, so look at their margins.

**Missing readings can still hide diving in an unmarked interval.** One shallow reading makes the
figure plain, however much of the rest is a hole in a download or time that the logger lay dead.

## Commands
Each is written `divelog STORE COMMAND`, where STORE is a folder. Without a FILE, it reads standard input.

| Command | What it does |
|-|-|
| `init [--ticks-per-second N] [--tolerance PPM]` | Makes a store. The defaults are 1 tick a second, and a drift of up to 10000 parts per million. Repeating it changes nothing, and is refused unless it gives the values now in force |
| `seal [FILE]` | Stores lines of `power_on,tick,depth_m`, which have to be in order. It skips readings that it already has, and seals new ones wherever they fall |
| `fix STAMP TIME` | Adds a fix. The time needs a `Z` or an offset |
| `add-fixes [FILE]` | Adds lines of `power_on,tick,time` |
| `withdraw NUMBER`, `restore NUMBER` | Stops using a fix, or undoes that |
| `tolerance PPM` | Changes how far the clock may drift. A lower one gives narrower ranges |
| `fixes` | Lists the fixes, and why any is set aside |
| `dives [--on DATE] [--from DATE] [--to DATE] [--zone NAME] [--min-depth METERS] [--join SECONDS] [--surface]` | Lists dives. Days and times are in UTC unless you name a zone |
| `days`, with the same options but for `--surface` | Adds up the dives by the day that they started |
| `clock [--zone NAME]` | Shows each power-on's start and drift |
| `readings [--dive STAMP [--min-depth METERS] [--join SECONDS]]` | Prints readings and their times as CSV |
| `readings --raw` | Prints the readings as `seal` takes them, even from a damaged store |
| `verify` | Checks every checksum |

It exits with 1 if it refuses the input, 2 for a wrong command line, and 3 if a file can't be read
or written or is damaged. A fix that's set aside is still stored, so that exits with 0. An option
that takes a value can only be given once.

A download is refused whole if it gives a sealed reading another depth, or if a new reading is more
than 3,650 days into its power-on, which at one tick a second is past tick 315360000. That catches a
tick that was garbled as the battery died, so cut out the line that it names and seal the rest.
**A smaller wild tick is sealed like any other,** and a reading can't be withdrawn.

## The files
Each change adds one numbered file with checksums, to `segments/` for readings or to `fixes/` for
the rest (src/sealed.stet has the layout). It then adds a receipt to `receipts/`, which counts those
files. A search or an account reads only the segments' index, but `--surface` needs the readings too.
Five million readings take 16 MB, and about half a second to seal and a tenth or two to search.

A reading that fills a hole is sealed with a copy of the segment around it, of up to 16,384 readings
or about 50 KB. Queries use that in place of the old one, whose file stays as it is. Stores from
before holes could be filled still open, but that version can't read what this one seals.

Once a change has been reported as done, a file that's lost or damaged stops `verify`, and each
command that needs it, until you put back a copy from the same store. A lost receipt is the
exception: it changes no answer, so it isn't reported.
- **Losing every file of the latest change,** its receipt included, looks like an older backup, and
  isn't noticed. The next change can then take the lost file's number, so never put a copy back over
  a file that `verify` accepts.
- A change that was cut short may be stored with no receipt, and a store from before there were
  receipts has none. Either is protected from the next change on, even one that adds nothing, such as
  sealing the same download again. Repeating `init` doesn't count.

## Starting again
If a file is lost or damaged and there's no copy, get the readings out, and seal them into a new store.
```console
$ rm log/fixes/00000001
$ divelog log readings --raw > rescued.csv
divelog: the store is damaged: fixes/00000001 is missing
$ divelog new init --ticks-per-second 1
$ divelog new seal rescued.csv
sealed 12 readings, 0 already stored
```
`--raw` prints every reading that an intact file holds, once each and in order, and never one that
fails its checksum. It names each lost or damaged file that it finds, and then exits with 3, as
`verify` does. It changes nothing, and takes no other option.
- Give the new store the old one's `--ticks-per-second` and `--tolerance`, and add your fixes again.
- If a file of `segments/` was named, seal your old downloads too, to fill any holes.
- If an older store has a wild tick that `seal` now refuses, cut out the line that it names.
- If a file "conflicts with another file", one of the two is from another store, and its readings are
  printed too. Move that one away, and run `--raw` again. Until then, a reading that they give different
  depths is left out, and both depths are given on standard error.

## What's proved
The proofs cover how answers are worked out. Reading your input, saving and loading it, finding the
dives in the readings, and printing are only tested. So is where each day of a search starts and ends.

Some rules hold only **if the logger is sound,** which means all of these:
- Each fix in use is right to within a second.
- The clock kept within its tolerance.
- The power-ons happened in the order of their numbers.
- No wild tick has been sealed. One can put every later dive on the wrong date.

**Files**
- The program never changes, renames or removes a file of the store. It only saves under a free name.
- `readings --raw` doesn't even do that. What it prints is only tested.

**Filling a hole**
- Given a segment whose readings are in order, a download clashes with it just when it gives one of
  them another depth. Otherwise just the readings that the segment lacks are taken as new.
- Merging the new readings with the old loses, adds and alters none, and puts them in the logger's
  order. Finding the segment, and using the result in its place, are only tested.

**Fixes**
- Adding, withdrawing or restoring a fix, or changing the tolerance, does just that. No fix is lost,
  altered or renumbered, and a change is only skipped if the store already has it.
- Between any two fixes in use, time never runs backward, and there's time enough for the ticks,
  allowing for the tolerance and two seconds. If they're in one power-on, there isn't too much time
  either. Across a power loss, any extra is taken as time that the logger lay dead.
- A fix that's withdrawn or set aside is never used, and withdrawing one gives the times that there
  would have been without it.
- A fix is only set aside if it conflicts with an earlier one that's in use, and its reason gives that
  fix and the true conflict.
- If the logger is sound, two fixes that are right can only conflict if they're for one tick, or were
  taken under two seconds apart.

**Times**
- A later reading never gets an earlier time, or a range that lies wholly before an earlier one's.
- A reading is timed if, and only if, its own power-on has a fix in use. Otherwise it's bounded if
  there's one on each side, and unplaced if not.
- If the logger is sound, a reading's true time is inside its range, even if the nearest fix is in
  another power-on. Rounding a range to seconds never narrows it.
- A range is no wider than the nearest fix on each side allows, given the ticks between them, the
  tolerance and two seconds.
- The time that's given for a timed reading is inside its range.
- If the logger is sound and its drift never varied, that time is within 1.001 seconds of the truth
  between two fixes of its power-on. Outside them, the error can grow with the distance. Each stretch
  as long as from the first fix to the last adds at most 4.001 seconds, plus a millionth of that
  stretch. With just one fix, the drift isn't known, so all of it adds to the error.

**Searches**
- A search lists each dive whose ranges reach into the dates asked for, and no other. It lists each
  once, with its own times, and doesn't reorder them. That only means that it misses no dive if the
  logger is sound, so a sealed wild tick can hide one.

**What counts as a dive**
- Given dives in the logger's order, `--min-depth` drops just those that are shallower, and `--join`
  joins two neighbors among the rest just when they're in one power-on and close enough by their ticks.
- Each dive that's kept ends up in exactly one dive, and those stay in order. A joined dive runs from
  its first part's start to its last part's end, and has their greatest depth.

**Accounts**
- A dive's possible days run from the earliest local date in its range to the latest, in any zone.
  That the range used is its start's, and not its end's, is only tested.
- A dive is counted in exactly one row if any of its possible days is asked for, and otherwise in none.
  The dates don't alter a row's count. Rows are in order of their days, and none is empty.
- The total counts just the dives whose possible days were all asked for, which with no dates is every
  dive. The "perhaps" counts the others that are shown. So if each dive truly started inside its range,
  the true count is at least the total, and at most the two together. A sealed wild tick can put a
  dive outside its range.
- The other figures, which are TIME, DEPTH, IN, OUT and the totals' times, are only tested.

**Surface intervals**
- Given dives in the logger's order, each one that's listed has the interval since the dive before it,
  even if the dates leave that one out. Only the first of all has none.
- If both dives are timed, the interval runs from the time given for the earlier one's last reading to
  that for the later one's first. Otherwise it goes by the ticks if they're in one power-on, and is
  unknown if they aren't.
- It's never negative, even if the fixes are wrong.
- Given the points at which you came up, in order, a figure is plain just when one of them lies
  between the two dives. Otherwise it's `at most`. Gathering those from the store is only tested.

**Nothing proves that you really rested that long.** An interval is only as good as those two times.
And a plain figure only shows that you were at the surface at some point in it.

## What's only tested
- The whole program, on drawn histories of downloads, fixes, withdrawals, restores and tolerances
  from a made-up logger whose true times are known (src/end_to_end/history.tests). What it prints has to keep
  rules 1 to 5 and 9 to 12 of NOTES.md, and to agree with a plain model (src/end_to_end/world.tests).
- That readings come back as they went in, and in order, and which downloads are refused, including
  for a wild tick.
- That the same readings give the same answers, however they're split into downloads and ordered.
- Finding dives, their order and their lengths.
- That a download's fixes are numbered in the order of its lines, and one that's there twice is added once.
- That no fix adds, drops, splits or joins a dive, and which readings a joined dive has.
- That `--surface` goes by the dives that the other options leave, puts each interval in its own
  dive's row, and changes nothing else in the table.
- That each command that gives times says how many fixes are set aside.
- Where days start and end, around each change of the clocks in every zone from 1800 to 2039.
- Parsing and printing, and that a download that's cut short never gives a wrong reading or fix.
- That a kill, a power cut or a failing disk leaves all of a change or none, and that two commands
  at once act as if one ran after the other. These run on a simulated machine.
- That damage is reported, and that after each kind of change, losing any one file is reported or
  changes no answer (src/end_to_end/damage/losses.tests). That includes a store that the first version wrote.
- That with any files lost, damaged or unreadable at once, `readings --raw` gives every reading of the
  intact ones and no wrong one, and names the files (src/end_to_end/damage/salvage.tests).

## What's checked as it runs
- Checksums, on every read, and that no file is missing from the numbers or from the newest
  receipt's count, and no segments in use overlap.
- That a command holds the store's lock before it changes it, and that a time is only asked for a
  stamp that the logger has reached. A failure of either would be a bug, and stops the program.
