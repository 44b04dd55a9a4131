# divelog

divelog tells a diver when each dive happened, even though the depth logger loses its clock whenever
its battery dies. It stores the logger's readings, never rewrites them, and works out their real
times afterward. Where it can't know a time, it gives a range.

A **power-on** is one numbered run of the logger, from when it starts until it loses power. A **tick**
is one beat of its clock, counted from 0 in each power-on. So each reading has a depth and a
**stamp**, such as `2:300` for tick 300 of power-on 2. A **fix** says what the real time was at one
stamp, which the logger only learns now and then at the surface.

## Finding when you dived
Run `stet build`, and copy tmp/main to your PATH as `divelog`. Then make a store, which is a folder,
**seal** a download of readings into it for good, add your fixes, and list your dives. Each line of
a download is `power_on,tick,depth_m`.
```console
$ divelog log init --ticks-per-second 1
$ printf '%s\n' 1,0,0 1,600,4 1,840,6.5 1,2000,0 2,300,3 2,420,8 2,900,0 3,60,5 3,150,5.2 3,400,0 4,30,2 4,90,2.5 > readings.csv
$ divelog log seal readings.csv
sealed 12 readings, 0 already stored
$ divelog log fix 1:0 2027-01-04T08:00:00+11:00
fix 1: in use
$ divelog log fix 1:2000 2027-01-04T08:33:26+11:00
fix 2: in use
$ divelog log fix 3:400 2027-01-05T09:00:00+11:00
fix 3: in use
$ divelog log dives --from 2027-01-04 --to 2027-01-05 --zone Australia/Hobart
DIVE    LENGTH  DEPTH  STATUS    START
1:600  0:04:01  6.5 m  timed     2027-01-04T08:10:02+11:00 ±10s
2:300  0:02:00    8 m  bounded   between 2027-01-04T08:38:21+11:00 and 2027-01-05T08:43:32+11:00
3:60   0:01:30  5.2 m  timed     2027-01-05T08:54:20+11:00 ±6s
4:30   0:01:00  2.5 m  unplaced  not before 2027-01-05T09:00:27+11:00
```
A dive is a run of readings at 0.5 m or deeper. A shallower reading ends it, and so does a power loss
or a silence of more than five minutes. A search lists each dive that its dates can't rule out, so a
dive can turn up on several days.
- A **timed** dive has a fix in its own power-on. Its time is corrected for the clock's drift, and
  its margin grows with the distance from a fix.
- A **bounded** dive has none, but lies between two. It gets a range, less the time that the logger
  is known to have run on either side.
- An **unplaced** dive lacks a fix on one side or both.

A fix is kept but **set aside** if it conflicts with one that arrived earlier and is in use. Either
could be the wrong one, so `dives`, `days`, `clock` and `readings` warn you while any is set aside.
Look at `fixes`, and withdraw the one that's wrong.
```console
$ divelog log fix 2:900 2027-01-03T10:15:00+11:00
fix 4: set aside: time would run backward between it and fix 2 (1:2000 at 2027-01-03T21:33:26Z)
$ divelog log dives --on 2027-01-01
divelog: 1 fix is set aside, so the times may be wrong. `fixes` tells why
DIVE  LENGTH  DEPTH  STATUS  START
$ divelog log withdraw 4
fix 4: withdrawn
```

## A month's account
`days` counts each dive once, on the day that it started.
```console
$ divelog log days --from 2027-01-01 --to 2027-01-31 --zone Australia/Hobart
DAY                       DIVES     TIME  DEPTH  IN     OUT
2027-01-04                    1  0:04:01  6.5 m  08:10  08:14
2027-01-04 to 2027-01-05      1  0:02:00    8 m  -      -
2027-01-05                    1  0:01:30  5.2 m  08:54  08:55
2027-01-05 or later           1  0:01:00  2.5 m  -      -
total: 3 dives, 0:07:31
perhaps also: 1 dive, 0:01:00
```
Dives with the same possible days share a row, which has their count, their time and their greatest
depth. IN is when its first dive started and OUT when its last ended, or `-` if that one isn't timed.
A row is shown if you asked for any of its days. The total adds up those whose days you asked for in
full, and "perhaps also" the others, so this January had three dives or four.

## Surface intervals
`dives --surface` adds the time since the dive before, even if your dates don't list that one.
```console
$ divelog log fix 2:900 2027-01-04T10:15:00+11:00
fix 5: in use
$ divelog log dives --surface --zone Australia/Hobart
DIVE    LENGTH  DEPTH   SURFACE  STATUS    START
1:600  0:04:01  6.5 m         -  timed     2027-01-04T08:10:02+11:00 ±10s
2:300  0:02:00    8 m   1:50:57  timed     2027-01-04T10:05:00+11:00 ±8s
3:60   0:01:30  5.2 m  22:47:20  timed     2027-01-05T08:54:20+11:00 ±6s
4:30   0:01:00  2.5 m   unknown  unplaced  not before 2027-01-05T09:00:27+11:00
```
The first of all your dives has `-`. An interval is `unknown` if the logger lost power in it and the
two dives aren't both timed. It's marked, as in `at most 0:10:00`, if it has no reading shallower than
0.5 m, since you may have been under water throughout.

## Commands
Write each as `divelog STORE COMMAND`. If you leave out a FILE, it reads standard input.

| Command | What it does |
|-|-|
| `init [--ticks-per-second N] [--tolerance PPM]` | Makes a store. By default the clock ticks once a second, and may drift by 10000 parts per million. Repeating it changes nothing, and is refused unless it gives the values now in force |
| `seal [FILE]` | Stores a download, whose lines have to be in order. Downloads may overlap and arrive in any order |
| `fix STAMP TIME` | Adds a fix. The time needs a `Z` or an offset |
| `add-fixes [FILE]` | Adds lines of `power_on,tick,time` |
| `withdraw NUMBER`, `restore NUMBER` | Stops using a fix, or undoes that |
| `tolerance PPM` | Changes how far the clock may drift. A lower one gives narrower ranges |
| `fixes` | Lists the fixes, and why any is set aside |
| `dives [--on DATE] [--from DATE] [--to DATE] [--zone NAME] [--surface]` | Lists dives. Days and times are in UTC unless you name a zone |
| `days`, with the same options but for `--surface` | Adds up the dives by day |
| `clock [--zone NAME]` | Shows each power-on's start and drift |
| `readings [--dive STAMP]` | Prints readings and their times as CSV |
| `readings --raw` | Prints the readings as `seal` takes them, even from a damaged store. It takes no other option |
| `verify` | Checks every file |

`dives`, `days` and `readings --dive` take two more options, which are 0 by default.
`--min-depth METERS` drops shallower dives, such as those that swell makes. `--join SECONDS` then
joins those that are at most that far apart, such as the parts of a dive that a trip up has split.

The exit code is 1 if the input is refused, 2 for a wrong command line, and 3 if a file can't be read
or written or is damaged. Adding a fix that's set aside exits with 0.

## If a file is lost or damaged
Each change adds a file with checksums to `segments/` or `fixes/`, and then one to `receipts/` that
counts those. A lost or damaged file stops `verify`, and each command that needs it, until you put
back a copy from the same store. If you have none, get the readings out and start a new store.
```console
$ rm log/fixes/00000001
$ divelog log readings --raw > rescued.csv
divelog: the store is damaged: fixes/00000001 is missing
$ divelog new init --ticks-per-second 1
$ divelog new seal rescued.csv
sealed 12 readings, 0 already stored
```
`--raw` prints every reading that an intact file holds, once each and in order. It names each lost or
damaged file that it finds, and then exits with 3.
- Give the new store the old one's `--ticks-per-second` and `--tolerance`, and add your fixes again.
- If a file of `segments/` was named, seal your old downloads too, to fill any holes.
- If a file "conflicts with another file", one of the two is from another store, and its readings are
  printed too. Move that one away, and run `--raw` again.

## Limits
**A sealed reading stays for good.** The way out of each of these is to run `readings --raw`, mend
the lines that it prints, and seal them into a new store.
- A **wild tick** is one that was garbled as the battery died. It makes its power-on look too long,
  which can put every later dive on the wrong date and get right fixes set aside. `seal` refuses a
  download with a new reading more than 3,650 days into its power-on, so cut out the line that it
  names. A smaller wild tick is sealed like any other.
- A wrong depth blocks the right download, since `seal` refuses all of one that gives a sealed
  reading another depth.
- Another logger's download mixes into your dives with no warning, unless a depth clashes. So does
  one from a logger whose count of power-ons has started again.

**Some figures look surer than they are.**
- A wrong fix can put dives on the wrong dates. If it came first, it gets the right ones set aside.
- IN and OUT show no margin, and can be hours out far from a fix. So can a surface interval that spans
  a power loss, which is only as good as its two dives' times. `dives` shows their margins.
- A plain interval only shows that you came up at some point in it. The rest may be a hole in a
  download, or time that the logger lay dead, so it doesn't prove that you rested.

**Backups need care.**
- A backup that drops an empty `fixes/`, as git does, is called damaged until you make that folder by hand.
- Losing every file of the latest change, with its receipt, looks like an older backup and isn't
  noticed. The next change can take the lost file's number, so never put a copy back over a file that
  `verify` accepts.
- A file from another store is only noticed if it clashes with this one's. Otherwise its readings,
  fixes or rate are taken as this logger's.

**Numbers have these bounds.**
- A clock ticks from 1 to 1,000,000 times a second, which is fixed when the store is made. Its
  tolerance is at most 500000 parts per million.
- A power-on's number is under 2^32, and all of them add up to at most 10^15 ticks.
- A depth is within 11,000 m of 0, with at most three decimals. So is `--min-depth`, which can't be
  negative. `--join` is a whole number from 0 to 86400.

**Size and speed depend on the data.**
- A real log of 5.35 million readings takes 30 MB, and made-up ones of five million have taken from 16
  to 100 MB. They take about a second or less to seal. A search takes a tenth of a second among 50,000
  dives, and some seconds among millions.
- A store is meant for up to some tens of thousands of fixes, since each command judges them all
  again. 25,000 take under 0.3 s, or from 3 to 22 s if the clock is just outside its tolerance.
  200,000 that arrived newest first take 25 s.

## What's proved
The proofs cover how answers are worked out. Some hold only **if the logger is sound,** which means
that each fix in use is right to within a second, the clock kept within its tolerance, the power-ons
happened in the order of their numbers, and no wild tick has been sealed.

**The store**
- The program never changes, renames or removes a file. It only saves under a free name, and
  `readings --raw` saves nothing.
- Given sealed readings in order, a download clashes with them just when it gives one another depth.
  Otherwise just the readings that they lack are new. Merging those in loses, adds and alters none,
  and leaves them in the logger's order.

**Fixes**
- Adding, withdrawing or restoring a fix, or changing the tolerance, does just that. No fix is lost,
  altered or renumbered, and a change is only skipped if the store already has it.
- Between any two fixes in use, time never runs backward, and there's time enough for the ticks,
  allowing for the tolerance and two seconds. In one power-on, there isn't too much time either.
- A fix that's withdrawn or set aside is never used, and withdrawing one gives the times that there
  would have been without it.
- A fix is only set aside if it conflicts with an earlier one that's in use, and its reason gives that
  fix and the true conflict. If the logger is sound, two right fixes can only conflict if they're for
  one tick, or were taken under two seconds apart.

**Times**
- A later reading never gets an earlier time, or a range that lies wholly before an earlier one's.
- A reading is timed just when its own power-on has a fix in use, and its time is then inside its
  range. Otherwise it's bounded if there's a fix on each side, and unplaced if not.
- If the logger is sound, a reading's true time is inside its range. Rounding a range to seconds never
  narrows it.
- A range is no wider than the nearest fix on each side allows, given the ticks between them, the
  tolerance and two seconds.
- If the logger is sound and its drift never varied, a time between two fixes of its power-on is
  within 1.001 seconds of the truth. Outside them, each stretch as long as from the first fix to the
  last adds at most 4.001 seconds, plus a millionth of that stretch. With just one fix, all of the
  drift adds to the error.

**Dives and accounts**
- Given dives in the logger's order, `--min-depth` drops just those that are shallower, and `--join`
  joins two neighbors among the rest just when they're in one power-on and close enough by their
  ticks. Each that's kept ends up in exactly one dive, and those stay in order. A joined dive runs
  from its first part's start to its last part's end, and has their greatest depth.
- A search lists just the dives whose ranges reach into its dates, once each, in order and with their
  own times. So if the logger is sound, it misses none.
- A dive's possible days run from the earliest local date in its range to the latest, in any zone.
- A dive is counted in exactly one row if any of its possible days is asked for, and otherwise in none.
  The dates don't alter a row's count. Rows are in order of their days, and none is empty.
- The total and the "perhaps" count just the dives described above. So if each dive truly started
  inside its range, the true count is at least the total, and at most the two together.

**Surface intervals**
- Given dives in the logger's order, each that's listed has the interval since the dive before it,
  whatever the dates. Only the first of all has none.
- If both dives are timed, it runs from the time given for the earlier one's last reading to that for
  the later one's first. Otherwise it goes by the ticks in one power-on, and is unknown across two.
  It's never negative, even if the fixes are wrong.
- Given the points at which you came up, in order, a figure is plain just when one of them lies
  between the two dives.

## What's only tested
All that feeds the proved parts, or uses their answers, is only tested:
- The program reads your input, refuses bad downloads, numbers fixes, finds the stored readings that
  a download overlaps, and saves and loads it all.
- It finds the dives in the readings, their lengths, and the points at which you came up.
- It works out where each day starts and ends, which is tried at every change of the clocks in every
  zone from 1800 to 2039.
- An account goes by each dive's start, and gives TIME, DEPTH, IN, OUT and the totals' times.
- Each answer and warning is printed as it should be.

The tests in src/end_to_end run the whole program on a simulated machine.
- Drawn histories of commands, for a made-up logger whose true times are known, have to keep rules 1
  to 5 and 8 to 12 of NOTES.md, and to agree with a plain model (history.tests).
- A kill, a power cut or a failing disk has to leave all of a change or none, and two commands at once
  have to act as if one ran after the other (atomicity.tests).
- Damage has to be reported, and so does any one lost file that changes an answer. Whatever is harmed,
  `readings --raw` has to give every reading of the intact files and no wrong one (damage/).

As it runs, the program checks the checksums of all that it reads, and that the files are all there
and fit together. It also checks that it holds the store's lock before a change, and that it only
times a stamp that the logger has reached. A failure of those two would be a bug, and stops it.
