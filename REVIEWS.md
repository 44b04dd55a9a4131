# Reviews

## 2027-01-07, at 849e357
**No bug found.**

### What I tried
- 1,500 drawn histories against a separate model that knows the true times. They had 1 to 1,000,000
  ticks a second, drift at the tolerance's edge, downloads with holes, shuffled and withdrawn fixes,
  and days on which the clocks change. `readings`, `dives`, `--surface` and `days` all agreed with it.
- Odd depths, times, headers, line endings and options, the largest ticks, and the calendar's ends.
- Files that were cut short, linked, stray or replaced while being read, a store inside a store, and
  the program piped into itself. Also 38 writers at once, a kill during `seal`, and a failed write.
- Five million readings, in one power-on and in a million, with 2.5 million holes to fill, and with
  25,000 fixes. No command took over 8 s.

### Gaps for the owner to decide
These all follow README.md or NOTES.md, but could hurt a user. I saw each one, and the worst is first.
Each starts from a new store with the default options.

1. **SURFACE counts missing readings as rest, with no warning.** Seal `1,10,12`, `1,300,12`,
   `1,900,12` and `1,1200,12`. Every reading is at 12 m, but `dives --surface` shows two dives with
   `0:10:00` at the surface between them, since a silence of over five minutes ends a dive. A hole in
   a download does that, and a decompression table would credit the rest. README.md's section on
   intervals only warns of this for a power loss. Should it be `unknown`, or marked, if no shallow
   reading lies between the two dives?
2. **SURFACE across a power loss looks exact, but can be hours too long.** Seal `1,2592000,12`,
   `1,2592200,12` and `2,60,12`, and fix 1:0 at 2027-01-01T00:00:00Z and 2:0 at 2027-01-31T04:00:00Z.
   It shows `3:57:40`. If the clock ran 0.5% slow, which is within its tolerance, the truth is
   0:21:39. The only sign is `±25922s` in the row above. Should it have a margin, or give its lower limit?
3. **A wild tick under 3,650 days hides later dives from a search, for good.** Seal `1,0,0`, `1,600,4`,
   `1,20000000,0` (garbled), `2,300,3` and `2,420,8`, which gives no warning. Add the right fixes, 1:0
   at 2027-01-04T08:00:00Z and 2:0 at 2027-01-05T08:00:00Z. The second is set aside, and dive 2:300 is
   "not before 2027-08-21". `dives --on 2027-01-05` lists nothing and `days` counts 0, with no
   "perhaps". Rules 5 and 9 of NOTES.md make no exception for this. Should `seal` warn of a long
   jump, or should there be a way to set a reading aside?
4. **A file from another store can change the answers, and pass `verify`.** Copy in the `logger` of a
   store with 10 ticks a second, as one might to mend a lost file, and a dive of 0:04:00 becomes
   0:00:24. Copy in its next file of `segments/`, and its dives are listed as this logger's. Should
   each file name its store?
5. **Losing the latest change along with its receipt isn't noticed.** Seal twice, and delete the
   newest file of both `segments/` and `receipts/`. `verify` calls the rest intact, and the second
   download's dives are gone. Is that acceptable, given that an older backup looks the same?
6. **One wrong fix that arrives first outweighs any number of right ones.** Fix 1:0 a year early, and
   then 1:1000 and 1:2000 rightly. Those two are set aside, with a reason, but `dives` shows 2026
   as `timed` to ±8s and doesn't mention them. Should a search say when fixes are set aside?

## 2027-01-07, second review, at 962221c
**No bug found.** I looked where the review above didn't. No code has changed since, so its six gaps stand.

### What I tried
- 700 drawn histories with wrong fixes among the right ones, against a separate model of `fixes`,
  `clock`, and what each change says it set aside or brought back. In about half, builds of four
  earlier versions made the store and its first changes. All agreed with the model.
- Every bit of every file of a small store, flipped in turn. `verify` named the file each time, and
  each query either did the same or gave its old answer.
- An error or a kill at each file system call of eight commands, on a real disk (4,815 runs). Each
  left all of its change or none, and repeating it worked.
- `fix` against `add-fixes` on 38 spellings of a time, odd names for a store, input through pipes,
  and closed standard streams.
- A store of 35,000 files, as separate changes would leave (no command over 1.1 s), and one download
  of 2.3 GB, whose 130 million readings came back as they went in.

### More gaps for the owner to decide
None breaks a rule in README.md, but each could hurt a user. I saw each one, and the worst is first.
Each starts from a new store with the default options.

7. **A download from another logger can mix into old dives for good.** So can one from a logger whose
   count of power-ons has started again. Seal `1,0,0`, `1,600,4`, `1,840,6.5` and `1,2000,0`, and fix
   1:0 at 2027-01-04T08:00:00Z. Then seal the other's `1,5,0`, `1,700,0`, `1,1200,20`, `1,1400,20` and
   `1,1500,0`. No tick is in both, so there's no warning. The dive of 0:04:00 becomes two of 0:00:00,
   and the other's dive is `timed` on January 4, whenever it was. Should `seal` say when it changes a
   dive that's already stored, or should a download be withdrawable, as a fix is?
8. **One lost file with no copy locks away all the rest.** Seal any readings, add a fix, and delete
   `fixes/00000001`. `readings`, `dives` and `seal` all exit with 3, though every reading is intact,
   and so does adding the same fix again. If it's a file of `segments/` that's lost, sealing its
   download again doesn't mend it either. Should there be a way to export what's left?
9. **A wrong depth, once sealed, blocks the right download.** A download that's cut inside `1,10,12.5`
   to `1,10,1` is rightly refused. But pass it through `grep -v`, as one might to cut out a wild tick,
   and it gains a line ending and seals 1 m. The complete download is then refused whole until that
   line is cut from it, and the 1 m stays. Should there be a way to set a reading aside, as in gap 3?
10. **IN and OUT look exact, but can be hours out.** Seal `1,2592000,12` and `1,2592200,12`, and fix
    1:0 at 2027-01-01T12:00:00Z. `days` gives IN as `12:00` and OUT as `12:03`, with no sign of the
    seven hours' margin that `dives` shows. Should they be `-`, or marked, when the margin is wide?

Three smaller things:
- `dives --on 2027-01-31 --on 2027-03-01` searches only the second date, and doesn't say so.
- A store with no fixes that's backed up by git loses its empty `fixes/`, and the copy is then called
  damaged. `init` exits with 0 without mending it. Making the folder by hand does.
- NOTES.md gives 3 s as the slow case for 25,000 fixes, but `fixes` can take 22 s. That needed them
  160 ticks apart over 5,000 power-ons, with no time dead between those and a clock 10,001 ppm fast.
  No real logger would do that, so I don't count it as a bug.
