# Reviews

## 2027-01-07, at e41bb24

**No bug found.**

### What was tried

- About 1,800 random lifters, a sixth of them with extreme sizes, at mixed tempos, against a separate
  model: the depth, the leverage, the balance in each frame and halfway between frames, and the loop's
  length. Each of their 854 suggestions was entered, and again with a degree or millimeter less.
- 39 lifters who end on the floor, and joints that don't bend at all.
- Odd tempos, angles, goals and names. Repeated, missing and misspelled columns, a BOM, CRLF, other
  encodings, and a file that's cut short or pasted in twice.
- Saving over the lifters through links and redirections, a full disk, a save that fails partway, four
  saves at once, and piping the program into itself.
- Two frames of four lifters at mixed tempos in Chromium, with a goal and a very wide heading.
- 1,000 lifters with a goal, which took 33 s and 420 MB. The 200 that were run again at the default
  tempo got the same numbers and suggestions.

### For the owner to decide

Each of these follows NOTES.md or a ticket, but could mislead a coach. The rows go below the header of
examples/lifters.csv.

1. **The report's leverage can be under half of the peak, and the report doesn't say that it's the
   bottom's.** `Cy,42,42,50,26,75,80,45,155,150` gets 256 N·m at the knee, and the same lifter with a
   `knee_deg` of 110 gets 116. On the way down their knees carry up to 274 and 262, so the shallower
   squat looks far kinder to the knee than it is. Should the peak be given too?
2. **A misspelled optional column is dropped without a word.** With columns `Heel_mm` and `Down_s` of 30
   and 5, Ben "stops 9° above parallel" and takes two seconds. In lower case he "stops at parallel" and
   takes five. The only sign is that no setup follows his name. Should a near miss be refused?
3. **"No one change would reach it" leaves out the bar's weight.** `Lu,47,47,54,31,50,0,26,114,159` with
   `--goal 0` misses by 18.6° and is told that. With a `bar_kg` of 20 she reaches the goal. The ticket
   on goals lists only joints, heel and bar position. Should the line say so?
4. **In a near tie, freeing the named joint does almost nothing.** `Mo,46,43,51,23,84,20,31,146,151` is
   "limited by the knee", but 10° more there gives about 0.1° of depth. The ankle stops him next, and reads
   "31° of 31°" without "ran out too". Should a joint that close be marked?
5. **A stretch with no balance makes the shortfall look far worse than it is.**
   `Gus,50,45,40,26,75,60,20,180,180` with `--goal 30` stops with his back level and misses by 48.8°,
   yet 3° more at the ankle gets him there. About 1 in 800 random people of ordinary size could balance
   at a goal that they can't get down to. Should the report say when balance comes back lower down?

## 2027-01-07, at 6b1d5a9

**No bug found.** This review looked where the one above didn't.

### What was tried

- The motion of 6,000 lifters at ten seconds down, many with very stiff or very free joints: straight knees
  at the start, no jump between frames, and no hip that rises by more than a few millimeters. The 295 who
  end on the floor all come within 0.5 mm of it in the last 0.4 s of the descent, and no sooner.
- 2,000 lifters with each joint freed in turn. None lost depth, and the named joint always gave some.
- 4,000 rows made of the ends of the allowed ranges, with a goal: no crash, and no broken number in the SVG.
- A search for the slowest lifter with a goal. Twenty of the slowest that it found took 1.9 s.
- 120 panels measured in Chromium throughout the loop, with long names and decimals. No text overlaps or
  leaves its panel, and no joint, bar or goal line does. Two frames were looked at too, with a child, a
  level back, a 450 kg bar and a lifter on the floor.
- What spreadsheets export: blank rows and columns, padded headers, semicolons, decimal commas, and a note
  that has a lifter's row inside it. Names with joiners, emoji, markup and characters that XML forbids.
- Options in other forms and orders, `-` and folders as files, a closed standard output, and the
  permissions of a replaced file.

### For the owner to decide

The five above are still open. The rows go below the header of examples/lifters.csv.

6. **A suggestion can reach the goal by folding the back almost level, and doesn't say so.**
   `Nia,39,37,46,21,56,20,33,105,148` with `--goal 0` is offered "8° more at the knee" and "29° more at the
   hip" as equals. The second means a hip of 177°, and a back that leans 87° under the bar. Of 453
   suggestions at a joint, for random people of ordinary mobility and goals up to 10°, 18 took a lean of
   75° or more. The ticket on goals asks for every change that works. Should each give its lean?
7. **Cutting a name short can leave two panels with the same one.** `Alexandra Richardson (May)` and
   `Alexandra Richardson (June)` both read "Alexandra Richardson …". A panel has no other label, so a coach
   who compares one person on two dates has to go by the order or the gauges. The report has both in full.
   Should a long name be set smaller instead?
8. **Two harmless files are refused, with exit code 1.** One has two columns that are both called `notes`,
   though NOTES.md says that unknown columns are ignored. The other has a name with an invisible direction
   mark, as pasted text can: `Jo` between U+202A and U+202C, or a Hebrew name that ends in U+200F. It's told
   "must be one line, and not blank", which it already is. Should these be accepted, or the notes and the
   message say why not?
