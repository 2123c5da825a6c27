# Reviews

## 2027-01-07, at e41bb24

**No bug found.**

### What was tried

- About 1,800 random lifters, a sixth of them with extreme sizes, at mixed tempos, against a separate
  model: the depth, the leverage, the balance in each frame and halfway between frames, and the loop's
  length. Each of their 854 suggestions was entered, and again with a degree or millimeter less.
- 39 lifters who end on the floor, and joints that don't bend at all.
- Odd tempos, angles, goals and names. Repeated, missing and misspelled columns, a BOM, CRLF, other
  encodings, and a file that's cut short or pasted in twice.
- Saving over the lifters through links and redirections, a full disk, a save that fails partway, four
  saves at once, and piping the program into itself.
- Two frames of four lifters at mixed tempos in Chromium, with a goal and a very wide heading.
- 1,000 lifters with a goal, which took 33 s and 420 MB. The 200 that were run again at the default
  tempo got the same numbers and suggestions.

### For the owner to decide

Each of these follows NOTES.md or a ticket, but could mislead a coach. The rows go below the header of
examples/lifters.csv.

1. **The report's leverage can be under half of the peak, and the report doesn't say that it's the
   bottom's.** `Cy,42,42,50,26,75,80,45,155,150` gets 256 N·m at the knee, and the same lifter with a
   `knee_deg` of 110 gets 116. On the way down their knees carry up to 274 and 262, so the shallower
   squat looks far kinder to the knee than it is. Should the peak be given too?
2. **A misspelled optional column is dropped without a word.** With columns `Heel_mm` and `Down_s` of 30
   and 5, Ben "stops 9° above parallel" and takes two seconds. In lower case he "stops at parallel" and
   takes five. The only sign is that no setup follows his name. Should a near miss be refused?
3. **"No one change would reach it" leaves out the bar's weight.** `Lu,47,47,54,31,50,0,26,114,159` with
   `--goal 0` misses by 18.6° and is told that. With a `bar_kg` of 20 she reaches the goal. The ticket
   on goals lists only joints, heel and bar position. Should the line say so?
4. **In a near tie, freeing the named joint does almost nothing.** `Mo,46,43,51,23,84,20,31,146,151` is
   "limited by the knee", but 10° more there gives about 0.1° of depth. The ankle stops him next, and reads
   "31° of 31°" without "ran out too". Should a joint that close be marked?
5. **A stretch with no balance makes the shortfall look far worse than it is.**
   `Gus,50,45,40,26,75,60,20,180,180` with `--goal 30` stops with his back level and misses by 48.8°,
   yet 3° more at the ankle gets him there. About 1 in 800 random people of ordinary size could balance
   at a goal that they can't get down to. Should the report say when balance comes back lower down?
