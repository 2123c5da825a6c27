# A Squat for Your Bones

This program shows a coach why two lifters look different doing the same barbell squat. You enter each
lifter's limb lengths, weights and how far their joints bend. It lowers a side-view figure for each,
keeping the weight of body and bar over the middle of the foot, until no balanced pose is left. It then
names the joint that limits the depth, and saves a side-by-side animation with the bar's trail and the
leverage at hip and knee.

## An example

Ana and Ben have the same height, weight and flexibility, but Ben has longer thighs and a shorter torso.
They're in examples/lifters.csv:

    name,shin_cm,thigh_cm,torso_cm,foot_cm,body_kg,bar_kg,ankle_deg,knee_deg,hip_deg
    Ana,42,38,54,25,70,80,36,145,135
    Ben,40,48,46,25,70,80,36,145,135

Build the program, and run it on that file:

    stet build
    tmp/main examples/lifters.csv

It prints this report:

    Ana is limited by the hip: stops 19° below parallel, back leans 26°
      ankle          35.7° of 36°
      knee           145° of 145°    ran out too
      hip            135° of 135°    <- the limit
      hip leverage   17 cm, 215 N·m  at the bottom; peak 276 N·m
      knee leverage  19 cm, 261 N·m  at the bottom; peak 261 N·m

    Ben is limited by the ankle: stops 9° above parallel, back leans 54°
      ankle          36° of 36°      <- the limit
      knee           116.9° of 145°
      hip            135° of 135°    ran out too
      hip leverage   31 cm, 382 N·m  at the bottom; peak 385 N·m
      knee leverage  18 cm, 247 N·m  at the bottom; peak 247 N·m

It also saves the animation as squat.svg, which you can open in a browser. `--out FILE` chooses another name.

Each joint's row shows its bend at the bottom, and how far it can bend. Leverage is the level distance from
a joint to the line of all the weight above it, and the torque that this puts on both legs together. It's
negative if the weight would straighten the joint. The peak is that joint's largest torque, whichever way
it acts, in any pose from standing to the bottom.

## Entering lifters

The CSV file has a header, and a row for each lifter. One row will do.

| Column | What to measure | Allowed |
|-|-|-|
| `name` | | one line |
| `shin_cm`, `thigh_cm`, `torso_cm` | ankle to knee, knee to hip, and hip to shoulder | 5 to 200 |
| `foot_cm` | heel to toe | 5 to 200 |
| `body_kg` | | 1 to 1000 |
| `bar_kg` | the bar with its plates | 0 to 1000 |
| `ankle_deg` | how far the shin tips forward from upright, with the foot flat | 0 to 90 |
| `knee_deg` | how far the knee bends from straight | 0 to 180 |
| `hip_deg` | how far the thigh folds toward the torso from straight | 0 to 180 |
| `heel_mm` | how far a wedge or a shoe lifts the heel's end above the toe | 0 to 50, whole |
| `bar_position` | where the bar is carried | `high`, `low` or `front` |
| `down_s` | the tempo: seconds from standing to the bottom | 1 to 10, whole |

Angles may have up to two decimals. The last three columns are the setup. They may be missing or blank,
which means 0, `high` and 2. Any other setup follows the name, as in `Ben (low bar, 20 mm heel, 4 s down)`.

- A wedge tips the whole foot forward. The ankle's bend is the shin's lean less that tilt, so it can be
  negative.
- A low bar is 0.15 torso lengths further down the back than a high one. A front bar is a tenth of the
  torso's length ahead of the shoulder, and with it the back leans 45° at most.
- A tempo only changes the animation. Quicker lifters set off later, so that everyone reaches the bottom
  together. All then pause and take two seconds to come up, and the loop is four seconds longer than the
  slowest tempo. Leverage is that of holding the pose, with nothing added for speed.

## Aiming for a depth

`--goal N` asks for a depth of N whole degrees below parallel, from 0 to 45. Everyone still goes down to
their own bottom. With `--goal 0`, Ana's report gains the pose that she passes through at parallel:

      at the goal: back leans 32°; hip 22 cm, 276 N·m; knee 16 cm, 228 N·m

Ben's gains his shortfall, rounded up to 0.1°, and each change that alone gets him there:

      misses the goal by 9.2°; any one of these would reach it:
        9° more at the ankle: back leans 45°
        11° more at the hip: back leans 56°
        heel of 30 mm: back leans 45°

The suggestions are the fewest whole degrees more at a joint, the lowest heel above his own, and any other
bar position. Each ends with the lean that he'd have at the goal once it's entered. Nothing else is tried,
so another weight on the bar may work even when "no one change would reach it". Each panel of the animation
gives the same answer, and has a dashed line from the knee at the goal's thigh angle.

## What's proved, and what's only tested

These are **proved** of the poses and numbers that are worked out, for every lifter that the table allows:

- In every frame, the center of weight is within 2 mm of the middle of the sole, and no joint is past its
  limit. The knee and the hip don't bend backward, the shin and the back don't lean backward, the back
  leans no further than level, and the hip isn't below the ankle.
- The descent skips no depth, and nobody stops early: 0.01° deeper, there's no balanced pose within the
  limits and above the floor.
- A joint that's named as the limit has really run out. If several have, it's the one that holds its bone
  most upright. The floor is only named if the joints alone would have let the hip sink below the ankle.
- Each lifter takes just their own seconds to go down, at 25 frames a second. All who can go down reach the
  bottom on the same frame. Neither a tempo nor a goal changes the depth, the limit or the poses.
- No pose puts more torque on a joint than its peak, and some pose puts just that, before it's rounded.
- Each suggestion alone reaches the goal, with the lean that's beside it, and a degree or millimeter less
  doesn't. No freer joint, higher heel or other bar position that would reach it is left out.

The proofs don't cover what a viewer blends between frames, or balance that comes back further down. They
take the shares of body weight as given, and rely on the program's own geometry for bones and wedges.

That geometry is **only tested**, and so are the torques, reading the file, passing its rows and the goal
to the proved code, printing the report, and saving all or nothing. So is the drawing: test/replay.py plays
the animation and measures it, and test/names.py measures names in Chromium, if that's installed.

`stet prove --list-claims` lists all that's proved, and `stet test --scripts` runs the tests.

## Rarer cases

- A heel is refused if it's over a third of the foot's length, or if its tilt plus `ankle_deg` is over 90°.
- An unknown column is ignored, even if it's a near miss. One line on standard error names those that have
  a heading, as in `squat: ignoring unknown columns: Heel_mm, Down_s`.
- A panel shows a name of up to 40 characters whole, in smaller type if need be. A longer one keeps its
  first 20 and its last 19, with "…" between. The report has every name in full.
- The invisible direction marks of pasted text are dropped from a name, and one with nothing else is blank.
- A viewer that can't animate shows the bottom of the squat.
- The exit code is 1 for a mistake in the lifters, 2 for a wrong command or a file that can't be read, and
  3 if the output can't be written.
- With `--out /dev/stdout` the animation is printed, and the report goes to standard error. A reader that
  leaves early, as `head` does, then ends the command quietly with 141.

NOTES.md has the rules that must always hold, and the finer points.
