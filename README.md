# A Squat for Your Bones

Shows why two lifters look different doing the same squat. It lowers a side-view figure for each,
keeping the weight of body and bar over the middle of the foot, until no balanced pose is left. It
names the joint that limits the depth, and saves a side-by-side animated SVG with the bar's trail
and the leverage at hip and knee. Given a goal, it also says what would get each lifter that deep.

## Running it

    stet build
    tmp/main examples/lifters.csv --out squat.svg

Open squat.svg, which is also the default name, in a browser. Ana and Ben have the same height,
weight and flexibility, but Ben has longer thighs and a shorter torso:

    Ana is limited by the hip: stops 19° below parallel, back leans 26°
      ankle          35.7° of 36°
      knee           145° of 145°    ran out too
      hip            135° of 135°    <- the limit
      hip leverage   17 cm, 215 N·m  at the bottom; peak 276 N·m
      knee leverage  19 cm, 261 N·m  at the bottom; peak 261 N·m

    Ben is limited by the ankle: stops 9° above parallel, back leans 54°
      ankle          36° of 36°      <- the limit
      knee           116.9° of 145°
      hip            135° of 135°    ran out too
      hip leverage   31 cm, 382 N·m  at the bottom; peak 385 N·m
      knee leverage  18 cm, 247 N·m  at the bottom; peak 247 N·m

Leverage is the level distance from a joint to the line of all the weight above it, and the torque
that this puts on both legs together. It's negative if the weight would straighten the joint.
The peak is that joint's largest torque, whichever way it acts, in any pose from standing to the bottom.

The exit code is 1 for a mistake in the lifters, 2 for a wrong command or a file that can't be read,
and 3 if the output can't be written.

With `--out /dev/stdout` the animation is printed, and the report goes to standard error. A reader that
leaves early, as `head` does, then ends the command quietly with 141.

## Aiming for a depth

`--goal N` is a depth of N whole degrees below parallel, from 0 to 45. Everyone still goes down to their
own bottom. With `--goal 0`, Ana's report gains the pose that she passes through at parallel:

      at the goal: back leans 32°; hip 22 cm, 276 N·m; knee 16 cm, 228 N·m

Ben's gains his shortfall, rounded up to 0.1°, and each change that alone gets him there:

      misses the goal by 9.2°; any one of these would reach it:
        9° more at the ankle: back leans 45°
        11° more at the hip: back leans 56°
        heel of 30 mm: back leans 45°

Those are the fewest whole degrees more at a joint, the lowest heel above his own, and any other bar
position. Each ends with the lean that he'd have at the goal once it's entered. Each panel says the same,
and has a dashed line from the knee at the goal's thigh angle.

## Entering lifters

The CSV file has a header, and a row for each lifter. One row will do.

| Column | What to measure | Allowed |
|-|-|-|
| `name` | | one line |
| `shin_cm`, `thigh_cm`, `torso_cm` | ankle to knee, knee to hip, and hip to shoulder | 5 to 200 |
| `foot_cm` | heel to toe | 5 to 200 |
| `body_kg` | | 1 to 1000 |
| `bar_kg` | the bar with its plates | 0 to 1000 |
| `ankle_deg` | how far the shin tips forward from upright, with the foot flat | 0 to 90 |
| `knee_deg` | how far the knee bends from straight | 0 to 180 |
| `hip_deg` | how far the thigh folds toward the torso from straight | 0 to 180 |
| `heel_mm` | how far a wedge or a shoe lifts the heel's end above the toe | 0 to 50, whole |
| `bar_position` | where the bar is carried | `high`, `low` or `front` |
| `down_s` | the tempo: seconds from standing to the bottom | 1 to 10, whole |

Angles may have up to two decimals. The last three columns may be missing or blank, which means 0,
`high` and 2. Any other setup follows the name, as in `Ben (low bar, 20 mm heel, 4 s down)`.

A panel shows a name of up to 40 characters whole, in smaller type if need be. A longer one keeps its
first 20 and its last 19, with "…" between. The report has every name in full. The invisible direction
marks of pasted text are dropped from a name, and one with nothing else is blank.

Any other column is ignored, even if it's a near miss, and one line on standard error names those that
have a heading:

    squat: ignoring unknown columns: Heel_mm, Down_s

A wedge tips the whole foot forward, and the ankle's bend is the shin's lean less that tilt, so it can be
negative. A heel is refused if it's over a third of the foot's length, or if its tilt plus `ankle_deg` is
over 90°.

A low bar is 0.15 torso lengths further down the back than a high one. A front bar is a tenth of the
torso's length ahead of the shoulder, and with it the back leans 45° at most.

A tempo only changes the animation. Quicker lifters set off later, so that everyone reaches the bottom
together. All then pause and take two seconds to come up, and the loop is four seconds longer than the
slowest tempo. Leverage is that of holding the pose, with nothing added for speed.

## How sure it is

The proofs cover the poses and numbers that are worked out, for every lifter and setup that the table
allows. Reading the file, handing each lifter's row and the goal to that work, and printing and drawing
its answers are only tested.

**Proved** of a squat:
- In every frame, the center of weight is within 2 mm of the middle of the sole, forward or back. Two
  separate ways of working that out agree.
- No joint is past its limit, the knee and the hip don't bend backward, and the shin doesn't lean
  backward. The back is between upright and level, or within 45° of upright under a front bar. The hip
  isn't below the ankle.
- The shins and the back lean equally, unless one is held more upright by a joint that has run out, or
  by a front bar's 45°. For a lifter who ends on the floor, the shin may also be held to keep the hip
  from sinking below the ankle, or the knee from bending further than it does at the bottom.
- The descent starts with the thigh upright or leaning forward, skips no depth, and ends without a
  crash. A lifter is only told that they can't stand if they have no balanced pose to start from.
- Nobody stops early: 0.01° deeper, there's no balanced pose within the limits and above the floor.
- If a joint is named as the limit, that would be so even with no floor, and the joint has really run
  out. If several have, it's the one that holds its bone most upright.
- If the floor is named as the limit, the joints alone would have let the hip sink below the ankle, on
  the way down or 0.01° deeper.
- Everyone reaches the bottom on the same frame and leaves it on the same frame, apart from someone
  who can't go down at all.
- No pose puts more torque on the hip or the knee than its peak, and some pose puts just that, before
  it's rounded. That a pose's torque is worked out correctly is only tested.

**Proved** of a tempo, in frames, at 25 to a second:
- Each lifter takes just their own seconds to ease down, and stands until then. At half time the thigh
  has turned halfway.
- The pause and the way up take as long at every tempo. The loop starts and ends standing, and is four
  seconds longer than the slowest tempo.
- The depth, the limit, the poses and the answer to a goal are the same at every tempo. So are the
  leverage and its peaks, which are worked out from the lifter and the poses alone.

**Proved** of a goal:
- Asking for one leaves the squat as it was.
- A lifter who reaches it gets the pose that they pass through at exactly that depth. Anyone else gets
  the exact shortfall, before it's rounded.
- Each suggested change is allowed, and alone gets the lifter to the goal. With fewer whole degrees or
  millimeters it doesn't.
- The lean beside a suggestion is that of the very pose that the lifter has at the goal once it's entered.
- If one freer joint, a higher heel or another bar position would reach the goal, it's suggested. Nothing
  else is tried, so another weight on the bar may work even when "no one change would reach it".

**Where the proofs stop:**
- Angles are whole hundredths of a degree, so a slow or shallow descent may not show in its first frames.
  Nothing is proved of what a viewer blends between frames.
- The proofs look only 0.01° below the bottom. Balance may come back further down (see NOTES.md).
- They rely on the program's own geometry for a bone's direction, a wedge's tilt and a joint's height,
  which is only tested. The compiler does check the sine and the cosine at every angle, for the
  properties that the proofs use.
- The shares of body weight are taken as given.

**Checked on every run:** that each number in the file is in its allowed range.

**Only tested,** besides the reading, printing and drawing:
- The leverage is right.
- A lifter starts with straight knees (NOTES.md has the one exception), and goes steadily down and up.
- Loosening the named joint gives more depth, unless something else holds that bone too.
- A hip that ends on the floor lands there at the bottom, and no sooner.
- The right heels are refused, and suggestions come in order.
- Twenty lifters with a goal take under ten seconds.
- A save is all or nothing.

To test the drawing, test/replay.py plays the saved SVG of sixteen lifters, at the default tempo and at
mixed ones, with its own small viewer and no browser. It measures the figures, to see that:
- bones keep their length, heels stay on the floor or the wedge, the bar is where it's carried with the
  hand on it, and the figures stay balanced, in step and in their panels
- each figure takes the seconds in its own row of the file, and the SVG runs at 25 frames a second
- the widest heading with a tempo fits its panel, in Helvetica or Arial
- the marks, the rings and all the gauges match the figure in every frame, and only the limiting joint
  has a bold ring and a red gauge
- each panel has its own lifter's name, sizes, setup and verdict, and its figure's depth, lean, bends and
  leverage
- a goal adds its dashed line and the report's new lines, one below another, and changes no figure
- a viewer that can't animate shows the bottom.

test/names.py measures about 150 names in Chromium, if that's installed, to see that each fits its panel
and that the short ones keep their size.
