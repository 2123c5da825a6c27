# A Squat for Your Bones

Shows why two lifters look different doing the same squat. It lowers a side-view figure for each,
keeping the weight of body and bar over the middle of the foot, until no balanced pose is left. It
names the joint that limits the depth, and saves a side-by-side animated SVG with the bar's trail
and the leverage at hip and knee.

## Running it

    stet build
    tmp/main examples/lifters.csv --out squat.svg

Open squat.svg, which is also the default name, in a browser. Ana and Ben have the same height,
weight and flexibility, but Ben has longer thighs and a shorter torso:

    Ana is limited by the hip: stops 19° below parallel, back leans 26°
      ankle          35.7° of 36°
      knee           145° of 145°    ran out too
      hip            135° of 135°    <- the limit
      hip leverage   17 cm, 215 N·m
      knee leverage  19 cm, 261 N·m

    Ben is limited by the ankle: stops 9° above parallel, back leans 54°
      ankle          36° of 36°      <- the limit
      knee           116.9° of 145°
      hip            135° of 135°    ran out too
      hip leverage   31 cm, 382 N·m
      knee leverage  18 cm, 247 N·m

Leverage is the level distance from a joint to the line of all the weight above it, and the torque
that this puts on both legs together. It's negative if the weight would straighten the joint.

The exit code is 1 for a mistake in the lifters, 2 for a wrong command or a file that can't be read,
and 3 if the output can't be written.

With `--out /dev/stdout` the animation is printed, and the report goes to standard error. A reader that
leaves early, as `head` does, then ends the command quietly with 141.

## Entering lifters

The CSV file has a header, and a row for each lifter. One row will do.

| Column | What to measure | Allowed |
|-|-|-|
| `name` | | one line |
| `shin_cm`, `thigh_cm`, `torso_cm` | ankle to knee, knee to hip, and hip to shoulder | 5 to 200 |
| `foot_cm` | heel to toe | 5 to 200 |
| `body_kg` | | 1 to 1000 |
| `bar_kg` | the bar with its plates | 0 to 1000 |
| `ankle_deg` | how far the shin tips forward from upright, with the heel down | 0 to 90 |
| `knee_deg` | how far the knee bends from straight | 0 to 180 |
| `hip_deg` | how far the thigh folds toward the torso from straight | 0 to 180 |

Angles may have up to two decimals.

## How sure it is

**Proved,** for every lifter that the table allows, of the poses that are handed to the drawing:
- In every frame, the center of weight is within 2 mm of the middle of the foot. That distance is
  added up part by part, and equals a separate formula to within rounding.
- No joint is past its limit or bent backward, the back is between upright and level, and the hip
  isn't below the ankle.
- The shins and the back are parallel, unless a joint that has run out holds the more upright one.
  The exception is a lifter who ends on the floor, whose shins may be more upright than the back.
- The descent starts with the thigh upright or forward of that, skips no depth, and ends without a
  panic. A lifter is refused only if they have no balanced pose to start from.
- Whatever is named, no pose that's within the limits and above the floor is balanced 0.01° lower.
- If a joint is named, no pose at all within the limits is balanced 0.01° lower. That joint is exactly
  at its limit, and of those that are, it's the one that NOTES.md picks.
- If the floor is named, the joints alone would have let the hip sink below the ankle, on the way down
  or at the next step.
- Everyone reaches the bottom on the same frame and leaves it on the same frame, apart from someone
  who can't go down at all.

**Where the proofs stop:**
- A pose's angles are whole hundredths of a degree. Nothing is proved of what a viewer blends between
  frames.
- They look one step below the bottom. Balance may come back further down (see NOTES.md).
- They share the code's way of turning an angle into a direction, and of working out a joint's height.
  Both are only tested. What they need of the sine and the cosine, the compiler checks at every angle.
- The shares of body weight are taken as given.

**Checked on every run:** that each number in the file is in its allowed range.

**Only tested:** that a lifter starts with straight knees and goes steadily down and up, that
loosening the named joint gives more depth, that a hip which ends on the floor lands there at the
bottom and no sooner, the leverage, reading the file, the printed report, that a save is all or
nothing, and all of the drawing. test/replay.py plays the saved SVG of nine lifters, with its own
small viewer and no browser. It measures the figures, to see that:
- bones keep their length, heels stay on the floor, and the figures stay balanced, in step and in
  their panels
- the marks, the rings and all the gauges match the figure in every frame, and only the limiting joint
  has a bold ring and a red gauge
- each panel has its own lifter's name, sizes and verdict, and its figure's depth, lean, bends and
  leverage
- a viewer that can't animate shows the bottom.
