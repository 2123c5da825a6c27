# A Squat for Your Bones

Shows why two lifters look different doing the same squat. It lowers a side-view figure for each,
keeping the weight of body and bar over the middle of the foot, until no balanced pose is left. It
names the joint that limits the depth, and saves a side-by-side animated SVG with the bar's trail
and the leverage at hip and knee.

## Running it

    stet build
    tmp/main examples/lifters.csv --out squat.svg

Open squat.svg, which is also the default name, in a browser. Ana and Ben have the same height,
weight and flexibility, but Ben has longer thighs and a shorter torso:

    Ana is limited by the hip: stops 19° below parallel, back leans 26°
      ankle          35.7° of 36°
      knee           145° of 145°    ran out too
      hip            135° of 135°    <- the limit
      hip leverage   17 cm, 215 N·m
      knee leverage  19 cm, 261 N·m

    Ben is limited by the ankle: stops 9° above parallel, back leans 54°
      ankle          36° of 36°      <- the limit
      knee           116.9° of 145°
      hip            135° of 135°    ran out too
      hip leverage   31 cm, 382 N·m
      knee leverage  18 cm, 247 N·m

Leverage is the level distance from a joint to the line of all the weight above it, and the torque
that this puts on both legs together. It's negative if the weight would straighten the joint.

The exit code is 1 for a mistake in the lifters, 2 for a wrong command or a file that can't be read,
and 3 if the output can't be written.

## Entering lifters

The CSV file has a header, and a row for each lifter. One row will do.

| Column | What to measure | Allowed |
|-|-|-|
| `name` | | one line |
| `shin_cm`, `thigh_cm`, `torso_cm` | ankle to knee, knee to hip, and hip to shoulder | 5 to 200 |
| `foot_cm` | heel to toe | 5 to 200 |
| `body_kg` | | 1 to 1000 |
| `bar_kg` | the bar with its plates | 0 to 1000 |
| `ankle_deg` | how far the shin tips forward from upright, with the heel down | 0 to 90 |
| `knee_deg` | how far the knee bends from straight | 0 to 180 |
| `hip_deg` | how far the thigh folds toward the torso from straight | 0 to 180 |

Angles may have up to two decimals.

## How sure it is

**Proved,** of the poses that are handed to the drawing:
- In every frame, no joint is past its limit or bent backward.
- Everyone reaches the bottom on the same frame and leaves it on the same frame, apart from someone
  who can't go down at all.
- The descent skips no depth, and stops only when the solver finds no pose 0.01° lower, or that pose
  is on the floor. That the solver misses no pose is only tested, against a grid search of poses.

**Checked on every run:**
- Each pose has its center of weight within 2 mm of the middle of the foot. Working out that center
  is only tested, against a separate model.
- The joint that's named is exactly at its limit.

**Only tested:** that loosening the named joint gives more depth, the leverage, reading the file, and
all of the drawing. test/replay.py plays the saved SVG and measures it, to see that bones keep their
length, heels stay down, the figures stay balanced and in step, and the marks and leverage gauges
match them.
