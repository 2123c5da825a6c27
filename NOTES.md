# Notes

## Open questions about the spec

None.

## Rules that must always hold

1. My bones keep their length, and my heels stay down, on the floor or on their wedge.
2. In every pose, my weight and the bar's together are over the middle of my sole.
3. No joint of mine bends further than my coach said it can. My knee and my hip never bend backward,
   and my shin never leans backward. With a front bar, my back leans 45° at most.
4. My shins and my back stay parallel, unless something holds the more upright one. That's a joint
   that has run out, or a front bar's 45°. If I end on the floor, my shin may also be held by the
   floor or by my knee's last bend, and by nothing else.
5. I go down until there's no balanced pose left within my limits and above the floor, and don't stop
   sooner.
6. A joint that's blamed for my depth, or marked as having run out, has really run out. Being close
   doesn't count.
7. I take just the seconds that my coach entered to go down, and everyone I'm compared with reaches the
   bottom on the same frame as I do.
8. The leverage shown at my hip and knee is that of the pose that's drawn. No pose of my squat puts more
   on either than its peak, and some pose puts just that.
9. If I enter a suggested change, I reach the goal, with the lean that was beside the suggestion. With a
   degree or millimeter less I don't reach it, and no single change that would get me there is left out.
   A change is a freer joint, a higher heel or another bar position, and never another weight.
10. Neither a goal nor my tempo changes my depth, my limit, my poses or my leverage, and my tempo never
    changes what's suggested to me.
11. If a column with a heading is ignored, I'm told.

## Other rules

### The body

- The squat is seen in one plane: stance width and turned-out knees don't count.
- The back is one rigid bone, which never leans backward. So someone whose front bar puts the weight ahead
  of the middle of the foot even when they're upright can't stand, and that setup is never suggested.
- Body weight is shared among the parts as in an average adult. The head and arms ride on the torso,
  so arm length isn't asked for.
- The ankle is a quarter of the foot's length from the heel. A high bar is a tenth of the torso's length
  behind the shoulder.
- The foot's length is measured along the sole, so the sine of a wedge's tilt is the heel's height over
  that length.

### The descent

- Lifters start with straight knees. The exception has feet so long that standing takes over 45° of lean:
  under a front bar they start with bent knees, and aren't refused.
- A lifter eases down and up, and at half time the thigh has turned halfway. Angles are whole hundredths of
  a degree, so a slow or shallow descent may not show in its first frames.
- Depth is the thigh's angle, as in "parallel", and not the height of the hip. With knees that bend only
  a few degrees, the hip can end a few millimeters above where it started.
- If the joints that have run out hold their bones equally upright, the knee is named, and then the hip.
  Loosening the named joint gives more depth, unless something else holds that bone too, but it needn't be
  the best one to work on.
- Balance may come back below a stretch that has none. The descent stops at the top of that stretch,
  and a goal below it isn't reached.
- The floor is at the ankle's height, so on a wedge a lifter who ends on it sits a little higher. They take
  the steepest thigh that's still balanced, and the floor is named, and no joint. The knee stops at its
  last bend on the way down, so that the hip lands on the bottom frame.

### The report

- Suggestions come in the order ankle, knee, hip, heel, and then a high, low or front bar.
- Twenty lifters with a goal take under ten seconds.
- Bends are printed to 0.1°, so a joint can read "36° of 36°" just before it has run out.
- Someone who misses the goal by less than half a degree can read "stops at parallel" and "misses the
  goal by 0.1°" together.

### The picture

- Lifters are drawn in one row, in the file's order, with one scale for lengths and one for torques.
- The loop starts and ends standing, and its pause is as long at every tempo. The slowest tempo sets its
  length even if that lifter can't go down at all.
- A joint has a ring while it's at its limit. Only the one that limits the depth has a bold ring and a red
  gauge.
- Apart from those at the goal, the numbers in the picture are those at the bottom. Only the report gives
  the peaks.
- The goal's dashed line moves with the knee. It's cut short where it would leave the panel or go through
  the floor, and the legend only has it when there's a goal.
- The ankle's gauge is empty while its bend is negative.
- A leverage gauge shows how large the torque is, whichever way it acts. Only its number has a sign.
- Flesh, head and plates are only for looks, and may overlap each other or the floor. A bar of 20 kg or
  less is drawn without plates.
- A name's 40 characters are those that a reader sees, so an accent or a joined emoji adds none. Two longer
  names that differ only in the middle still look the same in the picture.
- A name is sized for Helvetica or Arial. Scripts other than Latin, Greek and Cyrillic get a generous guess,
  so they shrink a little early. In a font that's wider still, a name is cut off at its panel's edge.

### The files

- A lifter is refused by name if they have no balanced pose to start from, and nothing is saved.
- Columns may come in any order. An unknown one may be repeated, and a known one may not.
- Ignored columns are named once the whole file has been read, so not if a cell or the header is refused.
  If the animation itself goes to standard error, that line goes to standard output.
- An existing output file is replaced, unless it's the file of lifters.
