# Notes

## Open questions about the spec

- **Which balanced pose?** At any depth a lifter can trade knee travel for forward lean, and the spec
  doesn't choose. Here the shins and the back stay parallel, as coaches cue it. When a joint holds
  one of them, the other leans further to keep the balance.
- **Which joint is "the" limit?** Because of that trade, two joints have usually run out at the
  bottom. The one named is the one that holds its bone most upright, and so forced the other to
  cover for it. In a tie it's the knee, then the hip. It needn't be the best one to work on: for
  about one ordinary lifter in six, 5° more at another joint gives more depth than 5° at this one.
- **What is depth?** It's the thigh's angle, as in "parallel", and not the height of the hip. With
  knees that bend only a few degrees, the hip can end a few millimeters above where it started.
- **What if balance comes back further down?** Past parallel the hip moves forward again, so a lifter
  with stiff ankles and very free hips may have balanced poses below a stretch that has none. They
  can't get there without falling, so the descent stops at the top of that stretch.
- **What about the floor?** The hip never sinks below the height of the ankle. A lifter who gets that
  low takes the steepest thigh that's still balanced, which means more upright shins and usually all
  of the hip's bend. The floor is then named, and no joint. The knee stops at its last bend on the way
  down, so that the hip lands on the bottom frame. Stopping at the first touch would look more
  relaxed, but freer joints could then give less depth.

## Rules that must always hold

1. My bones keep their length, and my heels stay down.
2. In every pose, my weight and the bar's together are over the middle of my foot.
3. No joint of mine bends further than my coach said it can, or bends backward.
4. I go down until there's no balanced pose left within my limits and above the floor, and don't stop
   sooner.
5. The joint that's blamed for my depth has really run out.
6. Everyone I'm compared with reaches the bottom on the same frame as I do.
7. The leverage shown at my hip and knee is that of the pose that's drawn.

## Other rules

- The squat is a high-bar back squat, seen in one plane: stance width and turned-out knees don't count.
- The back is one rigid bone, which leans no further than level, and never backward.
- Body weight is shared among the parts as in an average adult. The head and arms ride on the torso,
  so arm length isn't asked for.
- The ankle is a quarter of the foot's length from the heel. The bar is a tenth of the torso's length
  behind the shoulder.
- A lifter who can't balance even when standing is refused by name, and nothing is saved.
- Lifters are drawn in one row, in the file's order, with one scale for lengths and one for torques.
- The animation loops every 6 seconds. A viewer that can't animate shows the bottom.
- The numbers in the picture and the report are those at the bottom, which needn't be the peak.
- A leverage gauge shows how large the torque is, whichever way it acts. Only its number has a sign.
- Bends are printed to 0.1°, so a joint can read "36° of 36°" just before it has run out.
- Flesh, head and plates are only for looks, and may overlap each other or the floor. A bar of 20 kg or
  less is drawn without plates.
- A name wider than 22 characters is cut short in the picture. One made of very wide capitals can still
  run past its panel.
- Columns may come in any order, and unknown ones are ignored.
- An existing output file is replaced, unless it's the file of lifters.
