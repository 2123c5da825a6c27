# Notes

## Open questions about the spec

- **Which balanced pose?** At any depth a lifter can trade knee travel for forward lean, and the spec
  doesn't choose. Here the shins and the back stay parallel, as coaches cue it. When a joint holds
  one of them, the other leans further to keep the balance.
- **Which joint is "the" limit?** Because of that trade, two joints have usually run out at the
  bottom. The one named is the one that holds its bone most upright, and so forced the other to
  cover for it.
- **What is depth?** It's the thigh's angle, as in "parallel", and not the height of the hip.

## Rules that must always hold

1. My bones keep their length, and my heels stay down.
2. In every pose, my weight and the bar's together are over the middle of my foot.
3. No joint of mine bends further than my coach said it can, or bends backward.
4. I go down until there's no balanced pose left within my limits, and don't stop sooner.
5. The joint that's blamed for my depth has really run out.
6. Everyone I'm compared with reaches the bottom on the same frame as I do.
7. The leverage shown at my hip and knee is that of the pose that's drawn.
