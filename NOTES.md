# Notes

## Open questions
None.

## Rules that must always hold
1. I'm never told that a target is met when I'm short of it by one part in a billion or more, and
   I'm told that the class is met only if all four are.
2. Every lane has three points across it. Along the road there are the fewest points that keep the
   spacing within the class's limit, and never fewer than ten.
3. A luminaire adds nothing at or above its own horizontal, and no illuminance is negative.
4. An intensity between my table's entries lies between the entries around it.
5. The map has exactly one square for each grid point, at the scale that I asked for.
6. A point has the legend's colour for its illuminance, and more light never gets a lower band.
7. The average that I'm judged by counts each lane in proportion to its width.
8. No intensity is made up across more than 45 degrees of C, unless my table is just `[0]` for all
   round. In a mirrored table, that counts the step from each end plane to its own reflection.
9. No run works out a grid or draws a map that's over the limits, for any design that it tries.
10. A design that's chosen, written into my layout and run alone, meets the class and gives the same
    report and image.
11. No design tried with a wider spacing than the chosen one meets the class.
12. Rows give the same light as their luminaires listed one by one, but for rounding.
13. A mirrored table gives the same intensity at C as at 180 minus C, but for rounding.
14. At the angles that I gave, the intensities are exactly my own.
15. A search by `--spacings` never chooses a spacing that's longer than the road it studied.
16. A printed figure and its printed target always agree with the verdict beside them.

## Other rules
- The layout gives its class's four targets and spacing limit. No class is built in.
- A luminaire's horizontal is its own, which tilts with it: gamma of 90 degrees or more.
- Rotation is about the vertical. A luminaire can't be rolled about its arm.
- Lanes that don't fill the carriageway are centred on it. The strips at the edges aren't studied,
  and the report says so.
- Each point is one square of `scale` by `scale` pixels, and the legend goes below the map.
- A step in gamma may be any size.
- Lengths are whole millimetres, up to 1,000 km. A finer one is refused, and not rounded.
- A field of the layout that's misspelled, or given twice, is refused.
- A message about a type's table gives its whole name, with JSON's escapes read and control
  characters escaped. A file that isn't valid JSON gets a line and a column, and no type's name.
- An intensity is at most 1e12 candela, and is interpolated linearly in C and in gamma.
- No symmetry is guessed in a table that isn't `mirrored`, except that one plane alone is the same
  all round.
- A step in C that's over 45 degrees by 1e-13 or less counts as exactly 45, so that rounding can't
  refuse one such as 19.4 to 64.4.
- Entries at gamma 0 whose difference is over a tenth of the largest entry by 1e-15 of it or less
  count as exactly a tenth apart, so that rounding can't refuse 0.3 and 0.4 beside a largest of 1.
- A direction less than a billionth of a degree below a luminaire's horizontal counts as at it.
- Where there's no light at all, on the road or along a lane's centre line, uniformity is 0.
- A figure is printed rounded down, to two places or to as many as its target has. It's first raised
  to the roundest number within the allowance for rounding, and to its target if that's met. So past
  its ninth digit it may end in zeros, or in its target's digits.
- The image is saved whole or not at all, even when the class is missed, and never over the layout
  or the file that the report is redirected to. If it can't be saved, no report is printed.
- With a legend, the map starts 16 pixels from the image's top and left. The legend is the same size
  at every scale.
- The legend and the margin don't count towards the limit on pixels, however long the map is.
- A row's luminaires may stand beyond the 1,000 km that a listed luminaire's `x` is held to. A
  staggered one may stand on a half millimetre, and isn't rounded.
- A staggered row with no pole in reach of the study has no luminaires, and isn't refused.
- `null` isn't a way to leave out a field.
- With `--spacings`, the layout still needs its `pole_spacing`, but no limit is checked against it.
- Tilts are compared as numbers, so `5,5.0` and `0,-0` are refused. Neither option allows spaces.
- A job's total work has no limit. Designs, points and luminaires are limited only one by one.
