# Notes

## Open questions
None.

## Rules that must always hold
1. I'm never told that a target is met when I'm short of it by one part in a billion or more, and
   I'm told that the class is met only if all four are. A printed figure and its printed target
   always agree with the verdict beside them.
2. The average that I'm judged by counts each lane in proportion to its width.
3. Every lane has three points across it. Along the road there are the fewest points that keep the
   spacing within the class's limit, and never fewer than ten.
4. A luminaire adds nothing at or above its own horizontal, and no illuminance is negative.
5. At the angles that I gave, the intensities are exactly my own. Between them, an intensity lies
   between the entries around it.
6. No intensity is made up across more than 45 degrees of C, unless my table is just `[0]` for all
   round. In a mirrored table, that counts the step from each end plane to its own reflection.
7. A mirrored table gives the same intensity at C as at 180 minus C, but for rounding.
8. Rows give the same light as their luminaires listed one by one, but for rounding.
9. The map has exactly one square for each grid point, at the scale that I asked for. That square
   has the legend's colour for its illuminance, and more light never gets a lower band.
10. No run works out a grid or draws a map that's over the limits, for any design that it tries.
11. A design that's chosen, written into my layout and run alone, meets the class and gives the same
    report and image. No design tried with a wider spacing meets the class.
12. A search by `--spacings` never chooses a spacing that's longer than the road it studied.

## Other rules
**The layout**
- Lengths are whole millimetres, up to 1,000 km. A finer one is refused, and not rounded.
- A field that's misspelled, given twice or `null` is refused.
- Lanes that don't fill the carriageway are centred on it. The strips at the edges aren't studied,
  and the report says so.
- A row's luminaires may stand beyond the 1,000 km that a listed luminaire's `x` is held to. A
  staggered one may stand on a half millimetre, and isn't rounded.
- A staggered row with no pole in reach of the study has no luminaires, and isn't refused.

**Tables**
- An intensity is at most 1e12 candela.
- So that rounding can't refuse a table that's exactly on a limit, a step in C may be over 45 degrees
  by 1e-13, and entries at gamma 0 may differ by 1e-15 of the largest entry more than a tenth of it.
- A message about a type's table gives its whole name, with JSON's escapes read and control
  characters escaped. A file that isn't valid JSON gets a line and a column, and no type's name.

**The figures**
- A luminaire's horizontal tilts with it, and is gamma 90. A direction less than a billionth of a
  degree below that counts as at it.
- Where there's no light at all, on the road or along a lane's centre line, uniformity is 0.
- A figure is printed to two places, or to as many as its target has. Before it's rounded down, it's
  raised to the roundest number within the allowance for rounding, and to its target if that's met.
  So past its ninth digit it may end in zeros, or in its target's digits.

**The image**
- It's saved even when the class is missed.
- With a legend, the map starts 16 pixels from the image's top and left. The legend is the same size
  at every scale.

**Searches**
- With `--spacings`, the layout still needs its `pole_spacing`, but no limit is checked against it.
- Tilts are compared as numbers, so `5,5.0` and `0,-0` are refused. Neither option allows spaces.
