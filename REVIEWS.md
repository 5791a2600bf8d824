# Reviews

## 2027-01-07, at ce9a392
**No bug found.** All of this was tried on the built program.

- 1,500 random layouts, with whole and mirrored tables, rows, listed luminaires and any tilt or
  rotation, agreed with a model written for this review, on all four figures and each pixel's band.
  120 searches agreed with it too, and each gave the report and image of its pick run alone.
- About 120 odd layouts and command lines: bad values of `mirrored`, the ends of a half table, odd
  type names, repeated fields, extreme numbers, and a file that's cut short, doubled or nested.
- Saving through links, over the layout or the report, to pipes, and four runs at once. Also a full
  standard output, a layout replaced during a run, and a save that fails or is interrupted. No layout
  or old image was harmed. An interrupted save leaves a hidden `.saving~` file, until the next save.
- Each of the four limits, at its edge and just past it. The slowest of those runs took 6 s.

### For the owner to decide
The tickets or NOTES.md allow each of these. Each starts from examples/high-street-half.json, for
which `--spacings 30:200:1` chooses 48 m.

1. **Should a study that's shorter than the pole spacing be refused, or get a warning?** With
   `"length": 12` in `road`, that search chooses 70 m, and says that the class is met. Only the 12 m
   beside one pole were studied, and nothing points that out. Over a whole 70 m spacing, lengthwise
   uniformity is 0.18 against a target of 0.30.
2. **Should a mirrored table of one plane be refused?** With just the C 150 angle and its row, that
   row is used all round with no warning, and the search chooses 59 m. With all seven rows, 59 m
   misses the class (0.25 against 0.30). A whole table has to say `[0]` to mean all round, but a
   mirrored one can give any angle. NOTES.md asks this too.
3. **Should the end rows of a mirrored table hold from any angle?** The ticket sets no limit, but the
   table is refused without its C 90 and C 270 rows, when it runs from 120 to 240. That keeps the rule
   of 45 degrees, and gives no wrong answer. NOTES.md asks this too.

Two gaps that the owner has already settled can also turn a miss into a pass:
- Steps in gamma have no limit. A spacing of 48.5 m misses the class, but meets it with no warning
  if the gamma 80 column is left out.
- Strips in no lane aren't studied. With one of the three lanes left out, the search chooses 63 m.
  The report does say that 1.75 m at each edge wasn't studied.

## 2027-01-07, at f5eb395
**One small bug found.** This review looked where the one above didn't, on the built program.

- 600 layouts in round numbers, with quarter turns and points on a table's own angles. Each gave the
  same figures and image with its half table copied out whole, with its rows listed one by one, with
  its rows reversed, and (for whole tables) on the build from before mirrored tables, c623a9a.
- 4,000 layouts with one bad table among up to four, in any order of fields, with odd names, CRLF or
  a byte order mark. Each was refused, and named the right type.
- About 80 ways to write a number or an option. Also file names that are long or not UTF-8, layouts
  in other encodings or from a pipe, an old image's mode, and a closed standard output.
- Large inputs of other shapes: a 42 MB catalogue, 50,000 types, a table in quarter degrees, 100,000
  listed luminaires, 20,000 rows, 333,333 lanes and 10,000 tilts. The slowest took 13 s.
- 231 layouts built from a known answer, which is exactly on a legend's step or a target. 13 of them
  showed the bug below.

### Bug: light that's exactly on a step or a target can count as below it
It takes an exact tie, as in a layout made to be checked by hand. I never saw it turn a miss into a
pass.

```json
{
  "road": {"carriageway_width": 3, "lane_widths": [3], "length": 10},
  "class": {"name": "Check", "max_spacing": 1, "average": 0, "minimum": 5,
            "overall_uniformity": 0, "lengthwise_uniformity": 0},
  "maintenance_factor": 0.6,
  "luminaires": [{"type": "even", "x": 4.5, "y": 1.5, "height": 6}],
  "types": {"even": {"c_angles": [0], "gamma_angles": [0, 90], "candela": [[1500, 1500]]}}
}
```

- **The image.** The fifth point of the middle row is right under the luminaire, and has
  0.6 × 1500 / 6² = 25 lx exactly. NOTES.md says that a point exactly on a step is in the band above,
  with no exception for rounding, so it belongs in the band from 25. With `--scale 1`, its pixel
  (20, 17) has the colour of the band from 20.
- **The verdict.** Change the luminaire to `"x": 1.5, "y": -1.5, "height": 8`, and both entries to
  1800. The darkest point, (9.5, 2.5), is then 12 m from it, and has 0.6 × 1800 × 8 / 12³ = 5 lx
  exactly, so the class is met. The program prints `4.99 lx    5.00 lx  NOT MET`, and exits with 1.
  README.md does warn that its proofs are about the numbers as the program rounds them.

### For the owner to decide
The tickets or NOTES.md allow each of these. Each starts from examples/high-street-half.json.

1. **Should a layout with both rows and listed luminaires have to give a `length`?** Without one,
   just one pole spacing is studied, though listed luminaires don't repeat. With two of `street`
   listed at x = 14 and 42, y = 5.25 and height 7, `--spacings 30:200:1` chooses 59 m in place of
   48 m, with no warning. The next 59 m of road miss the class (lengthwise 0.23 against 0.30).
2. **Should a table be refused if its rows differ much at gamma 0?** Those entries are all one
   direction, straight down, just as C 0 and C 360 are one plane. With 19000 for 1900 at the start of
   the C 150 row, the average goes from 15.80 to 17.60 lx with no warning, and meets a target of 17.
   A square table with its rows and columns swapped is accepted too.
3. **Should an option that's given twice be refused, as a field is?** `--tilts 5 --tilts 10` tries
   only 10, and `--spacings` does the same. The report does show just the one tilt.

The spec's grid can also turn a miss into a pass. With a `max_spacing` of 3, that search prints
`met at 30 to 49, 52 m` and chooses 52 m. On grids of 1.5, 0.5 and 0.1 m, nothing over 48 m passes.
So a lone pass beyond a gap may come from where the points fall, and is worth trying on a finer grid.
