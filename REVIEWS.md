# Reviews

## 2027-01-07, at ce9a392
**No bug found.** All of this was tried on the built program.

- 1,500 random layouts, with whole and mirrored tables, rows, listed luminaires and any tilt or
  rotation, agreed with a model written for this review, on all four figures and each pixel's band.
  120 searches agreed with it too, and each gave the report and image of its pick run alone.
- About 120 odd layouts and command lines: bad values of `mirrored`, the ends of a half table, odd
  type names, repeated fields, extreme numbers, and a file that's cut short, doubled or nested.
- Saving through links, over the layout or the report, to pipes, and four runs at once. Also a full
  standard output, a layout replaced during a run, and a save that fails or is interrupted. No layout
  or old image was harmed. An interrupted save leaves a hidden `.saving~` file, until the next save.
- Each of the four limits, at its edge and just past it. The slowest of those runs took 6 s.

### For the owner to decide
The tickets or NOTES.md allow each of these. Each starts from examples/high-street-half.json, for
which `--spacings 30:200:1` chooses 48 m.

1. **Should a study that's shorter than the pole spacing be refused, or get a warning?** With
   `"length": 12` in `road`, that search chooses 70 m, and says that the class is met. Only the 12 m
   beside one pole were studied, and nothing points that out. Over a whole 70 m spacing, lengthwise
   uniformity is 0.18 against a target of 0.30.
2. **Should a mirrored table of one plane be refused?** With just the C 150 angle and its row, that
   row is used all round with no warning, and the search chooses 59 m. With all seven rows, 59 m
   misses the class (0.25 against 0.30). A whole table has to say `[0]` to mean all round, but a
   mirrored one can give any angle. NOTES.md asks this too.
3. **Should the end rows of a mirrored table hold from any angle?** The ticket sets no limit, but the
   table is refused without its C 90 and C 270 rows, when it runs from 120 to 240. That keeps the rule
   of 45 degrees, and gives no wrong answer. NOTES.md asks this too.

Two gaps that the owner has already settled can also turn a miss into a pass:
- Steps in gamma have no limit. A spacing of 48.5 m misses the class, but meets it with no warning
  if the gamma 80 column is left out.
- Strips in no lane aren't studied. With one of the three lanes left out, the search chooses 63 m.
  The report does say that 1.75 m at each edge wasn't studied.
