# Notes

## Rules that must always hold
README.md defines the terms, and gives the limits for small terminals and the instant of drawing.

1. At each step, every item is under exactly one button, whose label its name falls under. The
   buttons are in alphabetical order, and labels never overlap. With `--by-size`, numbers go by size
   for both.
2. The buttons are divided by demand, so on average what's picked most is fewest presses away. One
   item may still be a press deeper than another that's wanted less.
3. The same presses reach the same item for the whole shift, however fast they're made, even after a
   restart or a refresh, and whatever the size of the terminal.
4. A press goes by the buttons that were on the screen when it was made, even if the screen is
   loading a new shift, and no press is dropped.
5. A picker is shown all of the item's bins, and no other item's. Once a screen has taken a refresh,
   those are just its new bins, and it warns exactly when that stock file lacked it, also after a
   restart.
6. A refresh takes effect whole or not at all, even if it crashes.
7. Each lookup counts once, toward the next shift's menu, and only a repeat goes uncounted.
8. What's shown of a label, a name or a bin is taken, in order, from its own text, except that a
   label may repeat a name's spelling in brackets.
9. No two buttons on a screen read the same, nor two ends that stand for different text, nor two
   bins on a page.
10. With `--by-size`, large letters show all of a number or none of it. In every shift, a cut bin
    shows all of a run of digits or none of it, unless there's no other way to show its start and
    its end, and tell it from the others on its page.

## Other rules

### The stock file and the order
- Other columns and empty rows are ignored. Any other mistake, such as a second `bin` column, a row
  with too few cells or a file with no items, is refused with exit code 1, and the old shift goes
  on.
- If there's no shift, or it can't be read, `refresh` says that before any mistake in the stock
  file.
- Spacing and invisible characters don't make a second item. Capitals and accents do, and so do a
  character from a private font and letters that only look alike, such as the micro sign and a Greek
  mu.
- Alphabetical order ignores capitals, and accents on A to Z. Otherwise it goes by code point, so Ø
  comes after Z, and every kind of mu goes where the Greek capital does.
- With `--by-size`, `0/8` and `8/8` are each two numbers, and `2/4` and `03/08` are each one.

### The log and the screens
- Logged lookups go by the item's name. They're kept while it's out of the stock file, and a renamed
  item starts again from the file's count.
- A damaged line in the log is skipped, and `new-shift` says how many there were.
- If lookups can't be saved, or the shift can't be read, the screen keeps working and tries again
  every 5 seconds. If both hold, the bottom line gives both warnings.
- The warning of an old shift comes and goes during a lookup too. If the shift has changed
  meanwhile, it stays until that lookup ends, since its bins are old.
- A screen that's stopped, by Ctrl-C, a signal or a closed terminal, waits up to a minute for the
  log to be free, and ignores further signals meanwhile. It exits with 1 if its lookups can't be
  saved.

### What's drawn
- A range of fewer than four items has a button for each, and the other keys do nothing.
- A button for one item shows as many whole words of its name as fit.
- Where names differ only in capitals or accents, a label can go on to give the exact spelling in
  brackets, as in `PATE  (Pâté`.
- Large letters are capitals, and only A to Z, digits and common punctuation have them. Others are
  shown at ordinary size, and so is everything on a terminal too small for large letters.
- Bins are shown in the stock file's order, four to a page on every terminal. With too few rows for
  one each, they stand side by side.
- Bins wrap between words. If that would hide the space that tells two apart, the page's lines are
  filled to the edge instead, and a bin is cut if it then doesn't fit.
- The name above the bins wraps, and ends in `…` if it's still too long. With `--by-size`, its rows
  only break inside a number that's longer than a row.

### Cutting
- Two ends are alike only if they show the same letters, large against large or ordinary against
  ordinary. Capitals and accents only count if their names differ in nothing else.
- If cuts are alike, they're cut again to their *telling letters*. Those are a text's first and
  last, and the one where it parts from each text that has the same two, with the one before it in
  its word.
- That's done to each large label with an end that shares those two letters, though one that wasn't
  alike stays as it was if they don't fit. It's done to all the cut names on a screen if two are
  alike or any are bold, and to all the cut bins on a page if two are alike.
- The words that decide go by every button's first and last names. A name or a label that lacks one
  is cut again, with as much of its end as fits, unless it would then read like another end.
- With `--by-size`, a cut keeps the whole number that a telling letter is in. If large letters
  wouldn't fit even with numbers split, no button has a large label.
- With `--by-size`, a name that loses its start loses all of a number that the cut falls in. If
  that's its last number, all the names are cut to their telling letters. A button with no room for
  those in whole numbers only splits one if its names were alike or are bold, or it's a last number
  that's too long.
- A run of digits in a bin may be in any script, and `4.5` is two runs. A bin drops a run that its
  cut would split. It keeps its telling letters in whole runs instead if the run begins or finishes
  it, or another bin has the same first and last letters.
- If two bins first differ in a run that doesn't fit, they keep their shortest difference instead.
