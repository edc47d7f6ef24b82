# Notes

## Open questions
None.

## Rules that must always hold
1. Every item is under exactly one button at each step, and the buttons are in alphabetical order.
   In a shift that began with `--by-size`, numbers go by size in that order.
2. Labels never overlap, and the label that my item's name falls under is on the button that leads
   to it. With `--by-size`, that's when numbers are read by size.
3. The buttons are divided by demand, so on average what we pick most is fewest presses away. One
   item may still be a press deeper than another that's wanted less.
4. The same presses reach the same item for the whole shift, even after a restart or a refresh, and
   whatever the size of the terminal.
5. I'm shown all of my item's bins, and no other item's.
6. Each lookup counts once, toward the next shift's menu, and only a repeat goes uncounted. README.md
   says what a repeat is.
7. No two buttons on a screen read the same, and two ends that stand for different text never do,
   on one button or on two. README.md gives the terminals that are too small for this.
8. What a button shows is taken, in order, from its own first and last names, except that a label
   may repeat a name's spelling in brackets.
9. On one menu, how fast I press never changes where my presses lead. A press goes by the buttons
   that were on the screen when it was made, even if the screen is loading a new shift, and no press
   is dropped. README.md gives the limit for the instant of drawing.
10. No two bins on a page read the same, and what's shown of a bin is taken, in order, from that bin.
    README.md gives the terminals that are too small for this.
11. With `--by-size`, a number in a button's large letters is all of a number in its first or last
    name, never part of one. README.md says what a number is.
12. Once a screen has taken a refresh, an item that has moved shows all of its new bins, and none
    that it has left, also after a restart.
13. A refresh takes effect whole or not at all, even if it crashes.
14. Once a screen has taken a refresh, an item warns exactly when that stock file lacked it.
15. A cut bin shows all of a run of digits or none of it, unless there's no other way to show its start
    and its end, and tell it from the others on its page.

## Other rules
- A shift ends only by `new-shift`, and not by the clock or a restart. Every change to the stock
  file waits for that, except that `refresh` takes the bins of the shift's items, and marks those
  that are gone.
- A refresh goes by the item's name, so a renamed item is one that's gone and one that's new. It says
  on standard error how many are gone and how many are new, and still exits with 0.
- `refresh` and `new-shift` take turns in a folder, and wait for as long as that takes. So neither
  undoes the other.
- If there's no shift, or it can't be read, `refresh` says that before any mistake in the stock file.
- Alphabetical order ignores capitals, and accents on A to Z. Otherwise it goes character by
  character, by code point, so Ø comes after Z, and without `--by-size`, M10 comes before M8.
- Rows with the same name are one item, and their lookups are added up. Differences in spacing or
  invisible characters don't make a second item, but capitals and accents do, as in 10 mΩ and 10 MΩ.
  So does a character from a private font, whether or not the terminal can draw it.
- Letters that only look alike are different, so 10 µF with a micro sign and 10 μF with a Greek mu
  are two items.
- Where names differ only in capitals or accents, a label can go on to give the spelling in brackets,
  as in `PATE  (Pâté`.
- Other columns and empty rows in the stock file are ignored. Any other mistake, such as a second
  `bin` column or a row with too few cells, is refused with exit code 1, and the old shift goes on.
  So is a file with no items.
- A stock file that has shrunk is accepted, even if it was cut off at the end of a row.
- An item's demand is its lookups plus one. Old lookups never fade.
- A lookup counts when the bins are shown, even if the picker then goes back.
- A repeat is timed by when the screen acts on the press. That's later than the key was hit if the
  screen is waiting for the disk.
- Logged lookups go by the item's name, so a renamed item starts again from the stock file's count.
- A damaged line in the log is skipped, and `new-shift` says how many there were.
- A range of fewer than four items has a button for each, and the other keys do nothing.
- Words that every name on the screen begins with move from the labels to the heading.
- A label that ends in ■ stops at exactly that name, and longer names are on the next button.
- A button for one item shows as many whole words of its name as fit.
- A shortened label may seem to run backward or to overlap the next, as in `COA…X 8 → COA…X 1`. The
  names below it settle that.
- Two ends are alike only if they show the same letters, large against large or ordinary against
  ordinary. So `COACH…M6 X 2` and `COA…X 2` aren't alike.
- If shortening leaves two large ends alike, it's done again for each label with an end that has the
  same first and last letters as another end. An end then keeps those two letters and the one where
  it parts from each such end, with the letter before it in its word, as in A2.
- If a label was alike and those letters don't fit, its button has no large label, and its names are
  bold. A label that wasn't alike stays as it was.
- If two ends in ordinary letters are alike, or a button has bold names, all the names on the screen
  that have to be cut are cut that way too. Otherwise they lose their starts.
- However a name or a label in ordinary letters was cut, it's cut again if it lacks a word at which it
  first differs from any button's first or last name. It then keeps those words and its last letter
  or number, and as much more of its end as fits. If those don't fit, or it would then read like
  another end, it stays as it was.
- Capitals and accents don't make two ends read differently, unless the names differ in nothing else.
- Large letters are capitals, so the item 10 mΩ is headed `10 MΩ`, with its spelling below.
- Wherever a name is in capitals, the micro sign and the Greek mu stay small, and a Greek capital mu
  is made small, except in a spelling in brackets. All three are sorted as that capital.
- Only A to Z, digits and common punctuation have large letters. Others are shown at ordinary size,
  and so is everything on a terminal too small for large letters.
- Bins are shown in the stock file's order, four to a page on every terminal. With too few rows for
  one each, they stand side by side.
- If cutting leaves two bins alike, every bin on the page that has to be cut is cut again, in the way
  that ends are. A bin that fits stays whole.
- A run of digits in a bin may be in any script, and `4.5` is two runs. If a cut splits one, the bin
  drops the part. If another bin has the same first and last letters, or the part begins or finishes
  the bin, it's cut again as ends are, with whole runs.
- If two bins first differ in a run that doesn't fit, they keep their shortest difference instead.
  Leaving a run out doesn't tell a bin from another, so one that's the only difference is split.
- A word of a bin that's longer than a row can wrap inside a run of digits, all of which is shown.
- Bins wrap between words. If that would hide the space that tells two apart, the page's lines are
  filled to the edge instead, and a bin is cut if it then doesn't fit.
- An item's name that's too long for the space above its bins ends in `…`.
- The screen never times out. It stays as it is until the next press.
- A lookup that's under way at a new shift or a refresh ends on the old menu, with the old bins. So
  does one that begins before the new buttons are drawn. The first screen then says NEW SHIFT until
  the next press, unless the names, their counts and the choice of `--by-size` are all as they were.
  A change of bins, or of which items are gone, neither shows nor clears it.
- If lookups can't be saved, or a new shift can't be read, the screen says so, keeps working and
  tries again every 5 seconds. If both hold, the bottom line begins `This may be an old shift, and
  lookups aren't being saved`. Each warning goes when its trouble ends.
- A screen notices that its shift is lost or back during a lookup too. If the shift has changed
  meanwhile, the warning stays until that lookup ends, since its bins are old.
- A screen that's stopped, by Ctrl-C, a signal or a closed terminal, waits up to a minute for the log
  to be free, and ignores further signals meanwhile. It exits with 1 if its lookups can't be saved.

## Other rules with `--by-size`
- A fraction is more than 0 and less than 1, so `0/8` and `8/8` are each two numbers. Its parts go by
  their values, so `2/4` and `03/08` are each one.
- A shortened large end keeps a number that it begins or finishes with, and one that has a letter
  that tells it from another end. If those don't fit, just that button has bold names. A terminal
  that would be too narrow even if numbers were cut has no large labels.
- A name that loses its start loses all of a number that the cut falls in. If its last number doesn't
  fit, all the names on the screen are cut as they are when two are alike.
- A button with no room for its telling letters in whole numbers cuts a number if its names were
  alike or are bold. Otherwise they lose their starts, and only a last number that's too long is cut.
- A heading that's too long ends before a number that doesn't fit, and so does an item's name above
  its bins. That name's rows only break inside a number that's longer than a row.
