# Reviews

## 2027-01-07, at 4e5fd98

I ran the built program on pseudo-terminals, and read the screens back. I tried:
- Every button of about 10,000 generated menus, in both orders and at many sizes, with near-identical
  names, fractions, accents, other scripts and emoji. For ASCII names, I checked the order against a
  model of my own.
- Stock files that were cut short, doubled, oddly quoted or encoded, piped in, or reached by a link,
  and the largest counts. Lists of up to a million items. Stray keys, resizing and a closed terminal.
- Removing the folder or the log, and damaging the shift, under a running screen.
- Killing 40 refreshes, each of which left all of the old bins or all of the new.
- Six screens making 600 lookups during 100 refreshes. Each lookup counted once.

Nothing panicked. I found two bugs.

### Bugs

**1. A press made while a screen loads a new shift goes by buttons that weren't on the screen.**
- Input: a million items, `Part 0000000` to `Part 0999999`, in bins `A0` to `A999999`. The first has
  10000000 lookups, and the rest have 0. Run `new-shift`, open a screen at 80 by 24, and press 1 to
  show Part 0000000. Add the row `Anvil,Z9,100000000`, and run `new-shift` again. Press 1 to clear
  the item. The old first screen appears, with Part 0000000 on button 1. While it's there, 0.4 s
  later, press 1.
- Right answer: Part 0000000, in A0. The owner's ticket on sizes, and so rule 9, says "A press goes
  by the buttons that are on the screen", and a lookup that's under way ends on the old menu.
- What it did: it showed Anvil, in Z9, and logged a lookup of Anvil. NEW SHIFT was up for under a
  millisecond, since that same press cleared it, so no picker at that screen is ever warned.
- It happens on an idle screen too, where I also saw it with 200,000 items. The old buttons stayed up
  for 0.7 s with a million items, 0.13 s with 200,000 and 0.02 s with 20,000.

**2. Buttons for milli and micro read the same.**
- Input: eight items, each with one bin and no lookups, on a terminal of 90 by 6. They're
  `Inductor 10 mH radial ferrite core shielded 5%`, with 10 or 22, mH or µH (U+00B5), and 5% or 10%.
- Right answer: four buttons that a picker can tell apart. That's rule 7, and README.md says that
  90 by 6 is always enough. NOTES.md allows for names that look alike, but m and µ don't.
- What it did: it showed just this, with no names. Buttons 2 and 4 have a Greek capital mu (U+039C),
  which has the shape of an M and is in none of the names. It's the same with `--by-size`, and at
  80 by 9. At 80 by 24, the names below the labels settle it.

      1   INDUCTOR 10 M → INDUCTOR 10 M
      2   INDUCTOR 10 Μ → INDUCTOR 10 Μ
      3   INDUCTOR 22 M → INDUCTOR 22 M
      4   INDUCTOR 22 Μ → INDUCTOR 22 Μ

### For the owner to decide

README.md or NOTES.md allows each of these. I tried them, and they could hurt a user.
- **A refresh from a file that's cut short loses bins, and exits with 0.** The example's first 14
  lines take C14-4 from `Carton, medium`. The only sign is `61 to remove` on standard error. If `bin`
  is the last column, a cut inside a row is accepted too: `new-shift` took `B01-` as a bin.
- **An item that's moved and renamed, or gone, shows its old bin with no warning on the screen.**
  After a refresh with `PADLOCK,G02-1` in place of `Padlock,B01-5`, 4, 1, 1 still shows B01-5.
- **A screen that's left on an item takes no refresh, however long it waits.** Press 4, 1, 2, and
  then move Padlock by a refresh. A picker who comes later and presses Back, 1 is sent to B01-5.
- **A cut bin can lose the part that says where to go.** At 90 by 6, four bins like
  `North warehouse mezzanine level aisle 11 left hand side bay 3 shelf 1`, on different aisles and
  shelves, read like `North warehouse mezza…nd side bay 3 shelf 1`. No key shows the aisles.
- **A name can read as another size.** Without `--by-size`, at 49 by 6, a long name that ends in
  `M12 x 100 mm` reads `M12 x 10…`. In capitals, 10 mΩ is `10 MΩ`, and 10 µH looks like `10 MH`.
- **By size, some common spellings are out of order.** `Pipe 1 1/2` comes before `Pipe 1.1`, and
  `Rope 1,000 mm` before `Rope 900 mm`.
- **One stuck `refresh` holds up `new-shift` with no time limit.** With a refresh reading from a pipe
  that nobody wrote to, `new-shift` waited until I killed it. It did say what it was waiting for.
- **Lookups that wait for a busy log are lost if the screen is killed.** The screen does say that
  they aren't being saved.
