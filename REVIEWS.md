# Reviews

## 2027-01-07, at 4e5fd98

I ran the built program on pseudo-terminals, and read the screens back. I tried:
- Every button of about 10,000 generated menus, in both orders and at many sizes, with near-identical
  names, fractions, accents, other scripts and emoji. For ASCII names, I checked the order against a
  model of my own.
- Stock files that were cut short, doubled, oddly quoted or encoded, piped in, or reached by a link,
  and the largest counts. Lists of up to a million items. Stray keys, resizing and a closed terminal.
- Removing the folder or the log, and damaging the shift, under a running screen.
- Killing 40 refreshes, each of which left all of the old bins or all of the new.
- Six screens making 600 lookups during 100 refreshes. Each lookup counted once.

Nothing panicked. I found two bugs.

### Bugs

**1. A press made while a screen loads a new shift goes by buttons that weren't on the screen.**
- Input: a million items, `Part 0000000` to `Part 0999999`, in bins `A0` to `A999999`. The first has
  10000000 lookups, and the rest have 0. Run `new-shift`, open a screen at 80 by 24, and press 1 to
  show Part 0000000. Add the row `Anvil,Z9,100000000`, and run `new-shift` again. Press 1 to clear
  the item. The old first screen appears, with Part 0000000 on button 1. While it's there, 0.4 s
  later, press 1.
- Right answer: Part 0000000, in A0. The owner's ticket on sizes, and so rule 9, says "A press goes
  by the buttons that are on the screen", and a lookup that's under way ends on the old menu.
- What it did: it showed Anvil, in Z9, and logged a lookup of Anvil. NEW SHIFT was up for under a
  millisecond, since that same press cleared it, so no picker at that screen is ever warned.
- It happens on an idle screen too, where I also saw it with 200,000 items. The old buttons stayed up
  for 0.7 s with a million items, 0.13 s with 200,000 and 0.02 s with 20,000.

**2. Buttons for milli and micro read the same.**
- Input: eight items, each with one bin and no lookups, on a terminal of 90 by 6. They're
  `Inductor 10 mH radial ferrite core shielded 5%`, with 10 or 22, mH or µH (U+00B5), and 5% or 10%.
- Right answer: four buttons that a picker can tell apart. That's rule 7, and README.md says that
  90 by 6 is always enough. NOTES.md allows for names that look alike, but m and µ don't.
- What it did: it showed just this, with no names. Buttons 2 and 4 have a Greek capital mu (U+039C),
  which has the shape of an M and is in none of the names. It's the same with `--by-size`, and at
  80 by 9. At 80 by 24, the names below the labels settle it.

      1   INDUCTOR 10 M → INDUCTOR 10 M
      2   INDUCTOR 10 Μ → INDUCTOR 10 Μ
      3   INDUCTOR 22 M → INDUCTOR 22 M
      4   INDUCTOR 22 Μ → INDUCTOR 22 Μ

### For the owner to decide

README.md or NOTES.md allows each of these. I tried them, and they could hurt a user.
- **A refresh from a file that's cut short loses bins, and exits with 0.** The example's first 14
  lines take C14-4 from `Carton, medium`. The only sign is `61 to remove` on standard error. If `bin`
  is the last column, a cut inside a row is accepted too: `new-shift` took `B01-` as a bin.
- **An item that's moved and renamed, or gone, shows its old bin with no warning on the screen.**
  After a refresh with `PADLOCK,G02-1` in place of `Padlock,B01-5`, 4, 1, 1 still shows B01-5.
- **A screen that's left on an item takes no refresh, however long it waits.** Press 4, 1, 2, and
  then move Padlock by a refresh. A picker who comes later and presses Back, 1 is sent to B01-5.
- **A cut bin can lose the part that says where to go.** At 90 by 6, four bins like
  `North warehouse mezzanine level aisle 11 left hand side bay 3 shelf 1`, on different aisles and
  shelves, read like `North warehouse mezza…nd side bay 3 shelf 1`. No key shows the aisles.
- **A name can read as another size.** Without `--by-size`, at 49 by 6, a long name that ends in
  `M12 x 100 mm` reads `M12 x 10…`. In capitals, 10 mΩ is `10 MΩ`, and 10 µH looks like `10 MH`.
- **By size, some common spellings are out of order.** `Pipe 1 1/2` comes before `Pipe 1.1`, and
  `Rope 1,000 mm` before `Rope 900 mm`.
- **One stuck `refresh` holds up `new-shift` with no time limit.** With a refresh reading from a pipe
  that nobody wrote to, `new-shift` waited until I killed it. It did say what it was waiting for.
- **Lookups that wait for a busy log are lost if the screen is killed.** The screen does say that
  they aren't being saved.

## 2027-01-07, a second review, at fdc14e2

The code is as it was above, so those two bugs stand. I looked where that review didn't, and tried:
- Full and failing disks, by making writes, syncs, renames and locks fail in all three commands, and
  by a limit on a file's size. No lookup was counted twice, or lost without a message and exit code 1.
- Renaming, recreating and relinking the folder under a screen, and odd paths and arguments.
- 7,500 item pages after a refresh, with `--by-size` and at many sizes. No name was cut inside a
  number that would fit a row, and no page had an old bin.
- Hindi, Thai, Tamil, Japanese, Arabic and emoji in tmux, keypad codes, and a terminal with no size.
- A key held on a million items, a screen's memory over 60 refreshes, and names of 4,000 letters.
- Whether a picker can choose by what's shown, where no two buttons read the same.

Nothing panicked. I didn't try a power cut or a network disk. I found two more bugs.

### Bugs

**3. With long names, the screen doesn't show which button an item is under.**
- Input: twelve items, each with one bin and no lookups, at 80 by 24. Six are Anchor, Awl, Screw hook,
  Screw pin, Tape and Washer. The others are `Screw cap T 40` and 60, `Screw machine T 70` and 80, and
  `Screw set T 20` and 30, where T stands for
  `stainless steel A4-80 passivated fully threaded metric coarse pitch M12 x`. Look for Screw hook.
- Right answer: a screen that shows that it's under button 2, which runs from Screw cap to Screw
  machine. SPEC.md asks for enough of the names "to be clear", and README.md and NOTES.md say that the
  names below a shortened label settle a doubt. NOTES.md lets a name lose its start, but here that
  leaves nothing to settle it.
- What it did: `cap`, `machine` and `set` are nowhere on the screen. Buttons 2 and 3 are:

      2   SCR…X 6 → SCR…X 7
          …ess steel A4-80 passivated fully threaded metric coarse pitch M12 x 60
          →  … steel A4-80 passivated fully threaded metric coarse pitch M12 x 70
      3   SCR…X 8 → SCR…X 2
          …ess steel A4-80 passivated fully threaded metric coarse pitch M12 x 80
          →  … steel A4-80 passivated fully threaded metric coarse pitch M12 x 20

  Change `machine` to `grub` and `pin` to `eye`, and the screen is the same in every cell, but Screw
  hook is now under button 3. So a picker can only guess. That's so with `--by-size` too.
- At 90 by 6, names of 60 letters are enough, and even their first letters go. A button from a coach
  bolt to a hex bolt read `…GALVANISED GRADE 8.8 FULL THREAD M12 X 6 → …GALVANISED GRADE 8.8 FULL
  THREAD M12 X 7`, with nothing below it.

**4. A screen that has lost its folder stops saying that its shift may be old.**
- Input: run `new-shift run` on the example stock, and open a screen. Rename `run` to `away`, to stand
  for a shared folder that the screen can't reach. Run `refresh away` with Padlock moved to G02-1. The
  screen says `This may be an old shift`. Press 3, 1, wait 20 seconds, and press 4, 1, 1.
- Right answer: it still warns that the shift may be old. NOTES.md says that if a new shift can't be
  read, the screen says so, and that's a picker's only sign that a bin may be wrong.
- What it did: from the first lookup on, it said only `Lookups aren't being saved: …`. It showed
  Padlock at B01-5, with no word that the bins may be out of date.

### For the owner to decide

- **On a very slow disk, a held key counts again and again.** With each sync taking 2.6 s, holding 3
  for 20 seconds logged five lookups of Packing tape, and not one or two. Each save freezes the screen
  for longer than a repeat's 5 seconds. NOTES.md allows for that timing.
- **Bins that wrap can run together.** At 40 by 12, with four bins, `North warehouse mezzanine level
  aisle 11 bay 3` takes two lines, and `Yard cage 2` is right below, with nothing to part them.
- **A keypad does nothing with Num Lock off, or in application mode,** and the screen doesn't say why.
- **Two stray quotes can swallow the rows between them.** With `"Big bag` on one row and `Pipe 3/4"`
  three rows later, `new-shift` made one item of the four, and exited with 0. It's valid CSV.
- **The `new-shift` that creates a folder can undo a refresh,** though NOTES.md says that neither
  undoes the other. I stalled it on a pipe while a second `new-shift` and a refresh ran, and Padlock
  then went back to B01-5. I didn't count it, since it takes two first shifts at once.
