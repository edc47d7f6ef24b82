# Four Big Buttons

A stock lookup for gloved hands. The screen divides the alphabetical list of items into four ranges,
and each press narrows it, until the item's bins are shown. The ranges are divided by demand, so
popular items are fewer presses away.

             █▀▄ ▄▀▄ █▀▄      ▀▄     ▀▀█
      █ █    █▀  █▀█ █ █    ▀▀▀█▀    ▄▀
      ▀▀█    ▀   ▀ ▀ ▀▀       ▀      ▀▀▀
        ▀    Padlock  →  Zip bag

## Running it

    stet build
    tmp/main new-shift run example/stock.csv
    tmp/main pick run

Press 3 for the packing tape, then any of 1 to 4 to clear it, and then 4, 1, 1 for the padlock.

| Key | What it does |
|-|-|
| 1, 2, 3, 4 | Chooses a range. On an item, shows more bins if there are any, and then starts over |
| 0 or Backspace | Goes back one press |
| Ctrl-C | Quits |

The letters grow with the terminal. At 80 by 24, a long label loses its middle, and the names below
it are there to settle a doubt. From 34 rows, a label can take two lines. If two ends would then
read the same, they keep the letters that tell them apart, as in `C…GA…4 → C…ST…2`. A button with no
room for those in large letters gives its names in bold ordinary ones instead.

**The smallest terminal.** Names that have to be cut keep those letters too. However long it is, a
name needs at most 4 columns, and 5 more for each other name on the screen that has the same first
and last letters. So 80 by 24 is always enough, and so is 90 by 6, and most lists need far less.
Double-width letters, as in Chinese, can need twice the columns. With less room than its names need,
a button shows what fits, and two may read the same. Below 6 rows, no buttons are drawn.

**The stock file** is a UTF-8 CSV with the columns `name`, `bin` and `lookups`, and a row for each
bin. `lookups` is how often the item was wanted before this program began counting, and may be
blank. The program never changes this file.

**A shift** lasts until `new-shift FOLDER STOCK` is run again, by a supervisor or by cron. That
reads the stock file, adds all the lookups that have been made here, and saves the new menu in
FOLDER. Any number of screens can run `pick FOLDER`, and they move to a new shift by themselves,
between lookups. To forget the lookups made here, remove FOLDER/lookups.jsonl.

## What's proved

- At each step, every remaining item is under exactly one button, and the buttons keep the order of
  the list. Sorting loses no item.
- No name falls under two of a step's labels, and each item falls under the label of the button that
  leads to it. That's for whole labels. Shortening them to fit the screen is only tested.
- Each press reaches an item or rules out at least half of the remaining demand. Of all the ways to
  cut a range that do so, the one chosen leaves the least demand to search, on average.
- On one menu, the same presses reach the same item. Pressing buttons never changes the menu.
- The press that reaches an item adds one lookup of it to those waiting to be saved, and no other
  press does.

These are about calls that return. Indexes and sums are checked at run time.

## What's only tested

- Reading the stock file, and turning names into the capitals that they're sorted and labeled by.
- The keys and all that's drawn, including that every one of an item's bins is shown.
- That no two ends on a screen read the same once they're shortened, and that each is taken in order
  from its own name. The tests draw generated lists at many sizes, and read the screen back.
- That a shift's menu is the same after a restart, and that a crash leaves the old shift or the new.
- That each lookup counts once toward the next shift, with several screens, a full disk or a crash.
  One that's made just before a crash may be lost, and so may those waiting for a full disk.
- That the whole menu is near the best possible one. The proof covers one press at a time.
- Size: a script runs 200,000 items. By hand, a million items and two million logged lookups took 7 s
  for `new-shift`, 2 s to open a screen, 0.1 s for a press and 600 MB of memory.
