# Four Big Buttons

A stock lookup for gloved hands. The screen divides the alphabetical list of items into four ranges,
and each press narrows it, until the item's bins are shown. The ranges are divided by demand, so
popular items are fewer presses away.

             █▀▄ ▄▀▄ █▀▄      ▀▄     ▀▀█
      █ █    █▀  █▀█ █ █    ▀▀▀█▀    ▄▀
      ▀▀█    ▀   ▀ ▀ ▀▀       ▀      ▀▀▀
        ▀    Padlock  →  Zip bag

## Running it

    stet build
    tmp/main new-shift run example/stock.csv
    tmp/main pick run

Press 3 for the packing tape, then any of 1 to 4 to clear it, and then 4, 1, 1 for the padlock.

| Key | What it does |
|-|-|
| 1, 2, 3, 4 | Chooses a range. On an item, shows more bins if there are any, and then starts over |
| 0 or Backspace | Goes back one press |
| Ctrl-C | Quits |

The letters grow with the terminal. At 80 by 24, a long label loses its middle, and the names below
it are there to settle a doubt. From 34 rows, a label can take two lines. If two ends would then
read the same, they keep the letters that tell them apart, as in `C…GA…4 → C…ST…2`. A button with no
room for those in large letters gives its names in bold ordinary ones instead.

**The smallest terminal.** Names that have to be cut keep those letters too. However long it is, a
name needs at most 4 columns, and 5 more for each other name on the screen that has the same first
and last letters. So 80 by 24 is always enough, and so is 90 by 6, and most lists need far less.
Double-width letters, as in Chinese, can need twice the columns. With less room than its names need,
a button shows what fits, and two may read the same. Below 6 rows, no buttons are drawn.

**Long bins.** A bin that doesn't fit loses its middle, as in `North warehouse…bay 3 shelf 1`. If
two on a page would then read the same, they keep the letters that tell them apart, as in
`North warehouse…11…top shelf`. However long the bins are, these terminals have room for that, and
so 80 by 24 and 90 by 6 do:

| Rows | Columns | Columns, if bins have double-width letters |
|-|-|-|
| 7 or more | 21 | 40 |
| 5 or 6 | 42 | 80 |
| 4 | 84 | 160 |

On a narrower one, a bin shows what fits, and two may read the same. Below 4 rows, no bins are drawn.

**The stock file** is a UTF-8 CSV with the columns `name`, `bin` and `lookups`, and a row for each
bin. `lookups` is how often the item was wanted before this program began counting, and may be
blank. The program never changes this file. **Export it under another name, and rename it once it's
complete.** A file that's only partly written can pass for a shorter list, and the shift would begin
without the rest.

**A shift** lasts until `new-shift FOLDER STOCK` is run again, by a supervisor or by cron. That
reads the stock file, adds all the lookups that have been made here, and saves the new menu in
FOLDER. Any number of screens can run `pick FOLDER`, and they move to a new shift by themselves,
between lookups. To forget the lookups made here, remove FOLDER/lookups.jsonl.

**Repeats aren't counted,** so a glove or a carton resting on a key costs one or two lookups.
Reaching an item is a repeat if it's the item that this screen reached last, and less than 5 seconds
have passed since then, whether or not that reach was counted. A repeat shows the bins as usual.
Each screen goes by its own reaches, and one that's just been started has none. Items go by name, so
a new shift in between changes nothing. The rule has two limits:
- Two pickers who want one item at one screen within 5 seconds count once.
- No press is dropped, so a held key still presses again and again, unless the keypad's repeat is
  turned off.

## What's proved

**The menu**
- Sorting loses no item and repeats none, and no name is in a menu twice. Each item is sorted and
  labeled by its own name in capitals, or by that with its spelling after it.
- At each step, every remaining item is under exactly one button, and the buttons keep the order of
  the list.
- No name falls under two of a step's labels, and each item falls under the label of the button that
  leads to it. That's for whole labels, before they're shortened to fit the screen.
- Each press reaches an item or rules out at least half of the remaining demand. Of all the ways to
  cut a range that do so, the one chosen leaves the least demand to search, on average.

**The presses**
- A button is pressed only by its own digit, and opens its own range. A picker who presses the label
  that an item falls under gets that item, or fewer items that still include it.
- Back goes to the page before, or else to the screen on which the last press was made.
- On one menu, the same presses reach the same item, whenever they're made. Pressing buttons never
  changes the menu.
- An item opens at its first bin, each page begins where the one before it ended, and a press on an
  item only starts over from its last page.

**What's handed over to be drawn**
- Given at least four rows to draw in, every button gets rows of its own. The label and names that go
  with a digit are those of the range which that digit opens. A button may have no large label.
- However an end or a bin is shortened, it's pieces of its own label, name or bin, in order, with `…`
  between them. The words that move to the heading begin every name on the screen.
- No two large ends on a screen show the same letters. That's checked on every screen: labels that
  are alike are cut again, and one that's still alike is left out.
- The name and the bins are those of the item that was reached. Given at least 4 columns and two
  rows to draw in, each bin of the page gets a place there that no other bin shares. The place may
  be too small for the whole bin.

**Shifts and counting**
- A new shift waits for the lookup that's under way, and leaves it on the same screen and page. A
  screen's menu only changes to one that it has read from its folder.
- The press that reaches an item adds one lookup of it to those waiting to be saved, unless it's a
  repeat, and no other press does. They stop waiting when the log has taken them, and not before.
- Back, a save and a new shift don't make a screen forget what it reached last, or when.
- A new shift has just the items that were read from the stock file, each with its own bins, and
  with the lookups that were counted in the log added to the file's.

These are about calls that return. Indexes and sums are checked at run time.

## What's only tested

- Reading the stock file, and turning names into capitals. Also that a spelling is added only to
  names that differ just in capitals or accents, and doesn't upset their order.
- Turning a label, a digit or a bin into the cells of the screen, including the large letters'
  shapes and the heading. The tests draw generated lists at many sizes, and read the screen back. In
  one, a picker goes only by the screen, from the first press to the last bin.
- Which letters a shortened end keeps, that they fit, and that a button has a large label where
  there's room. Also that no two ends in ordinary letters read the same, and that capitals and
  accents alone don't tell two ends apart.
- That no two bins on a page read the same, that one that fits is whole, that one that's cut keeps
  its start and its end, and that breaking it into lines loses no letter.
- That a key is acted on, and that a screen soon notices a new shift and soon saves a lookup. Also
  that it saves those that are still waiting when it's stopped.
- That a shift's menu is the same after a restart, and that a crash leaves the old shift or the new.
- Writing the log and counting it, so that each lookup counts once with several screens, a full disk
  or a crash. One that's made just before a crash may be lost, and so may those waiting for a full
  disk.
- That the whole menu is near the best possible one. The proof covers one press at a time.
- Size: a script runs 200,000 items, an item with 400,000 bins, and bins of 200,000 letters. By hand,
  a million items and two million logged lookups took 7 s for `new-shift`, 2 s to open a screen, 0.1 s
  for a press and 600 MB of memory. Four bins of a million letters took 3 s to tell apart.
