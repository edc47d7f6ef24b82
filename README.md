# Four Big Buttons

A stock lookup for gloved hands. The screen divides the alphabetical list of items into four ranges,
and each press narrows it, until the item's bins are shown. The ranges are divided by demand, so
popular items are fewer presses away.

             █▀▄ ▄▀▄ █▀▄      ▀▄     ▀▀█
      █ █    █▀  █▀█ █ █    ▀▀▀█▀    ▄▀
      ▀▀█    ▀   ▀ ▀ ▀▀       ▀      ▀▀▀
        ▀    Padlock  →  Zip bag

## Running it

    stet build
    tmp/main new-shift run example/stock.csv
    tmp/main pick run

Press 3 for the packing tape, then any of 1 to 4 to clear it, and then 4, 1, 1 for the padlock. Once
a bin has changed in the stock file, this brings the screens up to date:

    tmp/main refresh run example/stock.csv

| Key | What it does |
|-|-|
| 1, 2, 3, 4 | Chooses a range. On an item, shows more bins if there are any, and then starts over |
| 0 or Backspace | Goes back one press |
| Ctrl-C | Quits |

The letters grow with the terminal. At 80 by 24, a long label loses its middle, and the names below
it are there to settle a doubt. From 34 rows, a label can take two lines. If two ends would then
read the same, they keep the letters that tell them apart, as in `C…GA…4 → C…ST…2`. A button with no
room for those in large letters gives its names in bold ordinary ones instead.

**The smallest terminal.** Names that have to be cut keep those letters too. However long it is, a
name needs at most 4 columns, and 5 more for each other name on the screen that has the same first
and last letters. So 80 by 24 is always enough, and so is 90 by 6, and most lists need far less.
Double-width letters, as in Chinese, can need twice the columns. With less room than its names need,
a button shows what fits, and two may read the same. Below 6 rows, no buttons are drawn.

**Long names.** A name or a label that's cut in ordinary letters keeps its end, and each word at which
it first differs from another name on the screen, as in `Screw cap…coarse pitch M12 x 60`. That takes
room for those words, for its last letter or number, and for a space or `…` before each. Two ends on
one line share its room. **If those don't fit,** the name loses its start, or keeps only the letters
that tell it from an end that would read the same, so the word that decides may not be shown.

**Look-alikes.** µ stays small in capitals, whether it's the micro sign or the Greek letter, so 10 µF
doesn't read as 10 mF. A Greek capital mu is drawn small too. Other letters can still look alike: a
Greek or Cyrillic capital may have the shape of a Latin one, and in capitals 10 mΩ is `10 MΩ`.

**Long bins.** A bin that doesn't fit loses its middle, as in `North warehouse…bay 3 shelf 1`. If
two on a page would then read the same, they keep the letters that tell them apart, as in
`North warehouse…11…top shelf`. In every shift, a cut bin shows all of a run of digits or none of it,
so that aisle 114 isn't read as 14. A run is only split if it doesn't fit, and it begins or finishes the
bin or is needed to tell it from another. However long the bins are, these terminals have room to
tell them apart, and so 80 by 24 and 90 by 6 do:

| Rows | Columns | Columns, if bins have double-width letters |
|-|-|-|
| 7 or more | 21 | 40 |
| 5 or 6 | 42 | 80 |
| 4 | 84 | 160 |

On a narrower one, a bin shows what fits, and two may read the same. Below 4 rows, no bins are drawn.

**The stock file** is a UTF-8 CSV with the columns `name`, `bin` and `lookups`, and a row for each
bin. `lookups` is how often the item was wanted before this program began counting, and may be
blank. The program never changes this file. **Export it under another name, and rename it once it's
complete.** A file that's only partly written can pass for a shorter list, and the shift would begin
without the rest. A refresh from it could drop some of an item's bins.

**A shift** lasts until `new-shift FOLDER STOCK` is run again, by a supervisor or by cron. That
reads the stock file, adds all the lookups that have been made here, and saves the new menu in
FOLDER. Any number of screens can run `pick FOLDER`, and they move to a new shift by themselves,
between lookups. To forget the lookups made here, remove FOLDER/lookups.jsonl.

A press that's made while a screen loads a shift waits for that, and then goes by the old buttons,
which were still showing. **The limit is the instant of drawing:** a press that's made while the new
buttons are being drawn, or are on their way to the terminal, goes by the new ones. Drawing takes a
millisecond or two however long the list is, and longer for names of thousands of letters.

**Moved stock.** `refresh FOLDER STOCK` gives the running shift's items the bins that the stock file
has now, and prints how many items changed, as in `Refreshed 2 items.` Run it after each export.
Screens take it by themselves, between lookups, and don't say NEW SHIFT. **It moves no item to another
button,** so that the same presses reach the same item all shift. An item that's new, renamed or gone
waits for `new-shift`, and so does a changed count. `refresh` says on standard error how many items
are waiting to be added and removed.

**An item that's gone or renamed** keeps its button and its last bins, and its lookups still count.
Each of its pages says `NOT IN THE STOCK FILE`, highlighted, at the top left, which takes 22 columns.
That lasts until a refresh or a new shift finds the name again. Gaining or losing the warning is a
change, and `refresh` counts each changed item once.

**Sizes.** Names usually go character by character, which suits part codes, but puts M10 before M4.
With `new-shift FOLDER STOCK --by-size`, a number is one piece, and numbers go by their exact values.
Each `new-shift` chooses afresh, every screen follows the shift, and lookups carry over. A name is
read from the left, taking each run of the digits 0 to 9 whole, and the longest of these forms:
- A whole number of any length, such as `40` or `008`.
- A decimal with digits on both sides of its point, such as `4.5`.
- A fraction between 0 and 1 that's over 2, 4, 8, 16, 32 or 64, such as `3/8`.
- A whole number, a hyphen and such a fraction, such as `1-1/2`.

Anything else is an ordinary character. So `12/24`, `1,000` and `1 1/2` are each two numbers, `.5` is
a point and a 5, and `½` isn't a number. There are no minus signs or units, so 2 m comes before 5 mm.
Two spellings of one value, such as `0.5` and `1/2`, are different, and go character by character.

By size, an end that stops at a number means that very number: `M1` covers `M1 x 5`, but not `M10` or
`M1.6`. Large letters show all of a number or none of it, and a button with no room for the numbers
that it needs has bold names. The heading and the names on a button keep numbers whole too, unless a
button has no other room to show its names or to tell them from others. So the smallest terminals are
the same. If the name above an item's bins is too long, its `…` comes before a number that doesn't
fit. Bins are shown in the same way in every shift.

**Repeats aren't counted,** so a glove or a carton resting on a key costs one or two lookups.
Reaching an item is a repeat if it's the item that this screen reached last, and less than 5 seconds
have passed since then, whether or not that reach was counted. A repeat shows the bins as usual.
Each screen goes by its own reaches, and one that's just been started has none. Items go by name, so
a new shift in between changes nothing. The rule has two limits:
- Two pickers who want one item at one screen within 5 seconds count once.
- No press is dropped, so a held key still presses again and again, unless the keypad's repeat is
  turned off.

## What's proved

A label's *ends* are the texts on either side of its arrow. An item's *demand* is its lookups plus one.

**The menu**
- Sorting loses no item and repeats none, and no name is in a menu twice. Each item is sorted and
  labeled by its own name in capitals, which may have its spelling after it in brackets.
- At each step, every remaining item is under exactly one button, and the buttons keep the order of
  the list.
- No name falls under two of a step's labels, and each item falls under the label of the button that
  leads to it. That's with or without `--by-size`, and before labels are shortened to fit the screen.
- By size, a label that isn't shortened never stops inside a number, and a longer number doesn't pass
  for the one that it stops at. Finding a name's numbers, and their values, is only tested.
- Each press reaches an item or rules out at least half of the remaining demand. Of all the ways to
  divide a range that do so, the one chosen leaves the least demand to search, on average.

**The presses**
- A button is pressed only by its own digit, and opens its own range. A picker who presses the label
  that an item falls under gets that item, or fewer items that still include it.
- Back goes to the page before, or else to the screen on which the last press was made.
- On one menu, the same presses reach the same item, whenever they're made, and whatever bins have
  changed. Pressing buttons never changes the menu.
- An item opens at its first bin, each page begins where the one before it ended, and a press on an
  item only starts over from its last page.

These go by the menu that the screen has when it acts on a press. That it's the menu which was showing
when the press was made is only tested.

**What's chosen for the screen.** Drawing it is only tested.
- On a terminal of at least 6 rows, every button gets rows of its own. The label and names that go
  with a digit are those of the range which that digit opens. A button may have no large label, or
  may have its label in place of its names. That a mu is made small in a label, and nothing else is
  changed, is only tested.
- A shortened label, name or bin has only pieces of its own text, in order, with `…` between them.
  The words that move to the heading begin every name on the screen.
- No two ends in large letters on a screen have exactly the same characters. That's checked on every
  screen: labels that are alike are cut again, and one that's still alike is left out. Different
  characters can still look alike.
- The name and the bins are those of the item that was reached. On a terminal of at least 4 columns
  and 4 rows, each bin of the page gets a place that no other bin shares. The place may be too small
  for the whole bin.

Those sizes allow one row for the heading and one for the bottom line, which is only tested.

**Shifts and counting.** Reading and writing the files is only tested.
- A new shift or a refresh waits for the lookup that's under way, and leaves it on the same screen and
  page. A screen's menu only changes to one that it has read from its folder, with that shift's bins
  and order. It never changes in the same step in which the screen reads the shift or saves a lookup.
- A change of names, counts or `--by-size` turns NEW SHIFT on. A change of bins, or of which items are
  gone, turns it neither on nor off.
- The press that reaches an item adds one lookup of it to those waiting to be saved, unless it's a
  repeat, and no other press does. They stop waiting when a write to the log succeeds, and not before.
- Back, a save and a new shift don't make a screen forget what it reached last, or when.
- A new shift has just the items that were read from the stock file, each with its own bins, and
  with the lookups that were counted in the log added to the file's. It has the order that was chosen,
  and no item is marked as gone.
- A refresh gives each item just the bins that were read for its name, in their order. An item with
  none keeps its own, and just those items are marked as gone. No name, count or order changes. It
  saves the shift at most once, and if it succeeds without saving, no bin or mark had changed.

The proofs don't rule out a crash or a hang. Indexes and sums are checked at run time.

## What's only tested

- Reading the stock file, and turning names into capitals. Also that a spelling is added only to
  names that differ just in capitals or accents, and doesn't upset their order.
- What a number is, and that names go by their numbers' exact values. The tests compare generated
  names with a slow, plain model.
- That shortening keeps numbers whole, in large letters, in ordinary ones, in the heading and in the
  name above the bins.
- Turning a label, a digit or a bin into the cells of the screen, including the large letters'
  shapes and the heading. The tests draw generated lists at many sizes, and read the screen back. In
  one, a picker goes only by the screen, from the first press to the last bin.
- Which letters a shortened end keeps, that they fit, and that a button has a large label where
  there's room. Also that no two ends in ordinary letters read the same, and that capitals and
  accents alone don't tell two ends apart.
- That a cut name or label in ordinary letters keeps the words at which it first differs from others.
- That no two bins on a page read the same, that one that fits is whole, that one that's cut keeps
  its start and its end, and that breaking it into lines loses no letter. Also that a cut keeps each
  run of digits whole or leaves it out, where it can.
- That a key is acted on, and that a screen soon notices a new shift or a refresh, and soon saves a
  lookup. Also that it saves those that are still waiting when it's stopped.
- That a press goes by the buttons that were drawn, however long a load or a save keeps it waiting.
- That the bottom line warns of a shift that can't be read and of lookups that can't be saved, each
  for as long as it lasts.
- Reading `--by-size`. That a shift's menu and its order are the same after a restart, and that a
  crash leaves the old shift or the new.
- Saving a refresh and reading it back, that a crash leaves all of it or none, and the numbers that it
  prints. Also that refreshes and new shifts that run at once don't undo each other.
- That each page of an item that's marked as gone shows the warning, and that no other page does.
- Writing the log and counting it, so that each lookup counts once with several screens, a full disk
  or a crash. One that's made just before a crash may be lost, and so may those waiting for a full
  disk.
- That the whole menu is near the best possible one. The proof covers one press at a time.
- Size: a script runs 200,000 items, an item with 400,000 bins, and bins of 200,000 letters. By hand,
  a million items and two million logged lookups took 7 s for `new-shift`, 2 s to open a screen, 0.1 s
  for a press and 600 MB of memory. Four bins of a million letters took 3 s to tell apart.
  By size, a script runs 262,144 items and numbers of 100,000 digits. By hand, a million items took
  0.3 s longer than by letter, both for `new-shift` and to open a screen, and a press among eight
  numbers of 100,000 digits took 5 s. A script refreshes 262,144 items, and presses a key while
  200,000 load. By hand, a refresh of a million took twice as long as `new-shift` with an empty log,
  and 660 MB. If a bin has changed, each screen then loads the shift again, and presses wait for that.
