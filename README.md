# Four Big Buttons

Warehouse pickers in thick gloves can't type, but they can hit four large keys and a back button.
This terminal program lets them find which bins an item is kept in with just those keys. The screen
divides the alphabetical list of items into four ranges, and each press narrows it, until the item's
bins are shown. The ranges are divided by demand, so popular items are fewer presses away.

Each button has a label in large letters, with its first and last names below:

             █▀▄ ▄▀▄ █▀▄      ▀▄     ▀▀█
      █ █    █▀  █▀█ █ █    ▀▀▀█▀    ▄▀
      ▀▀█    ▀   ▀ ▀ ▀▀       ▀      ▀▀▀
        ▀    Padlock  →  Zip bag

## Try it

The items come from a *stock file*, which has a row for each bin. These rows are from
example/stock.csv:

    name,bin,lookups
    Packing tape,A06-4,940
    Packing tape,F13-4,
    Packing tape,B01-2,
    Padlock,B01-5,29

A *shift* is a stretch of work during which the buttons stay the same, so that pickers can learn
their presses. It's kept in a folder that all the screens share. From the top of this project, build
the program with `stet build`. Then begin a shift in the folder `run`, and open a screen:

    $ tmp/main new-shift run example/stock.csv
    The new shift has 74 items, arranged by 3,434 lookups.
    $ tmp/main pick run

| Key | What it does |
|-|-|
| 1, 2, 3, 4 | Chooses a range. On an item, shows more bins if there are any, and then starts over |
| 0 or Backspace | Goes back one press |
| Ctrl-C | Quits |

Press 3 to see the packing tape's three bins, and then 1 to start over. Press 4, 1, 1 to see that
the padlock is in B01-5, and quit. Now move the padlock to another bin, without changing any button:

    $ sed 's/Padlock,B01-5/Padlock,G02-1/' example/stock.csv > tmp/stock.csv
    $ tmp/main refresh run tmp/stock.csv
    Refreshed 1 item.

The next shift counts the two lookups that you made:

    $ tmp/main new-shift run tmp/stock.csv
    The new shift has 74 items, arranged by 3,436 lookups.

## Daily work

### Exporting the stock

The stock file is a UTF-8 CSV with the columns `name`, `bin` and `lookups`. `lookups` is how often
the item was wanted before this program began counting, and may be blank. Rows with the same name
are one item, and their lookups are added up. The program never changes this file. **Export it under
another name, and rename it once it's complete,** so that no command reads half of it.

### Beginning a shift

`new-shift FOLDER STOCK` reads the stock file, adds all the lookups that have ever been made in
FOLDER, and saves the new menu there. A shift lasts until a supervisor or cron runs that again, and
a restart doesn't end it. To forget the lookups that have been made, remove FOLDER/lookups.jsonl.

Any number of screens can run `pick FOLDER`. They move to a new shift by themselves, between
lookups. If the names, their counts or the choice of order have changed, a screen then says NEW
SHIFT until the next press.

### Reading the screen

The letters grow with the terminal. Words that every name on the screen begins with move from the
labels to the heading. A label that ends in ■ stops at exactly that name, and longer names are on
the next button.

A label, a name or a bin that doesn't fit is cut, and `…` stands for what's left out:
- A long label loses its middle, and the names below it are there to settle a doubt. From 34 rows,
  it can take two lines. Its *ends* are the texts on either side of its arrow. If two ends would
  read the same, they keep the letters that tell them apart, as in `C…GA…4 → C…ST…2`. A button with
  no room for those in large letters gives its names in bold ordinary ones instead.
- A name or a label in ordinary letters keeps its end, and each word at which it first differs from
  another name on the screen, as in `Screw cap…coarse pitch M12 x 60`.
- A long bin loses its middle, as in `North warehouse…bay 3 shelf 1`. If two on a page would then
  read the same, they keep the letters that tell them apart, as in `North warehouse…11…top shelf`. A
  cut bin shows all of a run of digits or none of it, so that aisle 114 isn't read as 14.

µ stays small in capitals, whether it's the micro sign or the Greek letter, so 10 µF doesn't read as
10 mF. A Greek capital mu is drawn small too.

### Moving stock during a shift

Run `refresh FOLDER STOCK` after each export. It gives the running shift's items the bins that the
stock file has now, and prints how many items changed. Screens take it by themselves, between
lookups, and don't say NEW SHIFT. **It moves no item to another button,** so an item that's new,
renamed or gone waits for `new-shift`, and so does a changed count. `refresh` says on standard error
how many items are waiting to be added and removed, and still exits with 0.

An item that's gone or renamed keeps its button and its last bins, and its lookups still count. Each
of its pages says `NOT IN THE STOCK FILE`, highlighted, at the top left. That lasts until a refresh
or a new shift finds the name again. Gaining or losing the warning is a change, and `refresh` counts
each changed item once.

### Counting lookups

A lookup counts when the bins are shown, even if the picker then goes back. A *repeat* isn't
counted, so a glove or a carton resting on a key costs one or two lookups. Reaching an item is a
repeat if it's the item that this screen reached last, and less than 5 seconds have passed since
then, whether or not that reach was counted. A repeat shows the bins as usual. Each screen goes by
its own reaches, and one that's just been started has none. Items go by name, so a new shift in
between changes nothing.

### Sorting by size

Names usually go character by character, which suits part codes, but puts M10 before M4. With
`new-shift FOLDER STOCK --by-size`, a number is one piece, and numbers go by their exact values.
Each `new-shift` chooses afresh, every screen follows the shift, and lookups carry over. A name is
read from the left, taking each run of the digits 0 to 9 whole, and the longest of these forms:
- A whole number can have any length, as in `40` or `008`.
- A decimal has digits on both sides of its point, as in `4.5`.
- A fraction is between 0 and 1, and is over 2, 4, 8, 16, 32 or 64, as in `3/8`.
- A mixed number is a whole number, a hyphen and such a fraction, as in `1-1/2`.

Two spellings of one value, such as `0.5` and `1/2`, are different, and go character by character.

By size, an end that stops at a number means that very number: `M1` covers `M1 x 5`, but not `M10`
or `M1.6`. Large letters show all of a number or none of it, and a button with no room for the
numbers that it needs has bold names. The names on a button keep numbers whole too, unless it has no
other room to show them or to tell them from others. If the heading or the name above an item's bins
is too long, its `…` comes before a number that doesn't fit. Bins are shown in the same way in every
shift.

## Limits

### Keys

- **A keypad needs Num Lock on.** With it off, or in application mode, the keys do nothing, and the
  screen doesn't say why.
- No press is dropped, so a held key presses again and again, unless the keypad's repeat is turned
  off.
- A press that's made while a screen loads a shift waits for that, and then goes by the old buttons,
  which were still showing. But one that's made while the new buttons are being drawn, or are on
  their way to the terminal, goes by the new ones. Drawing takes a millisecond or two however long
  the list is, and longer for names of thousands of letters.

### Stock files and shifts

- **A screen that's left on an item takes no refresh or new shift,** however long it waits, and nor
  does one that's left partway there. A picker who comes later and presses Back can get an old bin.
- **A stock file that's cut short can pass for a shorter list.** A shift then begins without the
  rest, and a refresh can drop some of an item's bins. If `bin` is the last column, half a bin is
  accepted.
- Two stray quotes in a stock file are valid CSV, and make one item of all the rows between them.
- `refresh` and `new-shift` take turns in a folder, with no time limit. So a `refresh` that's stuck,
  as on a pipe that nobody writes to, holds up `new-shift` until it's stopped.
- Taking turns keeps those two commands from undoing each other, except for two first shifts at
  once. A `new-shift` that began before the folder existed can undo another, and any refresh since.

### Counts

- Two pickers who want one item at one screen within 5 seconds count once.
- A repeat is timed by when the screen acts on the press. So on a disk that takes more than 5
  seconds to save a lookup, a held key counts again and again.
- Lookups that are waiting for a busy log or a full disk are lost if the screen is killed, though it
  does say that they aren't being saved. One that's made just before a crash may be lost too.

### Text that can mislead

- **A cut bin can lose its aisle.** If the bins on a page also differ in their shelves, they may
  read like `North warehouse mezza…nd side bay 3 shelf 1`, and no key shows the rest.
- A cut bin splits a run of digits that doesn't fit, if the run begins or finishes the bin or is
  needed to tell it from another. A word that's longer than a row can also wrap inside a run.
- A bin that wraps onto a second line can have the next bin right below it, with nothing to part
  them.
- A shortened label may seem to run backward or to overlap the next, as in `COA…X 8 → COA…X 1`.
- A cut name needs room for the words that decide, for its last letter or number, and for a space or
  `…` before each, and two ends on one line share its room. Without that, it loses its start, or
  keeps only the letters that tell it from an end that would read the same, so those words may not
  be shown.
- Without `--by-size`, a cut name can read as another size, as when `M12 x 100 mm` becomes
  `M12 x 10…`.
- Different letters can look alike. A Greek or Cyrillic capital may have the shape of a Latin one,
  and in capitals 10 mΩ is `10 MΩ`.
- `--by-size` knows only the four forms above. `12/24`, `1,000` and `1 1/2` are each two numbers, so
  `Rope 1,000 mm` comes before `Rope 900 mm`. `.5` is a point and a 5, and `½` isn't a number. There
  are no minus signs or units, so 2 m comes before 5 mm.

### Small terminals

A terminal of 80 by 24, or of 90 by 6, has room to tell names and bins apart in either order. One
that's too small shows what fits, and two buttons or two bins may then read the same.

However long it is, a name needs at most 4 columns, and 5 more for each other name on the screen
that has the same first and last letters. Most lists need far less, but double-width letters, as in
Chinese, can need twice as many. Below 6 rows, no buttons are drawn. `NOT IN THE STOCK FILE` needs
22 columns.

Below 4 rows, no bins are drawn. However long they are, these terminals have room to tell them
apart:

| Rows | Columns | Columns, if bins have double-width letters |
|-|-|-|
| 7 or more | 21 | 40 |
| 5 or 6 | 42 | 80 |
| 4 | 84 | 160 |

## What's proved

`stet prove --thorough` proves these for every input. An item's *demand* is its lookups plus one.

**The menu**
- Sorting loses no item and repeats none, and no name is in a menu twice. Each item is sorted and
  labeled by its own name in capitals, which may have its spelling after it in brackets.
- At each step, every remaining item is under exactly one button, and the buttons keep the order of
  the list.
- No name falls under two of a step's labels, and each item falls under the label of the button that
  leads to it. That's with or without `--by-size`, and before labels are shortened to fit the
  screen.
- By size, a label that isn't shortened never stops inside a number, and a longer number doesn't
  pass for the one that it stops at. Finding a name's numbers, and their values, is only tested.
- Each press reaches an item or rules out at least half of the remaining demand. Of all the ways to
  divide a range that do so, the one chosen leaves the least demand to search, on average.

**The presses**
- A button is pressed only by its own digit, and opens its own range. A picker who presses the label
  that an item falls under gets that item, or fewer items that still include it.
- Back goes to the page before, or else to the screen on which the last press was made.
- On one menu, the same presses reach the same item, whenever they're made, and whatever bins have
  changed. Pressing buttons never changes the menu.
- An item opens at its first bin, each page begins where the one before it ended, and a press on an
  item only starts over from its last page.

These go by the menu that the screen has when it acts on a press. That it's the menu which was
showing when the press was made is only tested.

**What's chosen for the screen.** Drawing it is only tested.
- On a terminal of at least 6 rows, every button gets rows of its own. The label and names that go
  with a digit are those of the range which that digit opens. A button may have no large label, or
  may have its label in place of its names. That a mu is made small in a label, and nothing else is
  changed, is only tested.
- A shortened label, name or bin has only pieces of its own text, in order, with `…` between them.
  The words that move to the heading begin every name on the screen.
- No two ends in large letters on a screen have exactly the same characters. That's checked on every
  screen: labels that are alike are cut again, and one that's still alike is left out. Different
  characters can still look alike.
- The name and the bins are those of the item that was reached. On a terminal of at least 4 columns
  and 4 rows, each bin of the page gets a place that no other bin shares. The place may be too small
  for the whole bin.

Those sizes allow one row for the heading and one for the bottom line, which is only tested.

**Shifts and counting.** Reading and writing the files is only tested.
- A new shift or a refresh waits for the lookup that's under way, and leaves it on the same screen
  and page. A screen's menu only changes to one that it has read from its folder, with that shift's
  bins and order. It never changes in the same step in which the screen reads the shift or saves a
  lookup.
- A change of names, counts or `--by-size` turns NEW SHIFT on. A change of bins, or of which items
  are gone, turns it neither on nor off.
- The press that reaches an item adds one lookup of it to those waiting to be saved, unless it's a
  repeat, and no other press does. They stop waiting when a write to the log succeeds, and not
  before.
- Back, a save and a new shift don't make a screen forget what it reached last, or when.
- A new shift has just the items that were read from the stock file, each with its own bins, and
  with the lookups that were counted in the log added to the file's. It has the order that was
  chosen, and no item is marked as gone.
- A refresh gives each item just the bins that were read for its name, in their order. An item with
  none keeps its own, and just those items are marked as gone. No name, count or order changes. It
  saves the shift at most once, and if it succeeds without saving, no bin or mark had changed.

The proofs don't rule out a crash or a hang. Indexes and sums are checked at run time.

## What's only tested

`stet test --thorough --scripts` tries these on chosen and generated inputs.

**Names and their order**
- The stock file is read correctly, and names are turned into capitals. A spelling is added only to
  names that differ just in capitals or accents, and doesn't upset their order.
- Numbers are read as described above, and names go by their exact values. The tests compare
  generated names with a slow, plain model.
- The whole menu is near the best possible one. The proof covers one press at a time.

**The screen**
- Labels, digits, bins and the heading become the right cells, including the large letters' shapes.
  The tests draw generated lists at many sizes, and read the screen back. In one, a picker goes only
  by the screen, from the first press to the last bin.
- A shortened end keeps the right letters and fits, and a button has a large label where there's
  room. No two ends in ordinary letters read the same, and capitals and accents alone don't tell two
  apart.
- A cut name or label in ordinary letters keeps the words at which it first differs from others.
- By size, shortening keeps numbers whole, in large letters, in ordinary ones, in the heading and in
  the name above the bins.
- No two bins on a page read the same. One that fits is whole, one that's cut keeps its start and
  its end, and breaking it into lines loses no letter. A cut keeps each run of digits whole or
  leaves it out, where it can.
- Each page of an item that's marked as gone shows the warning, and no other page does.
- The bottom line warns of a shift that can't be read and of lookups that can't be saved, each for
  as long as it lasts.

**Keys and files**
- A key is acted on, and it goes by the buttons that were drawn, however long a load or a save keeps
  it waiting.
- A screen soon notices a new shift or a refresh, and soon saves a lookup. It saves those that are
  still waiting when it's stopped.
- `--by-size` is read, a shift's menu and its order are the same after a restart, and a crash leaves
  the old shift or the new.
- A refresh is saved and read back, prints the right numbers, and leaves all of its changes or none
  after a crash. Refreshes and new shifts that run at once don't undo each other, except for two
  first shifts at once.
- Each lookup that reaches the log counts once, with several screens, a full disk or a crash.

**Size**
- A script runs 200,000 items, an item with 400,000 bins, and bins of 200,000 letters. By size, it
  runs 262,144 items and numbers of 100,000 digits. It also refreshes 262,144 items, and presses a
  key while 200,000 load.
- By hand, a million items and two million logged lookups took 7 s for `new-shift`, 2 s to open a
  screen, 0.1 s for a press and 600 MB of memory. By size, the first two each took 0.3 s longer.
- A refresh of a million took twice as long as `new-shift` with an empty log, and 660 MB. If a bin
  has changed, each screen then loads the shift again, and presses wait for that.
- Four bins of a million letters took 3 s to tell apart, and a press among eight numbers of 100,000
  digits took 5 s.
