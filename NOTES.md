# Notes

## Open questions
- **When does a shift end?** The spec doesn't say. Here it ends when a supervisor, or a timer such
  as cron, runs `new-shift`. Restarting the screen doesn't end it, and nor does the clock.
- **Should a bin that moves during a shift show at once?** Here it doesn't. Every change to the
  stock file waits for the next shift.

## Rules that must always hold
1. Every item is under exactly one button at each step, and the buttons are in alphabetical order.
2. Labels never overlap, and the label that my item's name falls under is on the button that leads
   to it.
3. The buttons are divided by demand, so what we pick most is fewest presses away.
4. The same presses reach the same item for the whole shift, even after a restart.
5. I'm shown all of my item's bins, and no other item's.
6. Each lookup counts once, toward the next shift's menu.
