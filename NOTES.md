# Notes

## Rules that must always hold
1. When a stage switches, the temperature rises carry over unchanged, also where it changes the rated rise. Only their rates change.
2. I'm never allowed to run past the time at which the hot spot or the top oil first reaches its limit, or to spend more life than my budget.
3. A unit's stages are accepted only if their switching loads strictly increase and every exponent is within its bounds. That stays so when I move a switching point.
4. A plot's time grid starts at zero, is evenly spaced in whole seconds, and includes the moment each stage engages.
5. The curve and the figures on the screen are for the unit and the settings on the screen, never for earlier ones.
6. No unit in the fleet file goes missing or is given another's figures, short of the limits that README.md gives. If one can't be used, I'm told why. So a whole second header with other columns stops the file, even inside a quoted cell.
7. Moving a switching point, or taking a stage out of service, never shows me a longer duration or more load than the file's stages, all in service, without telling me so.
8. Every whole percent from 100 up to a most load that I'm shown is allowed the needed time, and the next, if any, isn't.
9. The ratings table and its file hold each match exactly once, with the most load that its own study gives. A saved row names exactly the stages that were out when it was rated.
10. A stage that's out of service never cools its unit, and putting every stage back gives me exactly the figures that I'd have had if none had been out.
11. No MVA that I'm shown, or that's saved, is above the load that it stands for.

## Other rules
**The heating**
- Times are counted from when the load starts to climb, and not from when it passes nameplate.
- Each second is heated at the load that it ends with, which errs on the hot side.
- A stage that was running at the load before is "already on", and the starting temperatures use the rated rise of the last such stage. Any other's rated rise changes where the oil is heading from the moment it engages. No stage switches off.
- The loss of life is all the aging, with normal aging not subtracted, and it's held to a budget unrounded. It assumes thermally upgraded paper, which lasts 180,000 hours at 110 °C.

**A unit's study**
- The temperatures in the result are those at the allowed duration.
- The plot shows both rises over the ambient air, so changing the ambient moves the limits and the mark, and not the rises. It goes on past the allowed duration as if the overload did. A limit below the ambient isn't drawn.
- "A stage stays off, so it may run hotter" is only for a stage with four words. A fifth word that repeats the rise before it counts as a fifth word.
- A stage that's "not counted" can be taken out too, if it has five words. `o` on a setting that isn't a stage doesn't even clear the reason for a refused change.
- In a comparison with the file's stages, "no time" is shorter than 0:00:00, "none" is lower than any percent, and a tie doesn't warn. The file's most load has its own mark, and "none" is never marked.
- The warning that the file's stages allow less stands above the duration, so that no window shows that without it. A window that's too narrow for both most loads shows neither.
- In a window of 80 by 24, every figure and warning is whole and in sight. A moved stage loses the word "Stage" if that makes room for its filed load.
- The proposal carries over to the next unit that's opened, and so does the Overload that the table opens a unit at.

**The search and the table**
- What's typed in full comes first in the search: a serial, alone or with its station, then a station alone, and then a serial among other words.
- A station's name is cut short if that keeps the serial and the rating in sight.
- A table lists nothing until it's finished. Until then Enter does nothing, and `s` says that it can't save yet. Enter does nothing on a refused unit.
- A table is reworked whole, and keeps the same unit selected. Changing Overload doesn't rework it.
- In a saved table, `needed_minutes` is the setting, even if the climb is longer. Lines end in LF.

**The fleet file**
- Two rows may have the same station and serial. Both are listed, with their line numbers.
- A refused line's station or serial is blank if the line is too short to have it. A line of nothing but spaces is a row of one cell, and a line that has only a refused row's opening or closing quote is listed too.
- A quote may follow a byte-order mark at the start of any line.
- A file is stopped if it isn't well-formed CSV, apart from ragged rows, or lacks or repeats a column that's used, or has no units. The message for a misnamed oil limit gives that heading and the right one, and the one for a second header gives its line.
