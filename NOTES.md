# Notes

## Open questions
- Should a second header that stray quotes have taken into a cell stop the file? The rule for rows of several lines would only refuse its line. It does stop the file if it names every required column and its columns differ, since the rows below would be misread, which breaks rules 2 and 8. So a note with such a line stops the file too.

## Rules that must always hold
1. When a stage switches, the temperature rises carry over unchanged, also where it changes the rated rise. Only their rates change.
2. I'm never allowed to run past the time at which the hot spot or the top oil first reaches its limit.
3. A unit's stages are accepted only if their switching loads strictly increase and every exponent is within its bounds. That stays so when I move a switching point.
4. A plot's time grid starts at zero, is evenly spaced in whole seconds, and includes the moment each stage engages.
5. The curve and the figures on the screen are for the unit and the settings on the screen, never for earlier ones.
6. No unit in the fleet file goes missing or is given another's figures, short of the limits that README.md gives. If one can't be used, I'm told why.
7. Moving a switching point, or taking a stage out of service, never shows me a longer duration or more load than the file's stages, all in service, without telling me so.
8. Every whole percent from 100 up to a most load that I'm shown is allowed the needed time, and the next, if any, isn't.
9. I'm never allowed to spend more life than my budget.
10. The ratings table and its file hold each match exactly once, with the most load that its own study gives.
11. A stage that's out of service never cools its unit.
12. Putting every stage back gives me exactly the figures that I'd have had if none had been out.
13. No MVA that I'm shown, or that's saved, is above the load that it stands for.
14. A saved row names exactly the stages that were out when it was rated.

## Other rules
- Times are counted from when the load starts to climb, and not from when it passes nameplate.
- The allowed duration is the last whole second before the hot spot or the top oil reaches its limit, so it's rounded down. It's "no time" if either starts there. With a budget, it's also no later than the last whole second when the life lost, unrounded, is within that.
- A stage engages at the first whole second when the load is at or above its switching load. One that was running at the earlier load is "already on". None switches off.
- A stage's rated top-oil rise changes where the oil is heading from the moment it engages. The starting temperatures use the rise of the last stage that's already on.
- "A stage stays off, so it may run hotter" shows only if a stage with four words stays off, which one that's "not counted" does at any load. A fifth word that repeats the rise before it counts as a fifth word.
- Each second is heated at the load that it ends with, which errs on the hot side.
- The loss of life is all the aging up to the allowed duration, with normal aging not subtracted and the cooling afterward not added. It assumes thermally upgraded paper, which lasts 180,000 hours at 110 °C.
- The temperatures in the result are those at the allowed duration.
- The plot shows both rises over the ambient air, so changing the ambient moves the limits and the mark, and not the rises. It goes on past the allowed duration as if the overload did. A limit below the ambient isn't drawn.
- A change that would leave a setting's range, or make a stage meet its neighbor, is refused whole.
- A stage that's "not counted" can be taken out too, if it has five words. `o` on a setting that isn't a stage doesn't even clear the reason for a refused change.
- The warning that the file's stages allow less compares the two at the same proposal. "No time" is shorter than 0:00:00, and a tie doesn't warn. It stands above the duration, so that no window shows that without it.
- The file's most load shows beside one that moved stages, or stages that are out, have raised, even if the file's is "none", and it has its own mark. A window that's too narrow for both shows neither. "None" is never marked.
- In a window of 80 by 24, every figure and warning is whole and in sight, except that the settings scroll if a unit has more than five stages. A moved stage loses the word "Stage" if that makes room for its filed load.
- The proposal carries over to the next unit that's opened. Moved switching points don't. A unit that's opened from the table sets Overload, which carries over too.
- Overload is no part of a table's proposal, so changing it doesn't rework the table. Leaving a unit with other stages out than it had reworks all of it. A reworked table keeps the same unit selected.
- A table lists nothing until it's finished. Until then Enter does nothing, and `s` says that it can't save yet. Enter does nothing on a refused unit.
- From a unit that was opened in the table, Esc returns to the table and `/` to the search.
- In a saved table, `needed_minutes` is the setting, even if the climb is longer. Lines end in LF.
- What's typed in full comes first in the search: a serial, alone or with its station, then a station alone, and then a serial among other words.
- A station's name is cut short if that keeps the serial and the rating in sight.
- Two rows may have the same station and serial. Both are listed, with their line numbers.
- A ragged row's station or serial is blank if the row is too short to have it. A line of nothing but spaces is a row of one cell.
- A line of a refused row that has only its opening or closing quote isn't blank, so it's listed, with no name.
- A quote may follow a byte-order mark at the start of any line.
- A file that isn't well-formed CSV, apart from ragged rows, or that lacks or repeats a column that's used, or has no units ends the program with exit code 1.
