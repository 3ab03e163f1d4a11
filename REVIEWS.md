# Reviews

## 2027-01-07, of commit 8348827
**No bug was found.** The built program was driven on a real terminal.

### What was tried
- **Figures.** 300 random units, under 12 proposals and with random stages out, were compared with a separate model of the same equations. They agreed exactly on the allowed duration, the warning about the file's stages, and each saved most load, cause, mark and note.
- **Fleet files.** A byte-order mark, CR LF, Latin-1, two files joined, ditto and inch marks, line breaks and control codes in names, odd numbers, files cut short, a link and a pipe.
- **Search.** Accents, other alphabets, punctuation, lookalike serials and pasted text.
- **Screens.** High and low values of each setting, eleven stages with both warnings at 80 by 24, outages across the search and the table, and 7,200 random keys in windows of random sizes.
- **Saving.** Names taken by the fleet file, a folder and a dangling link, two viewers saving at once, and a folder that had been removed.
- **Size.** A table of 5,000 units took 8 s, or 41 s with a 12-hour climb, a budget and 24:00 needed.

### For the owner to decide
None of these breaks a stated rule, but each could hurt a user. The worst are first. They use the demo and the first proposal unless they say otherwise.

1. **Should a file whose last row has no line ending bring a warning?** One that ends in MF-1's row less its last digit, so that the pump's rise of 50 is 5, opens with no warning. It's allowed "at least 24 h" instead of 0:49:57, and rated 181 % instead of 123 %. README.md names this gap.
2. **Should a heading that's nearly `top_oil_limit` be reported?** With a limit of 95, MF-1 is rated 103 %. If the column is headed `Top Oil Limit`, it's ignored without a word, and MF-1 is rated 123 %, which takes its oil to 105.2 °C. A slip in any other heading that's used stops the file.
3. **Should a most load's MVA be rounded down?** With a `rating_mva` of 2.5, MF-1's most load is 123 %, which is 3.075 MVA. The study, the table and the saved file all say 3.1. That's exactly 124 %, which is allowed only 3:35:17 of the 4:00 that's needed. The excess is at most 0.05 MVA, so it matters only for small units.
4. **Should a saved table name the stages that are out?** With its pump out, MF-1 is saved as `119,47.6,hot spot` with a blank note. A reader can't tell that from a healthy unit, or whether a rating of 123 was made before the pump failed. NOTES.md asks this too.
5. **Should the mark cover the loads below a most load?** WE-20417 is rated 124 % with no mark, which vouches for every percent from 100 up. Yet its own study at 119 % warns that it may run hotter, since its four-word pump stays off.
6. **Should a life budget count the aging while the unit cools?** With a budget of 5 h, WE-20417 is allowed 1:16:41. By the separate model it loses about 1.1 h more in the next four hours, even if the load drops straight back to 70 %. README.md names this gap.
7. **Should quitting ask first while stages are out?** Esc three times from a study goes back, clears the search and quits, which forgets every outage.
8. **Should "A stage stays off" stand above the duration?** At 80 by 8, WE-20417 at 119 % shows "at least 24 h" with that warning out of sight.
9. **Should a saved name be kept from running as a formula?** A station of `=1+1` is saved just so. NOTES.md names this gap.
10. **Should a good row be refused for its note?** A quoted note whose second line lists 13 readings with commas gets its unit refused for "a stray quote", and adds a refused unit named for the first two readings. NOTES.md gives this rule.
