# Reviews

## 2027-01-07, second review, of commit 7d857d2
**One bug was found.** The built program was driven on a real terminal, where the review below hadn't looked. Its ten questions still stand.

### The bug: two ditto marks and a short row give a unit another's figures, and hide that other
Both rows have a ditto mark under `maker`, a column that isn't used. Dry Fork has no stages, and lacks its last comma.

```text
station,serial,maker,rating_mva,top_oil_rise,hot_spot_rise,loss_ratio,winding_exponent,winding_minutes,hot_spot_limit,oil_exponent,oil_minutes,stages
Dry Fork,MC-00931,",10,55,20,3,0.8,4,130,0.8,180
Cedar Point,AB-55102,",187,36,28.6,4.87,1.0,5,140,0.8,240,fan 60 0.9 180; pump 85 1.0 105
```

**The right answer** is to list both units, and refuse Dry Fork at least, with a reason. NOTES.md's rule 6 says that no unit goes missing. README.md says that a row with too few cells is refused, and that "two stray quotes can't hide a row". Either slip alone is caught: with the comma put back, both rows are refused for a stray quote.

**The program** lists only Dry Fork, and accepts it with all of Cedar Point's figures. The 10 MVA unit opens as 187 MVA, and its most load is 132 %, **246.8 MVA**, where its own is 129 %, 12.9 MVA. Tab and `s` save `Dry Fork,MC-00931,2,132,246.8,hot spot,,35,70,30,240,`. Cedar Point isn't listed or saved. Nothing is refused, and standard error is empty.

A unit is also lost in these ways:
- **The second row is the short one.** Add a last column `note` to the demo's header. The rows are the demo's Cedar Point with `,"` after it, and then `Dry Fork,MC-00931,10,55,20,3,0.8,4,130,0.8,180,"`. Cedar Point is accepted, and Dry Fork is gone without a word.
- **The quotes are in different columns, and a row is far too short.** Under the header above, the rows are `Dry Fork,MC-00931,",10,55` and then `Cedar Point",AB-55102,x,187,` with the rest as above. Dry Fork is refused for having 15 cells, and Cedar Point is never mentioned.

NOTES.md's line on how joined rows are recognized lets all three through, so it's at odds with rule 6.

### What else was tried
- **Fleet files.** 12,000 copies of the demo, damaged with quotes, line endings, byte-order marks, NULs and huge numbers, were read or turned away with no panic. Their figures weren't checked. Also a file that's replaced while it's open, and two files joined whose columns differ in order.
- **Search.** 38 searches in Greek, Turkish, Polish, German, Vietnamese, Korean and others, with decomposed accents and typographic punctuation.
- **Keys.** A whole session in one burst, a paste into a study, modifier keys, the mouse, and a window of 300 by 90.
- **The table.** Paging through 300 rows, of which 100 were refused, and taking stages out from it. Enter opened the highlighted unit, which was still selected after each rework.
- **Size.** With a 12-hour climb, a budget and 24:00 needed, a key took about 20 ms, or 36 ms with 500 stages. A table of 30,000 units took 37 s, and was saved whole past 500 taken names. A folder that can't be written gave its reason.

### For the owner to decide
1. **Should a second header with its columns in another order stop the file?** Join two files, where the second swaps `winding_minutes` and `oil_minutes`. Its header is refused as a unit ("rating_mva: must be a number"), but its rows are read by the first header. WE-20417 is then allowed 2:27:56 instead of 1:25:57, and rated 129 % instead of 124 %, with no warning of its own.
2. **Should the search treat more spellings as the same?** `GROSSENHAIN` doesn't find Großenhain, nor `großröhrsdorf` GROSSRÖHRSDORF, though those are their usual capitals. `o'fallon` doesn't find O’Fallon with a curly apostrophe, nor `winston-salem` a name with an en dash.
3. **Should the plot say "no time" when the result does?** For a unit that starts past its limit, it says "allowed 0:00:00", which NOTES.md counts as longer.

## 2027-01-07, of commit 8348827
**No bug was found.** The built program was driven on a real terminal.

### What was tried
- **Figures.** 300 random units, under 12 proposals and with random stages out, were compared with a separate model of the same equations. They agreed exactly on the allowed duration, the warning about the file's stages, and each saved most load, cause, mark and note.
- **Fleet files.** A byte-order mark, CR LF, Latin-1, two files joined, ditto and inch marks, line breaks and control codes in names, odd numbers, files cut short, a link and a pipe.
- **Search.** Accents, other alphabets, punctuation, lookalike serials and pasted text.
- **Screens.** High and low values of each setting, eleven stages with both warnings at 80 by 24, outages across the search and the table, and 7,200 random keys in windows of random sizes.
- **Saving.** Names taken by the fleet file, a folder and a dangling link, two viewers saving at once, and a folder that had been removed.
- **Size.** A table of 5,000 units took 8 s, or 41 s with a 12-hour climb, a budget and 24:00 needed.

### For the owner to decide
None of these breaks a stated rule, but each could hurt a user. The worst are first. They use the demo and the first proposal unless they say otherwise.

1. **Should a file whose last row has no line ending bring a warning?** One that ends in MF-1's row less its last digit, so that the pump's rise of 50 is 5, opens with no warning. It's allowed "at least 24 h" instead of 0:49:57, and rated 181 % instead of 123 %. README.md names this gap.
2. **Should a heading that's nearly `top_oil_limit` be reported?** With a limit of 95, MF-1 is rated 103 %. If the column is headed `Top Oil Limit`, it's ignored without a word, and MF-1 is rated 123 %, which takes its oil to 105.2 °C. A slip in any other heading that's used stops the file.
3. **Should a most load's MVA be rounded down?** With a `rating_mva` of 2.5, MF-1's most load is 123 %, which is 3.075 MVA. The study, the table and the saved file all say 3.1. That's exactly 124 %, which is allowed only 3:35:17 of the 4:00 that's needed. The excess is at most 0.05 MVA, so it matters only for small units.
4. **Should a saved table name the stages that are out?** With its pump out, MF-1 is saved as `119,47.6,hot spot` with a blank note. A reader can't tell that from a healthy unit, or whether a rating of 123 was made before the pump failed. NOTES.md asks this too.
5. **Should the mark cover the loads below a most load?** WE-20417 is rated 124 % with no mark, which vouches for every percent from 100 up. Yet its own study at 119 % warns that it may run hotter, since its four-word pump stays off.
6. **Should a life budget count the aging while the unit cools?** With a budget of 5 h, WE-20417 is allowed 1:16:41. By the separate model it loses about 1.1 h more in the next four hours, even if the load drops straight back to 70 %. README.md names this gap.
7. **Should quitting ask first while stages are out?** Esc three times from a study goes back, clears the search and quits, which forgets every outage.
8. **Should "A stage stays off" stand above the duration?** At 80 by 8, WE-20417 at 119 % shows "at least 24 h" with that warning out of sight.
9. **Should a saved name be kept from running as a formula?** A station of `=1+1` is saved just so. NOTES.md names this gap.
10. **Should a good row be refused for its note?** A quoted note whose second line lists 13 readings with commas gets its unit refused for "a stray quote", and adds a refused unit named for the first two readings. NOTES.md gives this rule.
