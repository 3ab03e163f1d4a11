# Cooling Stage Allowance Viewer

This terminal program is for utility engineers who are asked to carry extra load through a heat wave. It reads a file of power transformers, and shows how long each can run above its nameplate rating, and the most load that it can carry for a needed time. You can see what a hotter day or a failed fan would change, and save a table of ratings for the whole fleet.

It works out the temperatures at every second for 24 hours, by the exponential model of IEEE C57.91, clause 7. Some of its rules are [proved](#whats-proved), and the rest are [only tested](#whats-only-tested). Read its [limits](#limits) before you rely on a figure.

## From a fleet file to a saved table
The fleet file is CSV, with a row for each transformer, or unit. The demo, demo/fleet.csv, begins like this:

```text
station,serial,rating_mva,top_oil_rise,hot_spot_rise,loss_ratio,winding_exponent,winding_minutes,hot_spot_limit,oil_exponent,oil_minutes,stages
Alder Creek,WE-20417,40,50,25,4.5,0.8,6,140,0.8,180,fan 80 0.85 150; fan 100 0.9 120; pump 120 1.0 90
```

That's a 40 MVA unit whose windings' hot spot must stay below 140 °C. Its last cell lists its cooling stages: two fans and a pump, which switch on at 80, 100 and 120 % of its rating.

Build the program and open the demo, in a window of at least 80 columns by 24 rows:

    stet build
    tmp/main demo/fleet.csv

**1. Type `alder`, and press Enter.** That searches the stations and serials, and opens a study of the best match:

```text
 Alder Creek  WE-20417  40 MVA
Rise K  ⠒⠒ hot spot  ⠒⠒ top oil  ⠂⠂ limit  ┊ stage on                      °C
 120 ┤  ┊    ┊   ┊                                   ┃         ⢀⣀⣀⣀⣀⣀⣀⣀⣀⣀├ 155
     │⠁⠁⠁⠁⠁⠁⠁⠁⠁⠁⠁⠁⠁⠁⠁⠁⠁⠁⠁⠁⠁⠁⠁⠁⠁⠁⣁⣁⣁⣁⣁⣁⡥⠥⠥⠥⠥⠥⠥⠗⠓⠓⠓⠓⠓⠓⠓┃⠉⠉⠉⠉⠉⠉⠉⠉⠉⠉⠁⠁⠁⠁⠁⠁⠁⠁⠁│
  80 ┤  ┊    ┊   ┊  ⢀⣀⣠⠤⠴⠒⠒⠚⠉⠉⠉⠉⠁                    ┃                ⢀⣀⣀├ 115
     │  ┊ ⢀⣀⣀⣀⠤⠤⠴⠒⠚⠉⠉              ⣀⣀⣀⣀⣀⣀⣠⠤⠤⠤⠤⠤⠤⠤⠴⠒⠒⠒┃⠒⠒⠒⠒⠒⠋⠉⠉⠉⠉⠉⠉⠉⠉⠉⠉⠉  │
  40 ┤⣉⣉⣉⣉⣉⣀⣀⣀⣀⣀⣀⣀⡤⠤⠤⠤⠤⠴⠒⠒⠒⠒⠒⠋⠉⠉⠉⠉⠉⠁                 ┃                   ├ 75
     │  ┊    ┊   ┊                                   ┃                   │
   0 ┤  ┊    ┊   ┊                   allowed 1:25:57 ┃                   ├ 35
     └┬─1────2┬──3────┬───────┬────────┬───────┬───────┬────────┬───────┬┘ h:mm
     0:00    0:15    0:30    0:45     1:00    1:15    1:30     1:45    2:00
 Most load: 124 %, 49.6 MVA
╭ Proposal ────────────────────────────────────────╮╭ Result ──────────────────╮
│ Ambient                   35 °C                  ││ Allowed: 1:25:57         │
│ Overload                  140 %  56.0 MVA        ││ Hot spot 140.0 of 140 °C │
│ Load before                70 %  28.0 MVA        ││ Top oil 97.2 °C          │
│ Load climbs for          30 min                  ││ Life lost: 0.0041 %      │
│ Life budget                none                  ││ 7.3 h of normal life     │
│ Needed for                 4:00                  ││                          │
│ Stage 1 fan                80 %  on at 0:04:18   ││                          │
│ Stage 2 fan               100 %  on at 0:12:52   ││                          │
│ Stage 3 pump              120 %  on at 0:21:26   ││                          │
╰──────────────────────────────────────────────────╯╰──────────────────────────╯
↑↓ choose  ←→ change  Shift ←→ by 10  o stage out  Esc find another  q quit
```

The proposal is that on a day of 35 °C, the load climbs from 70 % to 140 % in 30 minutes, and stays there. The unit is allowed that for 1:25:57, when its hot spot is about to reach its limit. The most that it can carry for the four hours that are needed is 124 %.

**2. Press Esc to return to the search, and then Tab.** That rates every match. With nothing typed, it would rate the whole fleet.

```text
Station and serial                     Most load     MVA  Limited by   Line
Alder Creek  WE-20418                     121 %     48.4  hot spot        3
Alder Creek  WE-20417                     124 %     49.6  hot spot        2
```

**3. Press `s` to save the table, and `q` to quit.** The current folder now has ratings.csv:

```text
station,serial,line,most_percent,most_mva,limited_by,note,ambient,load_before,climb_minutes,needed_minutes,life_budget
Alder Creek,WE-20418,3,121,48.4,hot spot,,35,70,30,240,
Alder Creek,WE-20417,2,124,49.6,hot spot,,35,70,30,240,
```

The demo also has one faulty row, Willow Bend, so you'll see a message that line 14 is refused. To make a proved and tested copy for others, run `stet release -o out/allowance`, which takes a few minutes.

## The fleet file
The file has to be UTF-8, and the program never changes it. Headings are read in any case and any order, and other columns are ignored. Every number in this table has to be above 0.

| Column | What it holds |
|-|-|
| `station`, `serial` | Text that isn't blank |
| `rating_mva` | The nameplate rating, up to 10,000 |
| `top_oil_rise` | The rise over ambient at nameplate load with every stage off, up to 200 K |
| `hot_spot_rise` | The rise over the top oil at nameplate load, up to 200 K |
| `loss_ratio` | Load loss at nameplate divided by no-load loss, up to 1,000 |
| `winding_exponent`, `winding_minutes` | The exponent m, from 0.6 to 1, and the winding's time constant |
| `hot_spot_limit` | Up to 250 °C |
| `top_oil_limit` | Up to 250 °C. If it's blank, or the file has no such column, the top oil has no limit |
| `oil_exponent`, `oil_minutes` | The exponent n, from 0.6 to 1, and the oil's time constant, with every stage off |
| `stages` | Blank, or a list such as `fan 80 0.9 150; pump 120 1.0 90` |

A stage has four words: `fan` or `pump`, its switching load (0 to 300 % of nameplate, with up to two decimals), and the oil's exponent and time constant once it's on. The switching loads have to strictly increase.

A fifth word, as in `fan 80 0.85 150 68`, is the top-oil rise at nameplate load once the stage is on. It has to be above 0, and no higher than the rise before it. A four-word stage keeps the rise before it, so it gets no credit for its cooling. Maple Flats in the demo has five words for each stage.

A row that breaks a rule, or has too few or too many cells, is refused, and the rest of the fleet still opens. The search shows the reason, which is also printed to standard error. A fault in the whole file stops it, and the program then ends with a message and exit code 1.

## Studying a unit
Up and Down choose a setting. Left and Right change it by one step, or by ten with Shift. Esc goes back, `/` goes to the search, and `q` quits.

| Setting | What it is | Range |
|-|-|-|
| Ambient | The air's temperature | -60 to 60 °C |
| Overload | The load that's proposed | 100 to 300 % |
| Load before | The steady load until then | 0 to 100 % |
| Load climbs for | How long the load takes to climb, in a straight line | 0 to 720 minutes |
| Life budget | The most aging that you'll accept | None, or 1 to 1,000 hours of normal life |
| Needed for | How long the most load has to last, from the start of the climb | 0:15 to 24:00, in steps of 15 minutes |
| Each stage | Its switching load, until you leave the unit | 0 to 300 %, between its neighbors |

**The allowed duration** is the last whole second before the hot spot or the top oil reaches its limit, or the life budget is overspent. The plot marks it, and draws the hot spot's limit dotted and the top oil's dashed.

**The most load** is the highest whole percent, up to 300, such that every whole percent from 100 up to it is allowed the needed time. It's "none" if 100 % falls short. If the climb is longer than the needed time, it's needed instead, and the setting says so. A heavier load may be allowed longer because it starts a pump, but a real load may land lower, where the pump stays off. So for 24:00, MF-1 in the demo is rated 116 %, though 120 % is allowed all day.

**To take a stage out of service,** choose it and press `o`, and press `o` again to put it back. It then never runs, even at the load before. Each stage's figures assume that those before it are running, so any later stage is "not counted", and stays off too. Switching points still move as usual. The stage is out for that row of the file alone, until you put it back or quit. A four-word stage can't be taken out, since the file doesn't say how much cooling would be lost.

There are two kinds of warning:
- **The unit may run hotter than the model** if a four-word stage stays off. The result says so, and a most load at which that happens is marked with a `*`.
- **Less cooling can buy time in this model.** So each study is compared with "the file's stages", which are the stages as the fleet file has them, all in service, at the same proposal. If your changes allow longer, the result says so, as in "The file's stages allow only 1:25:57". If they raise the most load, the file's shows beside it, as in "129 %*, 51.6 MVA (file's 124 %)".

## The table of ratings
The table uses the current proposal and the file's stages, less any that are out of service, which it names under their unit. If an outage raises a most load, the file's shows beside it. Refused units come first, then "none", then the lowest percent, and ties go by line. "Limited by" is what ends the first percent that falls short: `hot spot`, `top oil` or `life`, and the first of those on a tie. It's blank at 300 %.

A thousand units take about a second, or five with a 12-hour climb. Meanwhile the screen shows how many are done, and Esc returns to the search. Enter opens the selected unit at its most load, or at 100 % for "none". Esc from there returns to the table, which is reworked if you've changed its proposal or which stages are out.

`s` saves a finished table, in its order. It never replaces a file, but takes the first free name of ratings.csv, ratings-2.csv and so on. The screen gives the name, or why it failed, and a failure leaves no partial file.

Every saved row repeats the proposal, with a blank for no budget. The percent and MVA are blank for "none" or a refused unit, whose `note` is `refused: ` and the reason. Any other note has those of these that apply, in this order, with a semicolon and a space between them:
- It names the stages that were out when the unit was rated, as in `stages 1, 3 out of service`, even if the most load is "none".
- It says `a stage stays off` where the screens mark the most load with a `*`.
- It says `the file's stages give 124 %` if the outage raised the most load, and adds ` with a stage off` if that figure is marked.

## What's proved
The proofs start from a unit that has been read, and end at the figures that are worked out for it. So for every rule below, three things are only tested:
- The formulas for heating and aging are only tested. A proof about a temperature or a loss of life is about the figure that the program computes, at each whole second.
- Reading the file is only tested, including that no row is missed, and that its numbers, stages and line reach the right unit.
- What each key does, and what reaches the screen or a saved table, are only tested, including every warning, mark and MVA.

The program isn't proved free of panics, so an index or a sum that the compiler can't prove safe is checked as it runs. The range of each number in the fleet file, including every exponent's bounds, is checked as the file is read.

**The allowed duration**
- It ends at the last second before the hot spot or the top oil reaches the unit's limit, or the life budget is overspent. It's "no time" if either starts at its limit, and "at least 24 h" only if none of the three happens in that time.
- A study's curve, allowed duration, loss of life and most load are always for its unit and its current settings. The most load doesn't depend on Overload.
- Whenever moved stages or outages give more time or load than the file's stages, all in service, the study also has the file's figure to warn with. Otherwise it has none.

**The most load**
- That every percent up to the most load is allowed the needed time is **not proved**. Nearly all of them are passed by a quick estimate that's meant to err on the hot side, and that it does is only tested. It's proved for any percent that the estimate doesn't pass.
- The next percent falls short, and so does 100 % if the most load is "none". Which limit is named for that is only tested.
- A finished table lists each match exactly once, with the most load that its own study gives, and with the file's too if that's lower. It's for the current proposal and outages when it starts, and whenever you return from a unit, and each row carries the outage that it was rated with. Putting that into words is only tested. The rows' order is only tested.

**MVA**
- The number of tenths that's worked out from a rating's digits and a percent is never above that load, nor a whole tenth below it. Getting the digits, and writing the figure, are only tested.

**Stages**
- The rises carry over when a stage switches: every second starts from exactly the rises that the one before ended with. That they then change only gradually rests on the formula for heating.
- A stage's moment is the first whole second when the load reaches its switching load. That the curve switches to its constants at that moment is only tested.
- A list of well-formed stages is accepted exactly when its switching loads strictly increase, and they still do after one is moved. No accepted stage has an exponent outside its bounds.
- No stage has a higher rated rise than the stage before it, and a four-word stage keeps the same rise. That the first is held to `top_oil_rise` is only tested.

**Stages that are out of service**
- A stage that's out never cools its unit, since every figure is worked out with only the stages before the first that's out. Less cooling can still buy time in this model, which is why there's a warning.
- Taking a stage out or putting it back changes no other stage's service, and no setting. It's refused for a four-word stage, and for no other.
- With every stage back, a study has the figures of one that never had any out.
- An outage is kept for its own line of the file alone, and is there again when you open that unit from the search.

**The plot**
- The curve has a point for every second from 0 to 24 hours. The plot's time axis is evenly spaced, to within a column, and includes the allowed duration and each stage's moment.
- Each stage that engages is marked for its own moment. No other is marked, nor any that's out of service or not counted.

**Searching, changing and saving**
- Every row that was read is listed at first. Opening one from the search studies that row's unit, under its name and with the last proposal. What a search matches, in what order, and which unit opens from the table, are only tested.
- A change to a setting is refused, and changes nothing, exactly when it would leave the setting's range or make a stage meet or pass its neighbor. Otherwise it changes that one setting by the amount asked.
- Saving touches files only by one library call, which is meant to write a whole new file or none. That it does, and the choice of the name, are only tested.

## What's only tested
- The rises at every second, the allowed duration and the loss of life are compared with a separate integration of the model's equations, for generated units, proposals and outages. That comes from the same reading of the loading guide, and nothing is compared with a real transformer.
- The most load of generated units is compared with a full study of every percent. The quick estimate has to refuse one second more than is allowed, and a limit that's only just touched.
- The MVA of generated ratings is compared with exact arithmetic, at every percent.
- Generated tables are compared with each match's own study, and their files are read back. Saving is tried with names that are taken, a full or failing disk, and several saves at once.
- Generated plots are read back from their cells, at sizes up to 400 by 80, and every axis, dot and mark has to be where it belongs.
- After generated keys, the whole screen has to match a fresh study of what was asked for, with just the right warnings. At 80 by 24 nothing is cut short, and the plot has at least 8 rows. No smaller window that was tried shows a longer duration or a higher most load without the file's.
- Generated units read back from the fleet file unchanged, and every row is listed. Other columns, misnamed oil limits, ragged rows, joined files and pairs of stray quotes are tried too, short of the limits below.
- In generated fleets of lookalike names, a station or a serial that's typed in full comes first. From 60 columns, a long station name doesn't hide a serial of up to 18 characters.
- A script drives the built program on a terminal with 100,000 units, takes a pump out, and saves tables.

## Limits
### The figures
- The loss of life and the life budget stop at the allowed duration, so they leave out the aging while the unit cools afterward.
- A most load's `*` speaks for that load alone. A stage may stay off at a lower load without it.
- Every MVA that's worked out from a percent is rounded down to a tenth, so 123 % of 2.5 MVA shows as 3.0, and an exact tenth stays as it is. A rating is read to about 16 digits, and any further ones are rounded to the nearest.

### The screens and a saved table
- A window under 80 by 24 may hide a warning. At 80 by 24, the settings scroll if a unit has more than five stages.
- The search ignores case and accents, but it tells ß from ss, and curly punctuation from plain.
- A saved table can't name an outage that you haven't entered, or one that began after it was saved.
- Names are saved exactly as the fleet file has them, so a spreadsheet may take one such as `=1+1` for a formula.

### Slips in the fleet file
**A file that's cut short isn't always caught,** since the file doesn't count a unit's stages. If it's cut just after a stage, the later ones are missing, and the allowed duration may be too long. The same goes for a cut partway through a stage's last number, which can turn a rise of 50 into 5.

**A misnamed oil limit stops the file** if there's no `top_oil_limit` column and a heading contains both "oil" and "limit". That goes for `coil_limit` too, so rename it, or add a blank `top_oil_limit` column. A heading that lacks either word, such as `Max oil temp`, is ignored, and so are limits in another column beside a `top_oil_limit` one.

**A second header, from joining two files, stops the file** unless it has the same used columns in the same places, in which case it's refused alone. It's known by having both `serial` and `rating_mva` among its cells, in any case and with or without a byte-order mark, and it's held to the rules for the first. One that stray quotes have taken into a cell counts if it names every required column. A joined file is read by the first header if it has no header of its own, has another name for either of those two columns, or has one of them run into the last cell of a file with no final line ending.

**A lone stray quote stops the file, but two of them,** such as ditto marks, join the lines between them into one row. So a row of several lines is refused if it has too few or too many cells, or if any cell has both a line break and a comma. That refuses some honest notes too, though other line breaks are allowed. Each of its lines that isn't blank is listed, with what to remove. In the header, a cell with both stops the file. So does a swallowed row, which is known by a number and at least ten cells after the header's line break, where no row is as wide as the header. These aren't caught:
- Two lines may make exactly one whole row, where one quote opens the last cell of the first and the other closes the first cell of the second. The second unit is then missing, and the first may have its figures. Lines of one cell between them are lost too.
- A row that the header swallows in that way isn't listed, if it doesn't meet the test above.
- Rows that are parted by a lone CR between two stray quotes are read as one, since only LF or CR LF ends a line.

**A refused line may be listed under the wrong name,** which is whatever stands in its station and serial positions. That happens if a refused note comes before those columns, for instance, so go by the line number.
