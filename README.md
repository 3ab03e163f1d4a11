# Cooling Stage Allowance Viewer

Shows how long a power transformer can carry an overload, and the most that it can carry for a needed time. Type parts of a station or a serial, pick the unit, and see its top-oil and hot-spot rises, when each fan and pump stage engages, the allowed duration and the loss of life. It uses the exponential model of IEEE C57.91, clause 7, at every second for 24 hours. The load climbs in a straight line from a steady earlier load. The loss of life stops at the allowed duration, so it leaves out the aging while the unit cools afterward.

    stet release -o out/allowance
    out/allowance demo/fleet.csv

Type `alder` and press Enter:

```text
 Alder Creek  WE-20417  40 MVA
Rise K  ⠒⠒ hot spot  ⠒⠒ top oil  ⠂⠂ limit  ┊ stage on                      °C
 120 ┤  ┊    ┊   ┊                                   ┃         ⢀⣀⣀⣀⣀⣀⣀⣀⣀⣀├ 155
     │⠁⠁⠁⠁⠁⠁⠁⠁⠁⠁⠁⠁⠁⠁⠁⠁⠁⠁⠁⠁⠁⠁⠁⠁⠁⠁⣁⣁⣁⣁⣁⣁⡥⠥⠥⠥⠥⠥⠥⠗⠓⠓⠓⠓⠓⠓⠓┃⠉⠉⠉⠉⠉⠉⠉⠉⠉⠉⠁⠁⠁⠁⠁⠁⠁⠁⠁│
  80 ┤  ┊    ┊   ┊  ⢀⣀⣠⠤⠴⠒⠒⠚⠉⠉⠉⠉⠁                    ┃                ⢀⣀⣀├ 115
     │  ┊ ⢀⣀⣀⣀⠤⠤⠴⠒⠚⠉⠉              ⣀⣀⣀⣀⣀⣀⣠⠤⠤⠤⠤⠤⠤⠤⠴⠒⠒⠒┃⠒⠒⠒⠒⠒⠋⠉⠉⠉⠉⠉⠉⠉⠉⠉⠉⠉  │
  40 ┤⣉⣉⣉⣉⣉⣀⣀⣀⣀⣀⣀⣀⡤⠤⠤⠤⠤⠴⠒⠒⠒⠒⠒⠋⠉⠉⠉⠉⠉⠁                 ┃                   ├ 75
     │  ┊    ┊   ┊                                   ┃                   │
   0 ┤  ┊    ┊   ┊                   allowed 1:25:57 ┃                   ├ 35
     └┬─1────2┬──3────┬───────┬────────┬───────┬───────┬────────┬───────┬┘ h:mm
     0:00    0:15    0:30    0:45     1:00    1:15    1:30     1:45    2:00
 Most load: 124 %, 49.6 MVA
╭ Proposal ────────────────────────────────────────╮╭ Result ──────────────────╮
│ Ambient                   35 °C                  ││ Allowed: 1:25:57         │
│ Overload                  140 %  56.0 MVA        ││ Hot spot 140.0 of 140 °C │
│ Load before                70 %  28.0 MVA        ││ Top oil 97.2 °C          │
│ Load climbs for          30 min                  ││ Life lost: 0.0041 %      │
│ Life budget                none                  ││ 7.3 h of normal life     │
│ Needed for                 4:00                  ││                          │
│ Stage 1 fan                80 %  on at 0:04:18   ││                          │
│ Stage 2 fan               100 %  on at 0:12:52   ││                          │
│ Stage 3 pump              120 %  on at 0:21:26   ││                          │
╰──────────────────────────────────────────────────╯╰──────────────────────────╯
↑↓ choose  ←→ change  Shift ←→ by 10  o stage out  Esc find another  q quit
```

Up and Down choose a setting. Left and Right change it by 1, or by 10 with Shift. Esc or `/` goes back to the search, and `q` quits. The ambient can be from -60 to 60 °C, the overload from 100 to 300 %, the load before it from 0 to 100 %, and the climb from 0 to 720 minutes. The fleet file is never changed. At 80 by 24, the settings scroll if a unit has more than five stages. A window under 80 by 24 may hide a warning. The search ignores case and accents, but it tells ß from ss, and curly punctuation from plain.

In this model, less cooling can buy time. So whenever moved switching points or stages that are out of service allow longer than the file's stages, all in service, would at the same proposal, the result says so, as in "The file's stages allow only 5:32:57".

## A failed fan or pump
Choose a stage and press `o` to take it out of service, and `o` again to put it back. The curve, the result and the most load follow at once. Here is MF-1 in the demo at 125 %, where that cuts the allowed duration from 2:54:48 to 1:38:43, and the most load from 123 to 113 %:

```text
Stage 1 fan                80 %  on at 0:05:28
Stage 2 fan               100 %  out of service
Stage 3 pump              120 %  not counted
```

A stage that's out never runs, even at the load before. Each stage's figures assume that those before it are running, so the unit is worked out with only the stages before the first that's out, and a later one is "not counted". Neither kind is drawn on the plot, and both count as staying off. Their switching points move as usual.

A four-word stage can't be taken out, since the file doesn't say how much cooling would be lost. Give it a fifth word, as in [The fleet file](#the-fleet-file).

A stage stays out until you put it back or quit, for its own row of the file alone, and in the ratings table too. Moved switching points are forgotten when you leave the unit.

## Heat-wave ratings
**Life budget** is "none", or from 1 to 1,000 hours of normal life. The allowed duration then also ends at the last whole second when the life lost is within the budget, and the result reads as in "24.0 of 24 h of life". The plot, the other figures and the warning about the file's stages follow it. Like the loss of life, it leaves out the aging while the unit cools afterward.

**Needed for** runs from 0:15 to 24:00, in steps of 15 minutes, or ten steps with Shift. It counts from the start of the climb. If the climb is longer, that's needed instead, so that no load is rated without being reached, and the setting says so, as in "climb is 6:00".

**The most load** stands under the plot, whatever Overload is set to. It's the highest whole percent, up to 300, such that it and every whole percent from 100 up to it are allowed at least the needed time. It's "none" if 100 % falls short. A heavier load may be allowed longer because it starts a pump, but a real load may land lower, where the pump stays off. So needed for 24:00, MF-1 in the demo is rated 116 %, though 120 % is allowed all day.

```text
 Most load: 129 %*, 51.6 MVA (file's 124 %)  * a stage is off, may run hotter
```

It follows moved switching points and stages that are out, and if they raise it, the file's own shows beside it. A `*` marks a load at which a four-word stage stays off. The file doesn't say how much cooling is missing without that stage, so the unit may run hotter than the model does. A most load's mark speaks for that load alone, and a stage may stay off at a lower one without it.

Every MVA that's worked out from a percent is rounded down to a tenth, on each screen and in a saved table, and an exact tenth stays as it is. So 123 % of 2.5 MVA shows as 3.0. A rating is read to about 16 digits, and any further ones are rounded to the nearest.

### The table
Tab on the search screen rates every match, at the current proposal and with the file's stages, less any that are out of service:

```text
Station and serial                     Most load     MVA  Limited by   Line
Willow Bend  SI-49003                   refused                          14
  stage 2: its switching load must be above stage 1's
Granite Falls  HY-61544                   115 %    345.0  hot spot        8
Alder Creek  WE-20418                     121 %     48.4  hot spot        3
Maple Flats  MF-1                         123 %     49.2  hot spot       11
Alder Creek  WE-20417                     124 %     49.6  hot spot        2
Elm Street  SI-48820                      124 %     74.4  hot spot        7
```

"Limited by" is what ends the first percent that falls short: `hot spot`, `top oil` or `life`, and the first of those on a tie. It's blank at 300 %. Refused units come first, then "none", then the lowest percent, and ties go by line. A thousand units take about a second, or five with a 12-hour climb. Meanwhile it shows how many are done.

A unit's outage is named under its row, as in "stage 3 out of service". If that raises its most load, the file's own shows beside it.

Esc returns to the search, even before the table is finished. Enter opens the selected unit at its most load, or at 100 % for "none". Esc from there returns to the table, which is reworked if you've changed the ambient, the load before, the climb, the budget, the needed time or which stages are out.

`s` saves a finished table, in its order, to `ratings.csv` in the current folder. It never replaces a file, but takes the first free of `ratings-2.csv`, `ratings-3.csv` and so on. The screen gives the name, or why it failed, and a failure leaves no partial file.

```text
station,serial,line,most_percent,most_mva,limited_by,note,ambient,load_before,climb_minutes,needed_minutes,life_budget
Alder Creek,WE-20418,3,114,45.6,life,a stage stays off,45,70,30,240,24
```

Every row repeats the proposal, with a blank for no budget. The percent and MVA are blank for "none" or a refused unit. A refused unit's `note` is `refused: ` and the reason. Any other has those of these that apply, in this order, with a semicolon and a space between them:
- The stages that were out when it was rated, as in `stage 3 out of service` or `stages 1, 3 out of service`, even if the most load is "none".
- `a stage stays off`, where the screens mark the most load with a `*`.
- `the file's stages give 124 %`, if the outage raised the most load. That ends in ` with a stage off` where the screens mark it with a `*`.

The file can't name an outage that you haven't entered, or one that began after it was saved. Names are saved exactly as the fleet file has them, so a spreadsheet may take one such as `=1+1` for a formula.

## The fleet file
It's CSV in UTF-8, with a header and a row for each unit. The columns may be in any order, and others are ignored. Every number in this table has to be above 0.

| Column | What it holds |
|-|-|
| `station`, `serial` | Text that isn't blank |
| `rating_mva` | The nameplate rating, up to 10,000 |
| `top_oil_rise` | The rise over ambient at nameplate load with every stage off, up to 200 K |
| `hot_spot_rise` | The rise over the top oil at nameplate load, up to 200 K |
| `loss_ratio` | Load loss at nameplate divided by no-load loss, up to 1,000 |
| `winding_exponent`, `winding_minutes` | The exponent m, from 0.6 to 1, and the winding's time constant |
| `hot_spot_limit` | Up to 250 °C |
| `top_oil_limit` | Up to 250 °C. If it's blank, or the file has no such column, the top oil has no limit |
| `oil_exponent`, `oil_minutes` | The exponent n, from 0.6 to 1, and the oil's time constant, with every stage off |
| `stages` | Blank, or a list such as `fan 80 0.9 150; pump 120 1.0 90` |

The allowed duration is the last whole second before the hot spot or the top oil reaches its limit, unless a life budget ends it sooner. With a limit on the oil, the result reads as in "Top oil 110.0 of 110 °C", and the plot draws that limit dashed, where the hot spot's is dotted.

A stage is `fan` or `pump`, its switching load (0 to 300 % of nameplate, with up to two decimals), and the oil's exponent and time constant once it's on. It may have a fifth word, as in `fan 80 0.85 150 68`, which is the top-oil rise at nameplate load once it's on. That has to be above 0, and no higher than the rise that applies before it. A stage with four words keeps the rise before it, so it gets no credit for its cooling, and the result warns if it stays off. Maple Flats in the demo has a rise for each stage.

A row that breaks a rule is refused, and the rest of the fleet still opens. The search shows the reason, as it does for Willow Bend in the demo, and it's also printed to standard error. A row with too few or too many cells is refused too, and listed under whatever stands in its station and serial positions. But a lone stray quote stops the whole file from opening. A file that's stopped ends the program with a message and exit code 1.

### A misnamed oil limit
Headings are read in any case. If there's no `top_oil_limit` column, a heading that contains both "oil" and "limit", such as `Top Oil Limit`, stops the file. The message gives that heading and the right one. That goes for `coil_limit` too, so rename it, or add a blank `top_oil_limit` column.

It can't catch a heading that lacks either word, such as `Max oil temp`, or limits that stand in another column beside a `top_oil_limit` one. Those are ignored.

### Joined files
A later row with both `serial` and `rating_mva` among its cells is a second header. It's read as the first is, in any case and with or without a byte-order mark, and its headings are held to the same rules. Unless it has the same used columns in the same places, it stops the file, and the message gives its line. Otherwise it's refused alone. One that stray quotes have joined to other rows is checked too, if it names every required column.

It can't catch a file that's joined without its header, or whose header has another name for `serial` or `rating_mva`, or has one of them run into the last cell of a file with no final line ending. Those rows are read by the first header.

### Rows of several lines
Two stray quotes, such as ditto marks, join the lines between them into one row. So a row that runs over several lines is refused if it has too few or too many cells, or if any cell has both a line break and a comma. Each of its lines that isn't blank is listed, with a reason that says what to remove. That refuses some honest notes too. Other line breaks are allowed.

In the header, a cell with both stops the file. So does a header that has swallowed a row, which is known by a number and at least ten cells after its line break, where no row is as wide as the header.

What this can't catch:
- Two lines that together make exactly one whole row, where one quote opens the last cell of the first and the other closes the first cell of the second. That's read as one unit with a line break in a cell, so the second is missing, and the first may have its figures. Lines of one cell between them are lost too.
- A row that the header swallows in that way, if it doesn't meet the test above. It isn't listed.
- Rows that are parted by a lone CR between two stray quotes, since only LF or CR LF ends a line.
- Each line is listed under whatever stands in its station and serial positions. If a refused note comes before those columns, that may not be the unit's name, so go by the line number.

### Files that are cut short
The file doesn't count a unit's stages. So if it's cut off just after a stage, nothing shows that the later ones are missing, and the allowed duration may be too long. The same goes for a cut partway through a stage's last number, which can turn a rise of 50 into 5.

## What's proved
The proofs start from a unit that has been read, and end at the figures that are worked out for it. So for every rule below, these are only tested:
- The formulas for heating and aging. A proof about a temperature or a loss of life is about the figure that the program computes, at each whole second.
- Reading the file: that no row is missed, and that its numbers, stages and line reach the right unit.
- What each key does, and what reaches the screen or a saved table, including every warning, mark and MVA.

**The allowed duration**
- It ends at the last second before the hot spot or the top oil reaches the unit's limit, or the life budget is overspent. It's "no time" if either starts at its limit, and "at least 24 h" only if none of the three happens in that time.
- A study's curve, allowed duration, loss of life and most load are always for its unit and its current settings. The most load doesn't depend on Overload.
- Whenever moved stages or outages give more time or load than the file's stages, all in service, the study also has the file's figure to warn with. Otherwise it has none.

**The most load**
- That every percent up to the most load is allowed the needed time is **not proved**. Nearly all of them are passed by a quick estimate that's meant to err on the hot side, and that it does is only tested. It's proved for any percent that the estimate doesn't pass.
- The next percent falls short, and so does 100 % if the most load is "none". Which limit is named for that is only tested.
- A finished table lists each match exactly once, with the most load that its own study gives, and with the file's too if that's lower. It's for the current proposal and outages when it starts, and whenever you return from a unit, and each row carries the outage that it was rated with. Putting that into words is only tested. The rows' order is only tested.

**MVA**
- The number of tenths that's worked out from a rating's digits and a percent is never above that load, nor a whole tenth below it. Getting the digits, and writing the figure, are only tested.

**Stages**
- The rises carry over when a stage switches: every second starts from exactly the rises that the one before ended with. That they then change only gradually rests on the formula for heating.
- A stage's moment is the first whole second when the load reaches its switching load. That the curve switches to its constants at that moment is only tested.
- A list of well-formed stages is accepted exactly when its switching loads strictly increase, and they still do after one is moved. No accepted stage has an exponent outside its bounds.
- No stage has a higher rated rise than the stage before it, and a four-word stage keeps the same rise. That the first is held to `top_oil_rise` is only tested.

**Stages that are out of service**
- A stage that's out never cools its unit, since every figure is worked out with only the stages before the first that's out. Less cooling can still buy time in this model, which is why there's a warning.
- Taking a stage out or putting it back changes no other stage's service, and no setting. It's refused for a four-word stage, and for no other.
- With every stage back, a study has the figures of one that never had any out.
- An outage is kept for its own line of the file alone, and is there again when you open that unit from the search.

**The plot**
- The curve has a point for every second from 0 to 24 hours. The plot's time axis is evenly spaced, to within a column, and includes the allowed duration and each stage's moment.
- Each stage that engages is marked for its own moment. No other is marked, nor any that's out of service or not counted.

**Searching, changing and saving**
- Every row that was read is listed at first. Opening one from the search studies that row's unit, under its name and with the last proposal. What a search matches, in what order, and which unit opens from the table, are only tested.
- A change to a setting is refused, and changes nothing, exactly when it would leave the setting's range or make a stage meet or pass its neighbor. Otherwise it changes that one setting by the amount asked.
- Saving touches files only by one library call, which is meant to write a whole new file or none. That it does, and the choice of the name, are only tested.

## What's checked at run time
The range of each number in the fleet file, including every exponent's bounds, is checked as the file is read. The program isn't proved free of panics, so an index or a sum that the compiler can't prove safe is checked as it runs.

## What's only tested
- The rises at every second, the allowed duration with and without a budget, and the loss of life are compared with a separate integration of the model's equations, in src/model.tests. Both the unit and the overload are generated, and so are stages that are out. The model comes from the same reading of the loading guide, and nothing is compared with a real transformer.
- The most load of generated units is compared with a full study of every percent. The quick bound has to refuse one second more than is allowed, and a limit that's only just touched.
- The MVA of generated ratings is compared with exact arithmetic, at every percent.
- Generated tables are compared with each match's own study, and their files are read back, including the stages that each note names. Saving is tried with names that are taken, a full or failing disk, and several saves at once.
- Generated plots are read back from their cells, at sizes up to 400 by 80. The axes, every dot of the curves and the limits, each stage's line and number, and the allowed duration have to be where they belong.
- After generated keys, including `o`, every setting and figure on the screen, and the plot, have to match a fresh study of what was asked for, and each warning has to show just when it should. At 80 by 24 no figure or warning is cut short, and the plot has at least 8 rows. No smaller window that was tried shows a longer duration or a higher most load without the file's.
- Generated units read back from the fleet file unchanged, and generated stage lists are accepted only if they keep the rule. Every row is listed, and can be found by its own name. Other columns change nothing, a limit under a generated heading with "oil" and "limit" is used or stops the file, and a ragged row is refused alone. Two stray quotes are tried in every cell of rows of 2 to 14 cells, and neither hide a row nor give it another's figures, short of the limits in [Rows of several lines](#rows-of-several-lines).
- Each unit of two generated files that are joined reads as in its own file, or the file is stopped at the second header.
- In generated fleets of lookalike names, a station or a serial that's typed in full comes first. From 60 columns, a long station name doesn't hide a serial of up to 18 characters.
- test/run.stet drives the built program on a terminal with 100,000 units and a ragged row. It takes a pump out and saves that rating, leaves a table of them all partway, and saves one of 856.
