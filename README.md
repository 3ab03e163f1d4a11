# Cooling Stage Allowance Viewer

Shows how long a power transformer can carry an overload. Type parts of a station or a serial, pick the unit, and see its top-oil and hot-spot rises, when each fan and pump stage engages, the allowed duration and the loss of life. It uses the exponential model of IEEE C57.91, clause 7, at every second for 24 hours. Read the open questions in NOTES.md before you rely on its figures.

    stet release -o out/allowance
    out/allowance demo/fleet.csv

Type `alder` and press Enter:

```text
 Alder Creek  WE-20417  40 MVA
Rise K  ⠒⠒ hot spot  ⠒⠒ top oil  ⠂⠂ limit  ┊ stage on                      °C
     │  ┊    ┊   ┊                                   ┃                   │
 120 ┤  ┊    ┊   ┊                                   ┃               ⢀⣀⣀⣀├ 155
     │⠂⠂⠂⠂⠂⠂⠂⠂⠂⠂⠂⠂⠂⠂⠂⠂⠂⠂⠂⠂⠂⠂⠂⠂⠂⠂⠂⠂⠂⠂⠂⠂⠂⠂⠂⣂⣂⣂⣂⣂⣂⡦⠦⠦⠦⠦⠦┃⠒⠒⠒⠒⠒⠒⠒⠋⠋⠋⠋⠋⠋⠋⠋⠋⠂⠂⠂│
  90 ┤  ┊    ┊   ┊       ⢀⣀⣀⣠⠤⠤⠤⠖⠒⠒⠒⠋⠉⠉⠉⠉⠁           ┃                   ├ 125
     │  ┊    ┊   ┊ ⢀⣀⡤⠴⠚⠉⠉                           ┃          ⢀⣀⣀⣀⣀⣀⣀⣀⣀│
  60 ┤  ┊   ⣀⣀⣠⠤⠴⠒⠋⠉                  ⣀⣀⣀⣀⣀⣠⠤⠤⠤⠤⠤⠴⠒⠒⠒┃⠒⠒⠚⠉⠉⠉⠉⠉⠉⠉⠉        ├ 95
     │⠒⠒⠒⠚⠉⠉⠁┊   ┊   ⣀⣀⣀⣀⡤⠤⠤⠤⠖⠒⠒⠒⠚⠉⠉⠉⠉⠁              ┃                   │
  30 ┤⠒⠒⠒⠒⠒⠒⠒⠒⠒⠋⠉⠉⠉⠉⠉⠁                               ┃                   ├ 65
     │  ┊    ┊   ┊                                   ┃                   │
   0 ┤  ┊    ┊   ┊                   allowed 1:25:57 ┃                   ├ 35
     └┬─1────2┬──3────┬───────┬────────┬───────┬───────┬────────┬───────┬┘ h:mm
     0:00    0:15    0:30    0:45     1:00    1:15    1:30     1:45    2:00
╭ Proposal ────────────────────────────────────────╮╭ Result ──────────────────╮
│ Ambient                   35 °C                  ││ Allowed: 1:25:57         │
│ Overload                  140 %  56.0 MVA        ││ Hot spot 140.0 of 140 °C │
│ Load before                70 %  28.0 MVA        ││ Top oil 97.2 °C          │
│ Load climbs for          30 min                  ││ Life lost: 0.0041 %      │
│ Stage 1 fan                80 %  on at 0:04:18   ││ 7.3 h of normal life     │
│ Stage 2 fan               100 %  on at 0:12:52   ││                          │
│ Stage 3 pump              120 %  on at 0:21:26   ││                          │
╰──────────────────────────────────────────────────╯╰──────────────────────────╯
↑↓ choose   ←→ change   Shift ←→ by 10   Esc find another   q quit
```

Up and Down choose a setting. Left and Right change it by 1, or by 10 with Shift. Esc or `/` goes back to the search, and `q` quits. The ambient can be from -60 to 60 °C, the overload from 100 to 300 %, the load before it from 0 to 100 %, and the climb from 0 to 720 minutes. The fleet file is never changed.

## The fleet file
It's CSV in UTF-8, with a header and a row for each unit. The columns may be in any order, and others are ignored. Every number in this table has to be above 0.

| Column | What it holds |
|-|-|
| `station`, `serial` | Text that isn't blank |
| `rating_mva` | The nameplate rating |
| `top_oil_rise` | The rise over ambient at nameplate load, up to 200 K |
| `hot_spot_rise` | The rise over the top oil at nameplate load, up to 200 K |
| `loss_ratio` | Load loss at nameplate divided by no-load loss, up to 1,000 |
| `winding_exponent`, `winding_minutes` | The exponent m, from 0.6 to 1, and the winding's time constant |
| `hot_spot_limit` | Up to 250 °C |
| `oil_exponent`, `oil_minutes` | The exponent n, from 0.6 to 1, and the oil's time constant, with every stage off |
| `stages` | Blank, or a list such as `fan 80 0.9 150; pump 120 1.0 90` |

A stage is `fan` or `pump`, its switching load (0 to 300 % of nameplate, with up to two decimals), and the oil's exponent and time constant once it's on. A row that breaks a rule is refused, and the rest of the fleet still opens. The search shows the reason, as it does for Willow Bend in the demo, and it's also printed to standard error.

## What's proved
- The rises carry over when a stage switches: every second starts from exactly the rises that the one before ended with. The formula for a second's heating, and which stage's constants go into it, are only tested.
- The allowed duration never goes past the first second at which the computed hot spot reaches the unit's limit, and it stops just one second short of it, or at zero if the unit starts that hot.
- A list of well-formed stages is accepted exactly when its switching loads strictly increase, and they still do after one is moved. No accepted stage has an exponent outside its bounds, which are checked as the file is read.
- The curve has a point for every second from 0 to 24 hours, and the plot's span includes the allowed duration and the moment each stage engages. The curve counts a stage as running from exactly the moment that's reported for it.
- A study's curve, allowed duration and loss of life are always those of its current settings.

## What's only tested
The temperatures and the allowed duration are compared with a separate integration of the model's equations. The loss of life, the load's climb, reading the file, the search, the keys and all drawing are tested by examples and generated inputs. test/run.stet drives the built program on a terminal with 100,000 units.
