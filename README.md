# Greenhouse Bench Planner

Enter how many pots you want ready each week. `benchplan` works backward to the sowing and repotting
dates, shows when the plants will outrun your heated and unheated benches, suggests what can move
outside, and prints each week's jobs.

```text
Short of bench space in 3 weeks, first on 12 Apr 2027.
────────────────────────────────────────────────────────────────────────────────
Week of       Heated of 260 sq ft      Unheated of 140 sq ft      Outside Short
  8 Mar 2027   25.60 ■■·············     115.20 ■■■■■■■■■■■·
 15 Mar 2027   30.40 ■■·············     144.00 ■■■■■■■■■■■■▒▒      43.20
 22 Mar 2027   65.60 ■■■■···········     161.60 ■■■■■■■■■■■■▒▒▒     43.20
 29 Mar 2027  123.20 ■■■■■■■■·······     184.00 ■■■■■■■■■■■■▒▒▒▒▒   86.40
  5 Apr 2027  211.20 ■■■■■■■■■■■■■··     177.60 ■■■■■■■■■■■■▒▒▒▒▒   86.40
 12 Apr 2027  270.40 ■■■■■■■■■■■■■■■▒▒   163.20 ■■■■■■■■■■■■▒▒▒▒    43.20 10.40
```

Outside is the space that the suggested moves free, and Short is what's still lacking after them.

## Running it

Build it with `stet build`, which writes tmp/main. Then, in a terminal of 80 columns or more:

    tmp/main                          # opens greenhouse.json, or starts a new plan there
    cp examples/spring.json tmp/      # a sample season to try
    tmp/main tmp/spring.json
    tmp/main tmp/spring.json --jobs   # writes every week's jobs to standard output

For a new plan, go through `g`, `c` and `o`. Each change is saved at once. `u` undoes one, and `q`
quits.

| Key | Screen | What you do there |
|-|-|-|
| `g` | Greenhouse | Enter your heated and unheated space, and your last frost date. |
| `c` | Crops | `n` adds a crop with two typical stages to adjust. `a` adds a stage below the cursor, Enter edits and `d` deletes. |
| `o` | Orders | Go to a crop and a week with the arrows, or four weeks at a time with `<` and `>`, and type the pots. `r` repeats them in the next week, and `d` deletes them. |
| `s` | Sowing | See each batch's sowing date, trays, seeds and repotting dates. |
| `b` | Benches | See each week's space. Enter opens that week's jobs. |
| `j` | Jobs | Left and Right change the week. `p` prints it to jobs-DATE.txt in the current folder, and `P` prints all weeks to jobs-all.txt. |

## What's proved

A *batch* is the pots of one crop for one sale week.

- A batch is sown in whole trays. That sowing covers the target after the stated loss at every stage,
  and one tray fewer wouldn't. Each stage leaves enough plants for the next.
- From its sowing until it's ready, a batch is in exactly one stage each week, and at other times
  it's in none.
- The heated and unheated totals for a week are the space of all the batches' trays on those benches.
- A tender batch is never suggested for outdoors before the frost date, or when there's no frost
  date. No batch is suggested while it still has a heated stage to finish.

## What's only tested

- That each order becomes one batch, that every week with plants has a row, and that a batch is
  refused only when it's past the limits in NOTES.md.
- Which batches are suggested for outdoors, the space that they free, the 120-day limit on tender
  ones, and what's reported as short.
- The wording of jobs, the screens, undo and saving, including failures and two copies at once.

The ranges of numbers are checked as they're typed or read from the file.
