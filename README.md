# Greenhouse Bench Planner

Enter how many pots you want ready each week. `benchplan` works backward to the sowing and repotting
dates, shows when the plants will outrun your heated and unheated benches, suggests what can move
outside and what to sow early or cut, and prints each week's jobs.

```text
Short of bench space in 3 weeks, first on 12 Apr 2027.
────────────────────────────────────────────────────────────────────────────────
Week of       Heated of 260 sq ft      Unheated of 140 sq ft      Outside Short
  8 Mar 2027   25.60 ■■·············     115.20 ■■■■■■■■■■■·
 15 Mar 2027   30.40 ■■·············     144.00 ■■■■■■■■■■■■▒▒      43.20
 22 Mar 2027   65.60 ■■■■···········     161.60 ■■■■■■■■■■■■▒▒▒     43.20
 29 Mar 2027  123.20 ■■■■■■■■·······     184.00 ■■■■■■■■■■■■▒▒▒▒▒   86.40
  5 Apr 2027  211.20 ■■■■■■■■■■■■■··     177.60 ■■■■■■■■■■■■▒▒▒▒▒   86.40
 12 Apr 2027  270.40 ■■■■■■■■■■■■■■■▒▒   163.20 ■■■■■■■■■■■■▒▒▒▒    43.20 10.40
```

Outside is the space that the suggested moves free, and Short is what's still lacking after them.

The top line is the *verdict*. It's about this week and later ones, though weeks that have passed keep
their rows, moves and pages. A plan has one frost date, for all its years. So if you keep it for a
second season and enter the new date, last spring's rows may show as short, but they don't count.

The sheet never assumes that you pack seedlings together. If a stage's trays hold as many plants and
take as much space as those of the stage before, its job is a *Move*, and every tray goes along, gaps
and all. Otherwise it's a *Repot*, into the fewest trays for the plants that are needed.

A change in mid-season can put a move outside on a page that you've already done. So each printed
page names the batches that were suggested for outdoors in an earlier week and aren't yet ready, with
the space that they now take:

    Counted as outside since 15 Mar: Pansy for 12 Apr, 43.2 sq ft

## Running it

Build it with `stet build`, which writes tmp/main. Then, in a terminal of 80 columns or more:

    tmp/main                          # opens greenhouse.json, or starts a new plan there
    cp examples/spring.json tmp/      # a sample season to try
    tmp/main tmp/spring.json
    tmp/main tmp/spring.json --jobs   # writes every week's jobs to standard output

For a new plan, go through `g`, `c` and `o`. Each change is saved at once. `u` undoes one, and `q`
quits. If the plan is open twice, each copy shows the other's changes.

| Key | Screen | What you do there |
|-|-|-|
| `g` | Greenhouse | Enter your heated and unheated space, and your last frost date. |
| `c` | Crops | `n` adds a crop with two typical stages to adjust. `a` adds a stage below the cursor, Enter edits and `d` deletes. A crop's form has the weeks that it can hold. |
| `o` | Orders | It opens on the first sale whose week hasn't passed. Go to a crop and a week with the arrows, or four weeks at a time with `<` and `>`, and type the pots. `r` repeats them in the next week, and `d` deletes them. `w` puts off that week's order and the crop's later ones by a week. |
| `s` | Sowing | See each batch's sowing date, trays, seeds and repotting dates. `e` sows it a week earlier, and `l` takes a week of that back. |
| `b` | Benches | See each week's space. Enter opens that week's jobs, and `m` lists ways to make room. |
| `j` | Jobs | Left and Right change the week. `p` prints it to jobs-DATE.txt in the current folder, and `P` prints all weeks to jobs-all.txt. |

## Making room

A batch can be sown early, by up to the weeks that its crop can hold. Every stage then starts that
much sooner, and the last runs on until the sale, in the same trays.

On Benches, `m` lists the *remedies* for the selected week. Each sows one batch earlier or cuts one
order, so that this week's Short falls and no week's rises. Below the list is the verdict that the
selected one would give. Enter takes it, and Esc goes back.

Two remedies make the sample season fit. A remedy never changes a week that has passed, so this is
what you'll see up to 7 Mar 2027:

1. Go to 12 Apr, press `m`, and press Enter on the first line. That clears 19 Apr too.

       Sow Tomato for 3 May 2 weeks earlier: leaves 0 sq ft short

2. Go to 3 May, and do the same.

       Cut Tomato for 10 May from 600 to 461 pots: leaves 0 sq ft short

No week is short now, as long as the suggested plants move outside. `u` twice takes both back.

## Putting off sales

On Orders, `w` moves the selected crop's orders one week later, from the selected week on, with the
same pots. A batch whose sowing week has passed keeps its dates and waits in its last stage, so it's
one more week early. Any other batch moves whole. It's one step of undo.

    Put off Tomato: 5 orders, 2 already sown.

Nothing moves if the selected week has passed, if the crop has no order from then on, or if an order
would leave the calendar. Nor does it if a sown batch would wait longer than its crop can hold. Raise
that limit on Crops, or put off from a later week.

On Sowing, the cursor stays with its batch when a `w` is undone, and when another copy makes or undoes
one. There's a limit, since the file doesn't say which batch is which. If a crop has the same pots in
the same order as before, its orders are taken to have been put off or brought back. Otherwise the
cursor goes to the batch with the same crop's name and sale week, or keeps its row if there's none. So
it can land on another batch if its own is deleted, or if another copy makes several changes before
this one catches up, as when a `w` comes with a new order or a new name for that crop, or one order is
deleted and another added with the same pots.

## Changing what's already sown

The plan keeps no record of what you really sowed. It works every sowing out from the orders and
stages as they now stand, even one whose week has passed. A change that rewrites such a sowing is
still made, since you may be correcting the record, but it gives a warning:

    Changed 3 past sowings. Tomato for 17 May: was 768 seeds on 29 Mar, now 768 seeds on 22 Mar.

A batch counts if its sale week hasn't passed, its sowing week has passed either before or after the
change, and the change adds it, deletes it, or alters its seeds or its sowing week. The warning names
the last of them to be sold, and `u` takes the change back.

That goes for every change to an order or a stage, and for `r`, `e` and `l`. Renaming, `w` and
remedies change no past sowing. Undo, deleting a crop and another copy's changes give no warning.

## What's proved

A *batch* is the pots of one crop for one sale week. These hold for every plan, once it's been typed
in or read from the file. They rule out a wrong answer, but not a crash.

A week has *passed* once its Sunday is over. The rules take today's date as given: reading it from
the computer's clock and time zone is neither proved nor tested.

**Sowing**
- Each order has exactly one batch, with its pots, its sale week, its weeks early, and its crop's
  stages and hardiness. There are no other batches.
- A batch is sown in whole trays. That sowing covers the target after the stated loss at every stage,
  and one tray fewer wouldn't. Each later stage names just the plants that it needs.
- A Move has just the trays, and takes just the space, that its batch had the week before. A Repot
  takes the fewest trays for its plants. Either way, the plants fit.
- From its sowing until it's ready, a batch is in exactly one stage each week, and at other times
  it's in none.
- A batch is never earlier than its crop can hold. Being early starts every stage that much sooner
  and lengthens only the last. It never changes the seeds, plants, trays, pots or sale week.
- A plan is refused as unplannable only if an order would need over a billion seeds, or sowing before
  the year 2000.

**Bench space**
- Every week in which anything is growing or ready has one row, in order. A week with no row has no
  trays on the benches.
- A row's heated and unheated totals are the space of all the trays on those benches, once each.
- Outside is the space of the unheated trays that have been moved out by then, and is never more than
  the unheated total. Short is what the two kinds of bench lack for the trays that stay in.
- The verdict leaves out weeks that have passed. It's "Everything fits" exactly when there are orders
  and neither this week nor a later one overfills either kind of bench. It's "Short" exactly when one
  of those weeks is short after the moves, and then has their count and the first of them. Otherwise,
  if there are orders, it says that plants must move outside, and gives the first of those weeks whose
  unheated benches are too full.
- A week has a warning exactly when one kind of bench is too full before any moves.

**Moving outside**
- A tender batch is never suggested for outdoors before the frost date, when there's no frost date,
  or if it's sold more than 120 days after that date. No batch is suggested while it still has a
  heated stage to finish, or in the week that it's sown.
- A batch goes outside once at most, and only while the unheated benches are still too full after
  the moves before it. If they stay too full, every batch that may go outside has gone.

**Remedies**
- Taking a listed remedy lowers its week's Short to the figure on its line, and raises no week's
  Short. Every other batch stays as it was.
- A remedy either sows its batch earlier or cuts its pots. Its line names the batch, and says by
  how many weeks or to how many pots, and what Short it leaves.
- Taking a remedy saves that change and no other, and only if neither the batch's old sowing week nor
  its new one has passed. So a week that has passed keeps its batches and its Short.

**Putting off**
- Putting off moves all of the selected crop's orders from the selected week on, or none of them, and
  saves no other change.
- Each of those batches is sold a week later, with the same pots, seeds, plants and trays. Every other
  batch stays as it was, and none is lost, merged or added.
- If a batch's sowing week has passed, every stage starts when it did, and it's one more week early.
  If not, every stage starts a week later, and it's as early as it was.
- A week that has passed keeps its heated and unheated totals. Its moves outside and its Short can
  change.
- Putting off is ruled out in just four cases: the selected week has passed, the crop has no order
  from then on, it has one in the calendar's last week, or a sown batch would wait longer than the
  crop can hold.

**Past sowings**
- Comparing two plans gives a warning exactly when some batch counts, by the rule above.
- A change that's accepted and has such a batch leaves a warning to be shown, unless it's exempt. It's
  only tested that the warning reaches the screen, and that nothing is exempt but a crop's form, `w`
  and deleting a crop.

**Jobs**
- A week's jobs are the sowings, repottings, moves, sales and suggested moves outside of that week,
  once each, and nothing else. No job falls in a week that has no row.
- A job's line has its batch's seeds or plants and trays, or its pots, or the space that it frees.
  A sowing says how many weeks early it is, if any.
  A repotting or a move says "or outside" exactly when the batch has been suggested for outdoors by
  that week.
- A page is headed with its week, and ends with a line for each of that week's jobs.
- Just before the jobs, a page has a "Counted as outside" line for each batch that was suggested for
  outdoors in an earlier week and isn't yet ready, earliest first. The line has the week of the
  suggestion and the space that the batch now takes.
- The space on a page's "Counted as outside" lines and Outside jobs adds up to that week's Outside.

**Saving**
- A change or an undo only ever puts on the screen a plan that has just been saved, or read from the
  file. A change is accepted only once it's been saved. Nothing writes a file but a save and a
  printout.

## What's only tested

The proofs stop at the following. Generated plans are compared with a plain planner, src/model.tests,
for the rows, the moves, the verdict's words, every printed line, every list of remedies, the
batches that are put off and the warning after each kind of change.

- That what's typed into a form is what goes into the plan, and that the screens show the proved
  numbers in the right places, and whole at 80 columns.
- That each key calls on the right rule, and that an allowed change goes through. For `w` and for
  Enter on a remedy, the proofs limit what can be saved, but don't say that anything is.
- That the file written by `p` or `P` holds the selected week's page, or every page.
- Which batch goes outside first, when there's a choice. The moves aren't always the fewest possible.
- That no remedy is left off the list, that a cut is by the fewest pots, the order of the list, and
  the verdict below it. That a remedy leaves the moves outside in past weeks as they were.
- That `e` and `l` change the selected batch by a week, and that it stays early when its crop is
  changed.
- That the list of remedies opens within two seconds for 400 batches. It takes under a tenth of a
  second, even with crops that take eight years.
- The counts in the message for `w`, the reason that it gives for a refusal, and that the cursor moves
  on a week.
- That the cursor on Sowing stays with its batch, and the week that Orders opens on.
- The count, the batch and the numbers in the warning about past sowings, and that it's also given
  when a save fails after it has reached the file.
- How dates and square feet are written, a page's line of totals, the words and numbers of warnings,
  the order of a week's jobs and of the "Counted" lines that share a date, and that a page has no
  other lines.
- That a saved plan reads back the same, that undo goes to the right plan, and that a save never
  overwrites another copy's change or leaves a damaged file. The tests include a full disk, a failure
  at each step of a save, power cuts and two copies at once.
- That the screen catches up within a second when something else changes the file.

## What's checked as it runs

- The ranges of numbers, that orders are on Mondays, that crops' names differ and that no order is
  earlier than its crop can hold, as they're typed or read from the file. The proofs rely on these.
- That the file still holds the plan on the screen, at each save.
- That a printout's file isn't the plan, and that the plan's file, if there is one, still holds the
  plan on the screen. It's proved that no printout is written without those checks.
- That a total isn't too large to count. If it were, the program would stop with an error. That takes
  about 900,000 of the largest batches in one week.
