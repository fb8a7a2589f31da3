# Greenhouse Bench Planner

Every spring, seedlings need several times more room just as the benches fill. You tell this terminal
program how each crop is grown, and how many pots you want ready each week. It works backward to the
sowing and repotting dates, shows when the plants will outrun your heated and unheated benches,
suggests what can move outside, and prints each week's jobs.

## Your first plan

Build the program and start it, in a terminal of 80 columns or more:

    stet build
    cd tmp
    ./main

It starts a new plan in greenhouse.json, and saves each change at once. `u` undoes a change, and `q`
quits.

1. **Enter your benches.** Press `g`, type `50`, press Tab, type `20`, and press Enter. That's 50
   square feet with heat and 20 without. The third field is for your last frost date.
2. **Add a crop.** Press `n`, type `Basil`, and press Enter. It's given two typical stages, which you
   can adjust later.
3. **Order some pots.** Press `o`, type `100`, and press Enter. That orders 100 pots for the week under
   the cursor, which is 12 weeks from this one. The *verdict*, at the top, now says "Everything fits on
   the benches."
4. **Print a week's jobs.** Press `j` to see the first week's jobs, and `p` to print them. That writes
   this page to jobs-DATE.txt, in the current folder:

       Week of Monday SOWING
         Heated 1.6 of 50 sq ft, unheated 0 of 20 sq ft
         [ ] Sow     Basil for SALE: 128 seeds in 1 tray of 128 (Plug, heated)

   You'll see the Monday 4 weeks from this week's in place of SOWING, and the one 12 weeks from it in
   place of SALE. The rest is the same on any day.
5. **See what happens when space is short.** Press `g`, then Ctrl-U to clear the field, type `8`, and
   press Enter. The verdict says that you're short of bench space in 4 weeks. Press `b`, then Down four
   times to reach the first of them, and then `m`. It offers a *remedy*, which Enter takes:

       Cut Basil for SALE from 100 to 85 pots: leaves 0 sq ft short

To open another plan, name its file. With `--jobs`, the program prints every week's jobs and exits.
There's a sample season for 2027 to try:

    cp ../examples/spring.json .
    ./main spring.json
    ./main spring.json --jobs

## The screens

A *batch* is the pots of one crop for one sale week. A week has *passed* once its Sunday is over.

| Key | Screen | What you do there |
|-|-|-|
| `g` | Greenhouse | Enter your heated and unheated space, and your last frost date. |
| `c` | Crops | `n` adds a crop, and `a` adds a stage below the cursor. Enter edits, and `d` deletes. A crop's form has the weeks that it can *hold*, which is how long its finished plants can wait for their sale. |
| `o` | Orders | Go to a crop and a week with the arrows, or four weeks at a time with `<` and `>`, and type the pots. `r` repeats them in the next week, and `d` deletes them. `w` puts off that order and the crop's later ones by a week. |
| `s` | Sowing | See each batch's dates, trays and seeds. `e` sows it a week earlier, and `l` takes a week of that back. |
| `b` | Benches | See each week's space. *Outside* is what the suggested moves outside would free, and *Short* is what's still lacking after them. Enter opens the week's jobs. `m` lists its remedies, with the verdict that the selected one would give, and Esc goes back. |
| `j` | Jobs | Left and Right change the week. `p` prints it, and `P` prints all weeks to jobs-all.txt. |

When a stage's trays hold as many plants and take as much space as those of the stage before, its job
is a *Move*, and every tray goes along, gaps and all. Otherwise it's a *Repot*.

## Limits

**A plan has one frost date,** for all its years. If you keep it for a second season and enter the new
date, last spring's weeks may show as short. They don't count in the verdict.

**The plan keeps no record of what you really sowed.** It works every sowing out from the orders and
stages as they now stand. A change that rewrites a past sowing is still made, since you may be
correcting the record, but it gives a warning:

    Changed 3 past sowings. Tomato for 17 May: was 768 seeds on 29 Mar, now 768 seeds on 22 Mar.

**Sowing's cursor can lose its batch.** It follows the batch through a change or an undo, even one
that's made in a second copy of the program. But the file doesn't say which batch is which. So the
cursor can land on another batch if its own is deleted, or if another copy makes several changes before
this one catches up. That can happen when a `w` comes with a new order or a new name for that crop, or
when one order is deleted and another is added with the same pots.

## What's proved

The compiler proves these for every plan, once it's been typed in or read from the file. They rule out
a wrong answer, but not a crash. They take today's date as given, and reading it from the computer's
clock and time zone is neither proved nor tested.

**Sowing**
- Each order has exactly one batch, and there are no others. A plan is refused as unplannable only if
  an order would need over a billion seeds, or sowing before the year 2000.
- A batch is sown in whole trays. They cover the target after the loss at every stage, and one tray
  fewer wouldn't. Each later stage names just the plants that it needs. A Move keeps the same trays, and
  a Repot takes the fewest that hold its plants.
- From its sowing until it's ready, a batch is in exactly one stage each week.
- A batch is never earlier than its crop can hold. Being early starts every stage that much sooner and
  lengthens only the last. It changes no quantity.

**Bench space**
- Just the weeks in which anything is growing or ready have a row. Its totals count every tray once,
  and its Outside and Short agree with the suggested moves. It has a warning exactly when one kind of
  bench is too full before those moves.
- The verdict leaves out weeks that have passed. If any other week is short, it gives their count and
  the first of them. If not, it gives the first in which plants must be outside, if there is one. It
  says that everything fits exactly when there are orders and none of those weeks is too full.
- A tender batch is never suggested for outdoors before the frost date, when there's no frost date, or
  if it's sold more than 120 days after that date. No batch is suggested while it has a heated stage to
  finish, or in the week that it's sown.
- A batch goes outside once at most, and only while the unheated benches are too full. If they stay too
  full, every batch that may go outside has gone.

**Changes**
- A remedy sows one batch earlier or cuts its pots, as its line says. Taking it saves no other change,
  lowers its week's Short to the figure shown, and raises no week's Short. A week that has passed keeps
  its batches and its Short.
- `w` puts off all of the crop's orders from the selected week on, or none, and saves no other change.
  No batch is lost or merged, and no quantity changes. A batch whose sowing week has passed keeps its
  dates and waits a week longer, and any other moves whole. A week that has passed keeps its heated and
  unheated totals, though its moves outside and its Short can change.
- Putting off is ruled out in just four cases: the selected week has passed, the crop has no order from
  then on, it has one in the calendar's last week, or a sown batch would wait longer than the crop can
  hold.
- Comparing two plans gives a warning exactly when a past sowing is added or deleted, or its seeds or
  its week differ, for a sale that hasn't passed. An accepted change leaves that warning to be shown,
  unless it's of a kind that's exempt.
- A change is accepted only once it's been saved, and the plan that's shown only changes to one that
  was just saved or read from the file. Nothing writes a file but a save and a printout.

**Jobs**
- A page is headed with its week. It ends with a list of just that week's jobs, once each, with their
  batches' quantities. No job falls in a week that has no row. A Move or a Repot says "or outside"
  exactly when its batch has been suggested for outdoors by then.
- Just before its jobs, a page has a "Counted as outside" line for each batch that was suggested for
  outdoors in an earlier week and isn't yet ready, earliest first. The space on those lines and on its
  Outside jobs adds up to that week's Outside.

## What's only tested

The proofs stop at the following. Much of it is compared, on generated plans, with a second and
plainer planner in src/model.tests. `stet prove` runs the proofs, and `stet test --scripts` the tests.

- **The screens.** What you type goes into the plan, each key calls on the right rule, and an allowed
  change goes through. The numbers appear in the right places, and whole at 80 columns. The cursors
  start and go where they should.
- **The words.** This covers how dates and square feet are written, a page's totals and warnings, the
  order of its jobs, that it has no other lines, the messages and refusals, and which pages `p` and `P`
  write.
- **The choices.** This covers which batch goes outside first, though the moves aren't always the
  fewest possible. No remedy is left off the list, a cut is by the fewest pots, and the list's order
  and the verdict below it are right. A remedy leaves past weeks' moves outside alone.
- **Early batches.** `e` and `l` change the selected batch by a week, and it stays early when its crop
  is changed.
- **The warning about past sowings.** It reaches the screen with the right count, batch and numbers,
  even if a save fails after reaching the file. Only a crop's form, `w` and deleting a crop are exempt.
- **The file.** A saved plan reads back the same, and undo goes to the right plan. A save never
  overwrites another copy's change or leaves a damaged file, even with a full disk or a power cut. The
  screen shows another copy's change within a second.
- **Speed.** The list of remedies opens within two seconds for 400 batches.

## What's checked as it runs

- As a plan is typed or read, the program checks its ranges, that orders are on Mondays, that crops'
  names differ, and that no order is earlier than its crop can hold. The proofs rely on these.
- Before each save and printout, it checks that the file, if there is one, still holds the plan on the
  screen. It also checks that a printout's file isn't the plan.
- It stops with an error if a total is too large to count. That takes about 900,000 of the largest
  batches in one week.
