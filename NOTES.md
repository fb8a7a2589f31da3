# Notes

## Rules that must always hold

1. I sow whole trays, and enough of them that my target is still met after the losses at every stage.
2. I never sow a tray more than that takes.
3. From the week it's sown until the week it's ready, a batch is in exactly one stage each week.
4. A week's heated and unheated totals count every tray that's on those benches, once.
5. I'm never told to put tender plants outside before my frost date, nor any plants that still need
   heat.
6. What the screen shows and what I print is what's saved, and my plan is never overwritten by an
   older or a damaged one.
7. If I do just what the jobs say, and move trays as they are, the benches hold what the sheet says.
   A Move never changes how many trays a batch has.
8. On every page, the space on its "Counted as outside" lines and its Outside jobs adds up to that
   week's Outside on Benches.
9. A remedy does just what its line says. That week's Short falls to the figure shown, no week's
   Short rises, and no other order or sowing changes.
10. A remedy never changes a week that has passed.
11. A batch is never earlier than its crop can hold, even in a file edited by hand. Being early never
    changes its seeds, trays, pots or sale week.
12. Putting off never loses or merges an order, and never changes a batch's pots, seeds or trays.
13. Putting off never changes the heated or unheated total of a week that has passed.
14. No change that I make to an order or a stage rewrites a past sowing of unsold plants without
    telling me.
15. The verdict says "Short" exactly when this week or a later one is short.

## Other rules

**Quantities**
- Space is in square feet, to two places, and time is in whole weeks. An order is up to 1,000,000
  pots. A stage lasts 1 to 104 weeks and loses a whole 0 to 99%. A tray holds 1 to 10,000 plants and
  takes 0.01 to 100 sq ft. Each kind of bench has up to 10,000,000 sq ft. A crop can hold 0 to 8
  weeks, and a blank is 0. The calendar ends with 2099.
- Survivors are rounded down at each stage.
- Batches don't share trays, and a tray takes its whole space even if it's part full. Spare room on
  one kind of bench isn't lent to the other. Pots leave on the Monday of their sale week.
- No two crops have the same name. When one is typed, capitals don't make it different.

**Moving outside**
- Hardy batches go before tender ones, and larger before smaller. A tie goes to the earlier sale, and
  then by name. A batch goes whole and stays out until it's ready, even if a later move would have
  been enough alone. There's always room outside.

**Weeks that have passed**
- They keep their rows, moves outside and pages. An order whose sowing week has passed is still
  planned, and is marked as past. Both verdicts leave a week out from the moment that it passes.
- The warning about past sowings counts a batch whose sowing week has passed either before or after
  the change, and names the last of them to be sold. It takes the place of "Deleted", and follows "Not
  saved". Undo and another copy's changes give none.

**Early batches**
- An early batch waits on its last stage's bench, with no extra loss or job. Its Sow job says how many
  weeks early it is.
- `e` is refused past the crop's limit, and `l` on a batch that isn't early. Neither looks at today's
  date, so I can enter a sowing that I've already made.
- A batch stays as early as it was when its pots are changed, even by `r`. Deleting its order forgets
  that.
- A crop's limit can't be lowered below a batch's weeks. The refusal names the batch that's the most
  weeks early, and of those the first to be sold. If `w` would take batches past the limit, its
  refusal names the first to be sold.

**Remedies**
- They're tried for each batch that's on a kind of bench that's still short after the moves outside,
  unless it's outside that week or its sowing week has passed. It's sown earlier by each further
  number of weeks that its crop allows, but never before this week. It's cut by the fewest pots that
  free what its bench lacks, or to 0, which deletes its order.
- Earlier sowings are listed before cuts. Within each, the order is the lowest figure, the fewest pots
  lost, the least Short summed over the season, the fewest further weeks, the earlier sale, and then
  by name.
- The list closes when the plan changes or I go to another screen. If it's left open until a remedy's
  sowing week has passed, that remedy is refused, and the list is worked out again.

**Cursors**
- Orders opens on the first sale whose week hasn't passed, or else 12 weeks from this one. That's
  chosen when the program starts. Its cursor moves on a week after `r` or `w`, and an undo doesn't move
  it back.
- On Sowing, if a crop has the same pots in the same order after a change, its orders are taken to have
  been put off or brought back. Otherwise the cursor goes to the batch with the same crop's name and
  sale week, or keeps its row if there's none.
- Taking a remedy returns to its week on Benches. If that's gone, it's the nearest week, or the
  earlier of two that are as near.

**The file**
- A change that can't be saved isn't made, unless the disk fails after it has reached the file. Then
  it's reported as not saved, but is shown if the file can be read, and can be undone. The file is
  also read before each printout, and every second unless a form is open. If something else has
  changed it, its plan is shown, the change or printout at hand is refused, and there's nothing left
  to undo. If it's damaged, the screen says so, changes and printouts are refused, and it's left
  alone. If it's been deleted, the next change writes it again.
- A file counts as damaged if it fails the checks in README.md, or has weeks early for a week with no
  order.
- Undo goes back a change at a time, as far as the start of this run. A `w` is one change. An entry
  that changes nothing is still saved, but leaves nothing to undo.
- A plan in the current folder can't be a link that leads out of it. Name the file itself.

**Pages and screens**
- A week's jobs that free space are listed before those that take it.
- A "Counted as outside" line has the week of the suggestion and the space that the batch now takes.
  Those of one week are in the order of its Outside jobs. They come after the totals and any warnings,
  have no box, and aren't on the screens.
- A printout replaces an earlier one of the same name.
- At 80 columns, a week's warnings are shown whole, and so are the selected batch's dates and
  quantities, if it has under ten million plants. A name, a heading or a list of dates that doesn't
  fit its column ends in an ellipsis. A batch with over eight stages shows its first seven. A
  remedy's line always has the crop's whole name, and wraps if it must.
