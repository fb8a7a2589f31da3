# Notes

## Open questions about the spec

None.

## Rules that must always hold

1. I sow whole trays, and enough of them that my target is still met after the losses at every stage.
2. I never sow a tray more than that takes.
3. From the week it's sown until the week it's ready, a batch is in exactly one stage each week.
4. A week's heated and unheated totals count every tray that's on those benches, once.
5. I'm never told to put tender plants outside before my frost date, nor any plants that still need
   heat.
6. What the screen shows and what I print is what's saved, and my plan is never overwritten by an
   older or a damaged one.
7. If I do just what the jobs say, and move trays as they are, the benches hold what the sheet says.
   A Move never changes how many trays a batch has.
8. On every page, the space on its "Counted as outside" lines and its Outside jobs adds up to that
   week's Outside on Benches.
9. A remedy does just what its line says. That week's Short falls to the figure shown, no week's
   Short rises, and no other order or sowing changes.
10. A remedy never changes a week that has passed.
11. A batch is never earlier than its crop can hold, even in a file edited by hand. Being early never
    changes its seeds, trays, pots or sale week.
12. Putting off never loses or merges an order, and never changes a batch's pots, seeds or trays.
13. Putting off never changes the heated or unheated total of a week that has passed.
14. No change that I make to an order or a stage rewrites a past sowing of unsold plants without
    telling me.
15. The verdict says "Short" exactly when this week or a later one is short.

## Other rules

- Space is in square feet, to two places, and time is in whole weeks.
- "One stage each week" is about one batch, which is the pots of one crop for one sale week. A crop
  that's sold in several weeks has several batches, which can be in different stages at once.
- Pots leave the benches on the Monday of their sale week.
- Survivors are rounded down at each stage.
- Only the sowing is rounded up to whole trays. A later stage names just the plants that it needs,
  even on a Move, whose trays may hold more. A tray takes its whole space even if it's part full.
- Batches don't share trays.
- The two kinds of bench are totaled apart. Spare room on one isn't lent to the other.
- A move outside is suggested only in a week when the unheated benches are too full, and never in
  the week that the batch is sown. Hardy batches go before tender ones, and larger before smaller.
  A tie goes to the earlier sale, and then by name. A batch goes whole, and stays out until it's
  ready. There's always room outside.
- A hardy batch's move outside stays, even if a later move would have been enough alone.
- Tender plants may go out from the frost date on, if they're sold within 120 days of it. Until a
  frost date is entered, none is suggested for outdoors.
- Weeks that have passed can have moves outside. The verdict, and the one below the list of remedies,
  leave those weeks out, from the moment that they pass.
- The week that Orders opens on is chosen when the program starts. With no sale to come, it's 12 weeks
  from this one.
- A change that can't be saved isn't made. If something else has changed the file, the change is
  refused, the file's plan is shown in its place, and there's nothing left to undo.
- The file is read every second, unless a form is open, and before each printout. If something else
  has changed it, its plan is shown, there's nothing left to undo, and that printout isn't made.
- If the file has been damaged meanwhile, the screen says so, changes and printouts are refused, and
  it's left alone. If it has been deleted, the next change writes it again.
- If the disk fails after a change has reached the file, it's reported as not saved, and the file's
  plan is shown if it can be read. The change can then be undone like any other. If it's shown,
  and rewrote a past sowing, the warning follows that report.
- When deleting a stage rewrites a past sowing, the warning takes the place of "Deleted".
- A week's jobs that free space are listed before those that take it.
- A page's "Counted as outside" lines come after its totals and any warnings, and before its jobs.
  The earliest suggestion is first, and those of one week are in the order of its Outside jobs.
  They have no box, and aren't on the screens.
- A week in which nothing is growing or ready has no row and no page.
- An order whose sowing week has passed is still planned, and is marked as past.
- No two crops have the same name. When one is typed, capitals don't make it different.
- Undo goes back as far as the start of this run. An entry that changes nothing is still saved, but
  leaves nothing to undo.
- Repeating an order replaces the pots of any that's in the next week, which stays as early as it was.
- An early batch starts every stage that much sooner. Its last stage runs on until the sale week, on
  the same kind of bench and in the same trays, with no extra loss or job.
- `e` is refused past the crop's limit, and `l` on a batch that isn't early. Neither looks at today's
  date, so I can enter a sowing that I've already made.
- While Sowing is open, the cursor stays with its batch through any change, including an undo or
  another copy's, within the limit that README.md gives.
- A crop's limit can't be lowered below a batch's weeks. The refusal names the batch that's the most
  weeks early, and of those the first to be sold. A blank limit is 0.
- A batch stays early when its pots or its crop are changed. Deleting its order forgets that.
- A file counts as damaged if a batch in it is earlier than its crop can hold, or has no order.
- Remedies are tried for each batch that's on a kind of bench that's still short after the moves
  outside, unless it's outside that week or its sowing week has passed. It's sown earlier by each
  further number of weeks that its crop allows, but never before this week. It's cut by the fewest
  pots that free what its bench lacks, or to 0, which deletes its order.
- A try is listed only if that week's Short falls and no week's Short rises.
- Earlier sowings are listed before cuts. Within each, the order is the lowest figure, the fewest pots
  lost, the least Short summed over the season, the fewest further weeks, the earlier sale, and then
  by name.
- Taking a remedy returns to its week on Benches. If that's gone, it's the nearest week, or the
  earlier of two that are as near.
- The list of remedies closes when the plan changes or I go to another screen. If it's left open
  until a remedy's sowing week has passed, that remedy is refused, and the list is worked out again.
- Putting off moves a crop's orders for the selected week and after it one week later, all or none.
  A batch whose sowing week has passed keeps its dates, and is one more week early. Any other moves
  whole and stays as early as it was, even if it's to be sown this week.
- Putting off is refused if the selected week has passed, if the crop has no order from then on, or
  if it has one in the calendar's last week. So it is if a sown batch would wait longer than its crop
  can hold, and the refusal names the first such batch to be sold.
- The cursor on Orders moves on a week when orders are put off, and an undo doesn't move it back.
- Putting off can change which batch is counted as outside in a week that has passed, since the
  choice depends on sale weeks.
- A plan in the current folder can't be a link that leads out of it. Name the file itself.
- A printout replaces an earlier one of the same name, but never the plan.
- At 80 columns, a week's warnings are shown whole, and so are the selected batch's dates and
  quantities, if it has under ten million plants. A name, a heading or a list of dates that doesn't
  fit its column ends in an ellipsis. A batch with over eight stages shows its first seven. A
  remedy's line always has the crop's whole name, and wraps if it must.
- Ranges: an order is up to 1,000,000 pots. A stage lasts 1 to 104 weeks and loses a whole 0 to 99%.
  A tray holds 1 to 10,000 plants and takes 0.01 to 100 sq ft. Each kind of bench has up to
  10,000,000 sq ft. A crop can hold 0 to 8 weeks. A batch is refused if it would need over a billion
  plants, or fall outside the years 2000 to 2099.
