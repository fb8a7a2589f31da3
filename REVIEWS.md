# Reviews

## 7 Jan 2027, at 6dd94ec

**No bug found.** All of this was tried in the built program, on a terminal:

- 120 random plans in mid-season, against a planner written for this review: the totals, seeds,
  plants, trays and frost date on every page, and about 550 presses of `w` mixed with `u`. `w` was
  accepted 199 times, and no past total changed. Then 240 random keys for each, with resizing.
- `w` in two copies at once. A file that's cut short, mended, deleted or reached through a link, and
  a printout that's a link to the plan. Other JSON, a repeated order, and `--jobs` piped into itself.
- Odd names, frost dates in the years 0 and 9999, time zones, pastes, and keys typed into a form.
- 26,000 batches: `w`, `u`, `m` and `P` each took about 0.3 s.

Power cuts, full disks and a week's end while it's open were left to the project's tests.

### For the owner to decide

NOTES.md allows each of these, but each could hurt. Today is 7 Jan 2027. *Mid-season* is the sample
season with every date 13 weeks sooner, so that today stands for 8 Apr.

1. **`w` refuses a sown batch that's at its crop's limit, though the ticket has it wait.** In
   mid-season, `w` on Basil for 8 Feb says "Basil for 8 Feb is already sown and would wait 1 week, but
   can hold 0 weeks." A new crop's limit is 0, so that's the usual answer once it's sown. Raising the
   limit also lets remedies sow that crop early. This is the open question in NOTES.md.
2. **Changing a sown order's pots rewrites what was sown.** In mid-season, Tomato for 1 Feb was sown
   on 14 Dec, in 3 trays. Type 900 over its 300, and the sheet has 9 trays sown on 14 Dec and 948
   plants to repot this week, from the 384 seeds that were really sown. The only hint is "its sowing
   week has passed", which was there before. Type 100, and it counts 1 tray where 3 were sown.
3. **`w` can swap which batch is outside, with no job for it.** Have 20 sq ft unheated, and hardy
   Pansy and Viola that can hold 2 weeks, each with 180 pots for 18 Jan. Each spends 1 week heated and
   4 unheated, the last in trays of 18 at 1.6 sq ft, with no losses. The page for 21 Dec sends Pansy
   out. After `w` on Pansy, it sends Viola out instead. This week's printout says "Counted as outside
   since 21 Dec: Viola", but Jobs says "No jobs." and "Moving plants outside makes room." Here the
   benches still fit with Pansy out, but Viola is counted as outside and never was.
4. **`w` can make past weeks Short, by taking a tender sale past 120 days from the frost date.** Have
   100 sq ft unheated, frost on 19 Sep 2026, and a tender crop that can hold 2 weeks, with 1,800 pots
   for 11 Jan. It spends 1 week in trays of 128 and 4 in trays of 18, all unheated, at 1.6 sq ft and
   with no losses. It goes outside on 14 Dec. After `w`, that move is gone from every page, and the
   verdict is "Short of bench space in 5 weeks, first on 14 Dec 2026." Nothing says why.
5. **Two varieties can have the same line in the list of remedies.** In the sample season, rename
   Tomato to "Tomato 'Brandywine Pink'", and add a copy called "Tomato 'Brandywine Red'". At 80 columns,
   `m` on 3 May lists "Cut Tomato 'Brandywine … for 10 May from 600 to 0 pots" twice. Nothing on that
   screen says whose order Enter will delete.
