# Reviews

## 7 Jan 2027, at 6dd94ec

**No bug found.** All of this was tried in the built program, on a terminal:

- 120 random plans in mid-season, against a planner written for this review: the totals, seeds,
  plants, trays and frost date on every page, and about 550 presses of `w` mixed with `u`. `w` was
  accepted 199 times, and no past total changed. Then 240 random keys for each, with resizing.
- `w` in two copies at once. A file that's cut short, mended, deleted or reached through a link, and
  a printout that's a link to the plan. Other JSON, a repeated order, and `--jobs` piped into itself.
- Odd names, frost dates in the years 0 and 9999, time zones, pastes, and keys typed into a form.
- 26,000 batches: `w`, `u`, `m` and `P` each took about 0.3 s.

Power cuts, full disks and a week's end while it's open were left to the project's tests.

### For the owner to decide

NOTES.md allows each of these, but each could hurt. Today is 7 Jan 2027. *Mid-season* is the sample
season with every date 13 weeks sooner, so that today stands for 8 Apr.

1. **`w` refuses a sown batch that's at its crop's limit, though the ticket has it wait.** In
   mid-season, `w` on Basil for 8 Feb says "Basil for 8 Feb is already sown and would wait 1 week, but
   can hold 0 weeks." A new crop's limit is 0, so that's the usual answer once it's sown. Raising the
   limit also lets remedies sow that crop early. This is the open question in NOTES.md.
2. **Changing a sown order's pots rewrites what was sown.** In mid-season, Tomato for 1 Feb was sown
   on 14 Dec, in 3 trays. Type 900 over its 300, and the sheet has 9 trays sown on 14 Dec and 948
   plants to repot this week, from the 384 seeds that were really sown. The only hint is "its sowing
   week has passed", which was there before. Type 100, and it counts 1 tray where 3 were sown.
3. **`w` can swap which batch is outside, with no job for it.** Have 20 sq ft unheated, and hardy
   Pansy and Viola that can hold 2 weeks, each with 180 pots for 18 Jan. Each spends 1 week heated and
   4 unheated, the last in trays of 18 at 1.6 sq ft, with no losses. The page for 21 Dec sends Pansy
   out. After `w` on Pansy, it sends Viola out instead. This week's printout says "Counted as outside
   since 21 Dec: Viola", but Jobs says "No jobs." and "Moving plants outside makes room." Here the
   benches still fit with Pansy out, but Viola is counted as outside and never was.
4. **`w` can make past weeks Short, by taking a tender sale past 120 days from the frost date.** Have
   100 sq ft unheated, frost on 19 Sep 2026, and a tender crop that can hold 2 weeks, with 1,800 pots
   for 11 Jan. It spends 1 week in trays of 128 and 4 in trays of 18, all unheated, at 1.6 sq ft and
   with no losses. It goes outside on 14 Dec. After `w`, that move is gone from every page, and the
   verdict is "Short of bench space in 5 weeks, first on 14 Dec 2026." Nothing says why.
5. **Two varieties can have the same line in the list of remedies.** In the sample season, rename
   Tomato to "Tomato 'Brandywine Pink'", and add a copy called "Tomato 'Brandywine Red'". At 80 columns,
   `m` on 3 May lists "Cut Tomato 'Brandywine … for 10 May from 600 to 0 pots" twice. Nothing on that
   screen says whose order Enter will delete.

## 7 Jan 2027, at 723bdee

**One bug found, a small one.** This review looked where the last didn't, in the built program:

- The cursor on Sowing after `w` and `u`, for each batch of three crops. Clicks, a form over the list
  of remedies, terminals from 8 to 70 rows, and names of up to 170 letters.
- A shifted clock: Sunday midnight passing while it's open, in three time zones, two of them on the
  day that the clocks change. `w` on each side of it, a remedy left open over it, and a second season.
- Writes, syncs and renames made to fail, as on a full disk. 100 kills during a run of saves, a closed
  terminal, and a file changed during Ctrl-Z. No plan was lost or damaged. Power cuts weren't tried.
- 25 odd ways to type a number, and 22 edits of the file by hand.
- 2,000 crops, orders for every week until 2099, and 30 stages of 104 weeks. No key took over 1.3 s.

### Bug: on Sowing, the cursor leaves its batch when `w` is undone

- **Input.** Open the sample season on 7 Jan 2027. Press `o`, Down 4 times and `w`, which puts off
  Petunia. Press `s` and Down 10 times, to "Petunia: 400 pots ready on 24 May 2027". Press `u`, then `e`.
- **Right answer.** After `u`, the cursor is on the same 400 petunias, now for 17 May, and `e` sows
  them earlier. NOTES.md says, "While Sowing is open, the cursor stays with its batch through any
  change, including an undo." By README.md, a batch that's put off is the same batch, sold a week later.
- **What it did.** After `u`, the cursor was on "Tomato: 300 pots ready on 3 May 2027". `e` then sowed
  those tomatoes a week early, and saved that. The screen does show the wrong batch, and `u` takes it back.
- **Also seen.** The cursor left its batch in all 13 tries. Mostly it went to the crop's next one, as
  from Petunia's 300 pots for 3 May to its 500, which is easier to miss. A `w` in a second copy does it
  too: putting off Tomato there moved this copy's cursor from Tomato for 3 May to Lettuce for 26 Apr.

### For the owner to decide

NOTES.md allows both of these, but they could hurt. The five above are still open.

6. **Lengthening a stage in mid-season can drop this week's sowing, with no warning.** On 31 Mar, in the
   sample season, Jobs says to sow Tomato for 17 May. Change Tomato's Plug from 3 weeks to 4. That
   sowing moves to 22 Mar, a page that's already done, and this week has Tomato for 24 May in its place.
   Crops and Jobs don't say that 600 pots will now never be sown, and `w` counts them as already sown.
   The only hint is "its sowing week has passed", as on the batches that really were.
7. **A plan that's kept for a second season is judged by the first.** On 6 Jan 2028, have 140 sq ft
   unheated, 260 heated, and a tender crop with 1,800 pots for both 7 Jun 2027 and 5 Jun 2028. It spends
   2 weeks heated in trays of 128 and 4 unheated in trays of 18, at 1.6 sq ft and with no losses. Change
   the frost date from 8 May 2027 to 6 May 2028, and the verdict is "Short of bench space in 4 weeks,
   first on 10 May 2027", though each spring fits with its own date. Orders also opens on the oldest
   sale, and its columns have no year: in the sample season, pots typed under "5 Apr" replaced 2027's.
