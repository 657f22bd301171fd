# Reviews

## 2027-01-06, of 7eac1da

**No bug found.** Five things are left for the owner to decide, below.

### What was tried
- 2,000 random streets, against a separate tracer that uses convex hulls and its own search. They
  had all four roofs, crooked corners either way around, raised buildings, setbacks, and latitudes
  to 75° north and south. Every figure and choice agreed, and so did every reason but those in 2
  below.
- Every neighbor's copy of those streets, with blocks that share a name. Each had the street's rows
  and the right reason. None named a window next door, nor did the pages, read for one street in
  five.
- The reports of 200 more streets: each calendar's totals, and 42,000 cells of the elevations,
  agreed with that tracer. No page was seen in a browser.
- Names that are empty, long, or have slashes, dashes, markup or control characters. Studies that
  are cut short, doubled or piped in, or have a repeated or misspelled field. A report that's the
  study by a link, or can't be written. The poles, a whole year, a site 99.9 km from zero, and a ray
  along the joint of two houses.
- The finest sampling on the sample street took 24 s, and a report on 100 houses with 400 windows
  took 50 s.

### For the owner to decide
Unless it says otherwise, each input is examples/street.json with the change that's given.

1. **A neighbor can be told that nothing meets the limit, when all of their windows do.** With
   `"lowest_eaves": 9` and `--neighbor "2 Alder Street"`, both rows say "met", and the whole verdict
   is "No height that was tried meets the limit." Nothing says that it's for another house's sake.
   This is NOTES.md's open question. The ticket asks for a verdict about that building alone, but
   SPEC.md has every recommended height meet the limit at every window.
2. **With no setbacks, the architect's reason may not be the window that loses most.** With
   `"eaves": 14` and `"lowest_eaves": 10`, she reads "With the eaves at 10 m, 4 Alder Street, Study
   would lose 134.0 h (19.7%)." The copy for that house says "Living room would lose 158.9 h
   (29.0%)" of the same height. Both are true, but hers understates the worst loss, and the neighbor
   holds a figure that she never saw. It happened in 48 of the 694 random streets that had no
   setbacks and were over the limit. It isn't listed as a bug, since two tickets keep this output as
   it was. But NOTES.md's "the first that loses most" doesn't say that it's only for setbacks.
3. **A recommended height meets the limit only at the sampling that was asked for,** which the
   output doesn't show. The sample's 7.8 m takes 119.2 h from the living room, of 120 h allowed.
   With `"samples_per_hour": 60` and `"window_grid": 32` it takes 120.1 h, and is over. With 1 and
   2, the program recommends 8.4 m, which takes 132.2 h at the default sampling.
4. **An addition on a hill is blamed for the hill's shadow, with no warning, unless the hill is
   described.** README.md says so. At 51.5° N and orientation 0, with a limit of 100 h, take an
   addition at [[-6, -24], [14, -24], [14, -16], [-6, -16]], with base 7, eaves 10 and lowest eaves
   9. A cottage at [[0, 0], [8, 0], [8, 6], [0, 6]], eaves 5, has a window in wall 1 (left 3, sill
   1, width 2, height 1.2). It loses 308.5 h, and no height will do. With a 7 m bank under the
   addition it loses 115.1 h, and 9.5 m is recommended.
5. **A search in which nothing meets the limit takes minutes, in silence.** examples/setbacks.json
   with all four walls offered 3 m has 2,401 combinations, and takes 2 s. With a limit of 0 hours it
   takes 132 s. README.md says "two or three minutes" of 5,000, which at that rate would be nearer
   five.

## 2027-01-06, of 3f32cad

**One bug, in the report's plan.** No figure or verdict was found to be wrong. This review looked
where the one above didn't, and the five things there still stand.

### The bug
**A high plot that's listed after its houses wipes them off the plan.**

- **Input:** examples/street.json, with this as the last of its `buildings`. It's a plot 0.4 m high
  under the north side of the street, described as README.md says to:

      {"name": "Bank", "corners": [[-10, 18], [33, 18], [33, 30], [-10, 30]], "eaves": 0.4}

  Run it with `--report`, with or without `--neighbor "4 Alder Street"`.
- **Right answer:** the plan shows 2 Alder Street, 4 Alder Street and the studio standing on the
  plot, as it does when the plot is listed first. README.md and the ticket for a neighbor's copy say
  that the plan "draws and names every building", and nothing asks for the buildings in any order.
- **What it did:** the plot is one plain gray rectangle, and no outline or ridge of those three can
  be seen. Their names and the blue window marks float on it. So the copy for number 4 has a plan
  without their house. The tables and the verdict are right, and there's no warning.

### What was tried
- The pictures themselves: two plans, and the elevations and most calendars of the setbacks sample.
  There's no browser here, so a script of my own painted their shapes. Text and the page's layout
  have still not been seen.
- 600 streets on a 3 m grid, so that blocks touch, overlap and stand inside each other. Every
  window's row stayed the same with the plan turned and moved, with the datum moved by 430 m, and
  with each building given twice and its sides also given as walls. 130 recommended choices,
  proposed outright, gave the same rows.
- 600 reports on blocks from a millimeter to 200 km in size, with 1 mm windows, and setbacks from
  1 mm to 100 km. None panicked, or drew at a place that isn't a number.
- About 70 ways to write a field or the file: exponents, too many digits, nulls, odd roofs and
  dates, a byte-order mark and other encodings. Each was read as meant, or refused with exit 2.
- Options that are misspelled, empty or repeated (the last one counts). Three runs that write one
  report at once, a full disk for the printed output, one core, and the program reached by a link.
- A block of flats with 300 windows took 1 s, and 4 s with setbacks. The sample's report among
  1,000 more houses took 14 s.

### For the owner to decide
Each input is examples/street.json with the change that's given.

1. **A window that's buried in another block "meets" the limit, with no warning.** Add a wing that
   overlaps number 4 and is 1 cm proud of its front, as a slip in measuring could make it:
   [[7, 18.99], [12, 18.99], [12, 28], [7, 28]], with eaves 3. The living room then has 0.0 h of sun
   now, and 9.5 m is recommended. With the wing flush, it's 7.8 m. That's true to the study, and to
   NOTES.md's rule for a window with no sun. Should such a window be refused, as one that doesn't
   fit its wall is?
2. **Reveals and overhangs can each put a recommended height over the limit.** NOTES.md says that
   both are left out, but README.md and the report don't. With a limit of just 25%, 8.6 m is
   recommended, and takes 24.9% from the living room. With 20 cm of raised wall at that window's
   sides and a block at its head, it takes 25.8%. And carrying the sample's recommended roof 40 cm
   past its walls takes 3.5 h more from that room, which had 0.8 h to spare.
3. **The plan's names have no room on a terrace.** Add eight houses, each 5 m wide, from x = 31 to
   71 and y = -8 to 0. Names such as "11 Alder Street" are then centered 33 px apart on one line, in
   12 px type, so they must overprint. It isn't listed as a bug, since I read this from their
   positions and didn't see it.
