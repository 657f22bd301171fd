# Reviews

## 2027-01-06, of 7eac1da

**No bug found.** Five things are left for the owner to decide, below.

### What was tried
- 2,000 random streets, against a separate tracer that uses convex hulls and its own search. They
  had all four roofs, crooked corners either way around, raised buildings, setbacks, and latitudes
  to 75° north and south. Every figure and choice agreed, and so did every reason but those in 2
  below.
- Every neighbor's copy of those streets, with blocks that share a name. Each had the street's rows
  and the right reason. None named a window next door, nor did the pages, read for one street in
  five.
- The reports of 200 more streets: each calendar's totals, and 42,000 cells of the elevations,
  agreed with that tracer. No page was seen in a browser.
- Names that are empty, long, or have slashes, dashes, markup or control characters. Studies that
  are cut short, doubled or piped in, or have a repeated or misspelled field. A report that's the
  study by a link, or can't be written. The poles, a whole year, a site 99.9 km from zero, and a ray
  along the joint of two houses.
- The finest sampling on the sample street took 24 s, and a report on 100 houses with 400 windows
  took 50 s.

### For the owner to decide
Unless it says otherwise, each input is examples/street.json with the change that's given.

1. **A neighbor can be told that nothing meets the limit, when all of their windows do.** With
   `"lowest_eaves": 9` and `--neighbor "2 Alder Street"`, both rows say "met", and the whole verdict
   is "No height that was tried meets the limit." Nothing says that it's for another house's sake.
   This is NOTES.md's open question. The ticket asks for a verdict about that building alone, but
   SPEC.md has every recommended height meet the limit at every window.
2. **With no setbacks, the architect's reason may not be the window that loses most.** With
   `"eaves": 14` and `"lowest_eaves": 10`, she reads "With the eaves at 10 m, 4 Alder Street, Study
   would lose 134.0 h (19.7%)." The copy for that house says "Living room would lose 158.9 h
   (29.0%)" of the same height. Both are true, but hers understates the worst loss, and the neighbor
   holds a figure that she never saw. It happened in 48 of the 694 random streets that had no
   setbacks and were over the limit. It isn't listed as a bug, since two tickets keep this output as
   it was. But NOTES.md's "the first that loses most" doesn't say that it's only for setbacks.
3. **A recommended height meets the limit only at the sampling that was asked for,** which the
   output doesn't show. The sample's 7.8 m takes 119.2 h from the living room, of 120 h allowed.
   With `"samples_per_hour": 60` and `"window_grid": 32` it takes 120.1 h, and is over. With 1 and
   2, the program recommends 8.4 m, which takes 132.2 h at the default sampling.
4. **An addition on a hill is blamed for the hill's shadow, with no warning, unless the hill is
   described.** README.md says so. At 51.5° N and orientation 0, with a limit of 100 h, take an
   addition at [[-6, -24], [14, -24], [14, -16], [-6, -16]], with base 7, eaves 10 and lowest eaves
   9. A cottage at [[0, 0], [8, 0], [8, 6], [0, 6]], eaves 5, has a window in wall 1 (left 3, sill
   1, width 2, height 1.2). It loses 308.5 h, and no height will do. With a 7 m bank under the
   addition it loses 115.1 h, and 9.5 m is recommended.
5. **A search in which nothing meets the limit takes minutes, in silence.** examples/setbacks.json
   with all four walls offered 3 m has 2,401 combinations, and takes 2 s. With a limit of 0 hours it
   takes 132 s. README.md says "two or three minutes" of 5,000, which at that rate would be nearer
   five.
