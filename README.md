# Lost Winter Sun

An architect is planning an extra story, and the neighbors want to know what it will do to their
winter mornings. Lost Winter Sun is a command that tells them. You describe the street, the addition
and the most sun that any window may lose. It shows how many hours of direct sun each window would
lose, and finds the tallest roof that meets your limit. If you offer to set walls back, it also
shows how much floor each height can keep.

It works by following the sun through the season, and casting rays toward it from a grid of points
on each window, with and without the addition.

## Running it

You need Stet, Linux and a C compiler, since the program's sines and cosines come from the GNU C
library's `sincos`. From the top of this project, build it and run it on the sample street:

    stet build
    tmp/main examples/street.json --report tmp/street.html

It prints:

    An extra story at 5 Alder Street
    Direct sun from 1 Dec to 28 Feb at 51.5° N. Each window may lose up to 120.0 h and 25.0%.

    As proposed, eaves at 9.6 m, top at 11.6 m:
    Window                       Faces  Sun now     Lost  Share  Before noon  Limit
    2 Alder Street, Kitchen      SSW    604.5 h  115.9 h  19.2%      115.9 h  met
    2 Alder Street, Bedroom      SSW    732.8 h   64.9 h   8.9%       64.9 h  met
    4 Alder Street, Living room  SSW    548.6 h  153.0 h  27.9%       79.0 h  OVER
    4 Alder Street, Study        SSW    680.2 h  120.2 h  17.7%       12.3 h  OVER
    4 Alder Street, Attic        SSW    765.1 h    0.0 h   0.0%        0.0 h  met
    The studio, Workroom         SSW    590.4 h   83.1 h  14.1%        0.0 h  met

    Recommended, eaves at 7.8 m, top at 9.8 m:
    Window                       Faces  Sun now     Lost  Share  Before noon  Limit
    2 Alder Street, Kitchen      SSW    604.5 h   77.6 h  12.9%       77.6 h  met
    2 Alder Street, Bedroom      SSW    732.8 h    0.0 h   0.0%        0.0 h  met
    4 Alder Street, Living room  SSW    548.6 h  119.2 h  21.8%       60.9 h  met
    4 Alder Street, Study        SSW    680.2 h   22.3 h   3.3%        0.0 h  met
    4 Alder Street, Attic        SSW    765.1 h    0.0 h   0.0%        0.0 h  met
    The studio, Workroom         SSW    590.4 h   55.5 h   9.5%        0.0 h  met

    Lower the eaves by 1.8 m, to 7.8 m, to meet the limit at every window. With the eaves at 7.9 m, 4 Alder Street, Living room would lose 121.7 h (22.2%).

The first table is for the addition as you proposed it, and the second is for the roof that's
recommended. Each has a row for every window.

| Column | How to read it |
|-|-|
| Window | This is the building's name, and then the window's. |
| Faces | This is the point of the compass that the window looks toward. |
| Sun now | The window has this much direct sun over the whole season, without the addition. |
| Lost | The addition takes this much of that sun. It's never blamed for shade that's there already. |
| Share | This is the loss as a percentage of the sun that the window has now. |
| Before noon | This much of the loss comes before 12:00. |
| Limit | It says `OVER` if the window loses more hours, or a greater share, than you allow. |

So as proposed, the living room of number 4 would lose 153.0 of its 548.6 hours, which is over both
the 120 hours and the 25% that this study allows. The last line is the **verdict.** Here it says
that eaves at 7.8 m will do, and gives the **reason** that they can't be one step higher. If the
proposal meets the limit, or no height does, the verdict says so and there's no second table.

An hour in which half of a window is lit counts as half an hour. Hours and percentages are rounded
up to a tenth, so a loss never shows as zero, and a window is over the limit just when its figure
is. A loss that equals the limit meets it, and a window that has no sun now meets any limit.

`--report` is optional, and saves [an illustrated page](#the-report) as well. If you move the
program, keep the folder main.foreign beside it. It exits with 0 whatever the verdict, 2 for a
mistake in the study or the options, 3 if output couldn't be written, and 1 if the C library gave a
bad direction.

## Before you rely on a close result

- **Window reveals and roof overhangs are left out, and either can put a close result over the
  limit.** A window is taken to be flush with its wall, and a roof stops at its walls.
- **"Meets the limit" means at the sampling that you asked for,** by `samples_per_hour` and
  `window_grid`. Finer sampling can put a close result over. At the finest, the sample's 7.8 m takes
  120.1 h from one window.
- Times are solar time, so the sun is highest at 12:00. The sun is a point in a cloudless sky,
  placed by Spencer's series with no refraction.

## Describing a street

You describe a street in a JSON file, which is called a **study.** The easiest way to start is to
copy [examples/street.json](examples/street.json). Lengths are in meters, to the millimeter, within
100 km of zero. On the plan x is to the right and y is up the page. All heights, including sills,
are above one datum of your choice. A field that has no default is required.

| Field | Meaning | Default |
|-|-|-|
| `latitude` | Degrees north, or negative for south | |
| `orientation` | The bearing of the plan's y axis, in degrees clockwise from true north | |
| `limit` | `hours`, `percent` of its present sun, or both, to one decimal place: the most that any one window may lose over the season | |
| `addition` | A block, with `lowest_eaves` and `step`. The eaves are lowered a step at a time, and the roof keeps its shape | a step of 0.1 |
| `setbacks`, in the addition | Walls that may move inward, as in `[{"wall": 3, "most": 4, "step": 0.5}]` | none, and a step of 0.5 |
| `least_floor`, in the addition | The least floor that setbacks may leave, in square meters to one decimal place | 0 |
| `buildings` | Blocks, each with a `name` and any `windows`, and perhaps `raised`. Include the one that's being added to | |
| `walls` | Free-standing walls, as in `{"from": [5, 13], "to": [5, 20], "base": 0, "top": 2.2}`, and perhaps `raised` | none |
| `raised`, in a building or a wall | `true` if it has open air below it, or `false` | `false` |
| `season` | As in `{"from": "12-01", "to": "12-31"}` | December to February, or June to August in the south |
| `samples_per_hour` | Positions of the sun in each hour, 1 to 60 | 6 |
| `window_grid` | Points across and up each window, 1 to 32 | 4 |
| `title` | The heading of the output | Lost winter sun |

A **block** has four `corners` that go either way around a convex shape, a `base` (0 if a building
leaves it out), `eaves` and a `roof`. Wall 1 runs from the first corner to the second, and so on. A
roof is flat if it's left out, or else as in `{"shape": "gable", "rise": 3}`. The ridge of a `gable`
runs the same way as wall 1, and a `shed` rises from wall 1 to wall 3. The ridge of a `hip` runs
whichever way leaves room for 5 cm of it, whichever wall comes first. If neither way does, the roof
is a pyramid. Overlap blocks for wings and chimneys.

Every existing building and wall **stands on solid ground.** Whatever is straight below it stops
light, however far down, and counts as shade that's there already. Its `base` says where its walls
begin, for fitting windows and for drawing. If it has open air below it, as a footbridge or an upper
bay does, give it `"raised": true`, and light passes under its `base`. Otherwise a window that's
straight below a building is buried. The addition is always traced from its `base` up, so it may
overhang, and it can't have `raised`.

**The ground between buildings, and under the addition, casts no shadow.** Describe a bank or a high
plot as a flat-roofed building with no windows, whose `eaves` are at the level of its top:

    {"name": "Bank", "corners": [[-30, -25], [40, -25], [40, -10], [-30, -10]], "eaves": 7}

If that level is below 0, give it a `base` that's no higher. It may be listed anywhere. Where
buildings overlap, the plan shows the one with the higher top, or the later if they're equal, and
the addition shows over them all.

A **window** has a `name`, its `wall`'s number, `left` (from the wall's left end, as seen from
outside), `sill`, `width` and `height`.

**A study with a buried window is refused,** with or without `--neighbor`. A window is buried if any
point of its grid, 5 mm outside its wall, is inside an existing building, roof included, or the
ground under one. The message names the first such window, its building, and the first building that
covers it. A point on the surface isn't inside, and the addition buries nothing. Only those points
are checked, so **a covered strip between them goes unnoticed.** A larger `window_grid` narrows the
gaps.

The heights are traced one after another, with no bound on how many, so a `step` of a millimeter
down a tall building takes minutes. Find the height with a coarse step first, and then narrow
`eaves` and `lowest_eaves`.

## Setting walls back

A smaller footprint may let the roof stay higher. [examples/setbacks.json](examples/setbacks.json)
is the same street, but its addition offers to move two walls inward:

    "setbacks": [{ "wall": 3, "most": 3 }, { "wall": 4, "most": 3 }]

Run it in the same way:

    tmp/main examples/setbacks.json --report tmp/setbacks.html

After the two tables of windows, it prints:

    Choices that meet the limit:
    Eaves       Top  Wall 3  Wall 4    Floor  Corners
    9.6 m    11.6 m     0 m     3 m  72.0 m²  [[11, -8], [20, -8], [20, 0], [11, 0]]
    9.3 m    11.3 m     0 m   2.5 m  76.0 m²  [[10.5, -8], [20, -8], [20, 0], [10.5, 0]]
    8.9 m  10.775 m   0.5 m   1.5 m  78.8 m²  [[9.5, -8], [20, -8], [20, -0.5], [9.5, -0.5]]
    8.8 m    10.8 m     0 m     2 m  80.0 m²  [[10, -8], [20, -8], [20, 0], [10, 0]]
    8.6 m    10.6 m     0 m   1.5 m  84.0 m²  [[9.5, -8], [20, -8], [20, 0], [9.5, 0]]
    8.3 m    10.3 m     0 m     1 m  88.0 m²  [[9, -8], [20, -8], [20, 0], [9, 0]]
    8.1 m   9.975 m   0.5 m     0 m  90.0 m²  [[8, -8], [20, -8], [20, -0.5], [8, -0.5]]
    7.9 m     9.9 m     0 m   0.5 m  92.0 m²  [[8.5, -8], [20, -8], [20, 0], [8.5, 0]]
    7.8 m     9.8 m     0 m     0 m  96.0 m²  [[8, -8], [20, -8], [20, 0], [8, 0]]

    Build with the eaves at 9.6 m and wall 4 back 3 m to meet the limit at every window. That keeps 72.0 m² of 96.0 m².

Each row is a design that meets the limit at every window. It gives the heights of the eaves and of
the roof's top, how far each wall is set back, the floor that's left, and the new corners. Going
down the table trades height for floor, from 72.0 m² at the proposed height to all 96.0 m² at 7.8 m.

A listed wall may move inward, parallel to itself, by 0, by each multiple of its `step` below
`most`, and by `most`. Every combination is a **footprint**, and there may be up to 5,000. Its
corners are where the walls now meet, to the millimeter, and its **floor** is its area, to the
nearest 0.1 m². It isn't offered if a wall would vanish, or its floor is under `least_floor` or over
the proposal's, as rounding can make it.

The roof keeps its pitch, so its rise shrinks with its width, but it never grows or falls below
1 mm. Width is the average length of walls 2 and 4. For a hip it's that or the average of walls 1
and 3, whichever is less.

A **design** is a footprint at one of the heights on offer. The best at each height is the one with
most floor that meets the limit. Ties go to the least sun lost at all windows together, and then to
the smaller setback of wall 1, of wall 2, and so on. It's a **choice** if it has more floor than
every taller choice, and the tallest choice is recommended. To study another, propose it outright
with its corners and eaves, and a `rise` of its top less its eaves. Nothing is searched if the
proposal meets the limit.

The report has the same tables. Its plan numbers the addition's walls and outlines the recommended
footprint. A crooked roof can shift as its walls move, and take sun that the proposal spares. That's
shown as lost too.

**What makes a search slow.** A smaller design doesn't always lose less, so at each height every
footprint with more floor than the choices so far may be traced, at one window or more. The time
grows with combinations × heights × the rays of a window (days × `samples_per_hour` ×
`window_grid`²), and with the number of buildings. It's longest when few designs meet the limit. On
four cores the sample's 49 combinations take under a second, and 5,000 can take two or three
minutes. Start with coarse steps and few walls, and then narrow the heights, or raise `least_floor`.

## A copy for each neighbor

`--neighbor` gives a copy that's about one building's windows, with or without `--report`:

    tmp/main examples/street.json --neighbor "4 Alder Street" --report tmp/number-4.html

It prints:

    An extra story at 5 Alder Street
    Direct sun from 1 Dec to 28 Feb at 51.5° N. Each window may lose up to 120.0 h and 25.0%.
    Prepared for 4 Alder Street.

    As proposed, eaves at 9.6 m, top at 11.6 m:
    Window                       Faces  Sun now     Lost  Share  Before noon  Limit
    4 Alder Street, Living room  SSW    548.6 h  153.0 h  27.9%       79.0 h  OVER
    4 Alder Street, Study        SSW    680.2 h  120.2 h  17.7%       12.3 h  OVER
    4 Alder Street, Attic        SSW    765.1 h    0.0 h   0.0%        0.0 h  met

    Recommended, eaves at 7.8 m, top at 9.8 m:
    Window                       Faces  Sun now     Lost  Share  Before noon  Limit
    4 Alder Street, Living room  SSW    548.6 h  119.2 h  21.8%       60.9 h  met
    4 Alder Street, Study        SSW    680.2 h   22.3 h   3.3%        0.0 h  met
    4 Alder Street, Attic        SSW    765.1 h    0.0 h   0.0%        0.0 h  met

    Lower the eaves by 1.8 m, to 7.8 m, to meet the limit at every window. With the eaves at 7.9 m, 4 Alder Street, Living room would lose 121.7 h (22.2%).

The name is a building's `name`, matched exactly, and takes every block that has it. It's refused if
none of them has a window. The report has elevations and calendars for those windows alone. Its plan
draws and names every building, but marks no other windows.

**Every copy recommends the same design as yours,** and has the same choices, since a design has to
meet the limit at every window of the street. So a copy takes as long to search. Its reason names
the neighbor's window that loses most, of those that are over the limit. If none is, it says that
another building's would be, and not which. The windows of 2 Alder Street meet the limit as
proposed, and its copy ends with:

    Lower the eaves by 1.8 m, to 7.8 m, to meet the limit at every window. With the eaves at 7.9 m, a window of another building would be over the limit.

## The report

The report is one HTML page that needs no other files. It has the verdict, a plan of the street and
the printed tables. For each wall that has windows, it has shaded elevations through that wall's
worst day. For every window it has a calendar, in which a column is a day and a row is an hour. Its
colors tell apart the shade that's there already, the sun that stays, the sun that's lost, and the
sun that the recommended design gives back.

The plan names each building, taking a character as 7 px wide and 12 px high. If any two names would
overlap, the buildings get letters instead, with a key under the plan. A letter that would overlap
another moves to the nearest clear place, in steps of 12 px, so it may end up on the building next
door, or on a house that stands on its plot. **A plan is too crowded even for letters** if one finds
no clear place within 36 px across and up or down. It then stays where it is, and overprints. The
site's longer side is 520 px, so on a site of 200 m that's 14 m. Up to 49 single letters fit around
one spot, and about half as many from AA on. Leave out distant buildings that shade no window, and
the rest are drawn larger.

## What's proved

Stet's compiler proves the following for every study, when you run `stet prove`. The proofs are
about the counts of rays, from the study as it was read, and stop before anything is printed or
drawn.

- **Nothing is left out.** Every wall, building and window of the study is traced, at every sampled
  time of the season at which the sun is found to be up. A study is accepted only if it has a
  window, and each window has passed the check that it fits its wall.
- **Buried windows.** No window is traced from a point that's found to be inside an existing
  building or the ground under it, and no study is refused as buried unless it has such a point.
  Finding whether one point is inside one building is only tested.
- **Blame.** A ray counts as lost if it reaches the front of the window past every existing wall and
  building, and the addition blocks it. No other ray does. The counts for each hour and for the
  season are of exactly those rays.
- **The ground.** A ray that crosses under an existing wall, or under a side of an existing
  building, is shade that's there already, however far down it is, unless that one is `raised`. So
  the addition isn't blamed for it.
- **The same block twice.** An addition that's the same as an existing building takes nothing. Its
  corners may go either way around, and start anywhere that leaves the roof facing the same way.
- **Seams.** A block has no gaps between its faces, and stops every ray that passes through its
  inside, even at a seam. This is about each block alone, and not the joint between two that touch.
- **Faces.** A face stops every ray that touches it, even on an edge or at a corner, and no others.
  But a face or a side of the ground that's seen exactly edge-on stops nothing.
- **The horizon.** Rays are cast only toward a sun that's above the level horizon.
- **The height, with no setbacks.** A recommended height has been traced in full, and meets the
  limit at every window. No taller height on offer does. If none is recommended, none does.
- **The choices, with setbacks.** Each is on offer, and meets the limit at every window, counting
  every ray. Each is lower than the one before and has more floor, and the first is recommended. For
  any offered design that meets the limit, some choice is at least as tall at the eaves and has at
  least as much floor, unless the proposal itself will do.
- **A choice's size.** No choice is taller than the proposal, at its eaves or its top, or has more
  floor than it, or less than `least_floor`. No corner is as much as a millimeter outside the
  proposed footprint. Floor is the area to the nearest 0.1 m², halves up.
- **The reason.** The window that a verdict names is the first that loses most, before rounding, of
  those that are over the limit with the design that it names, and the loss is that window's. With
  no setbacks, that design is the lowest height that was refused.
- **A neighbor's copy.** It's made from all of that neighbor's windows, in order, and no others, and
  is refused only if they have none. Its designs and counts are the same as yours, so what it
  recommends, and each choice, meets the limit next door too. Where your verdict gives a reason,
  theirs is for the same design. It's the first of their windows that loses most, of those that are
  over the limit. It names none of theirs only if none is.
- **Rounding.** A count of rays becomes hours or a percentage by rounding up to the next tenth.

Two things aren't proved, but are **checked on every call.** Each sine and cosine from C has to be
on the unit circle, and each direction to the sun has to have unit length. Otherwise the program
stops.

## What's only tested

The rest is tried on examples and on generated inputs, when you run `stet test --scripts`. A test
can miss a case that a proof would catch.

- **Reading a study.** Tests check that a study is read as it's written, with the right defaults,
  and that a window is found to fit its wall just when it does.
- **Buried windows.** Whether a point is inside a building is compared with each roof's formula.
  Tests also check which window and building a refusal names.
- **The sun.** Where it is at a given time, and whether it's up, are compared with published figures
  and a second formula.
- **Shapes.** Tests check where a block's corners, ridge and folds are, where a wall's two triangles
  are, where a window's points are, and which way it faces.
- **Hip roofs.** On generated crooked footprints, a hip's ridge runs the way that has room for it. A
  square has a pyramid, even if it's turned and its corners are rounded to the centimeter.
- **Open air.** Tests check that light passes under what's raised and under the addition, and that
  the ground stops no more than it should.
- **Which search runs.** Tests check that the command runs the search with setbacks when any are
  listed, and the one for a lower roof when none is.
- **Setbacks.** Tests check which footprints are on offer, that their walls move by just the
  setbacks, and how far a roof's rise shrinks. How ties are broken, and which design is the reason
  if nothing will do, are compared with worked cases and with a plain tracer that tries every
  design. Each choice of one study is proposed outright from its printed row, and gives the same
  figures.
- **A neighbor's printed copy and page.** Tests check that these show nothing of another building's
  windows. Their rows and drawings are compared with the whole street's, and stay the same when the
  windows next door move. Tests also check that their verdict words a reason wherever yours does.
- **All that's shown.** The tables, every cell of the calendars, the choice of the worst day and
  sampled rows of the elevations are read back from one small study's output, and compared with a
  slow, plain tracer. The plan, the outlines and the verdict's wording are compared with cases
  worked out by hand. Generated latitudes, walls and days check that each hour of sun has an
  elevation.
- **A crowded plan.** Generated plans are read back, to check which building shows where several
  overlap, and that the names, letters and key are right.

The tracer is also compared with cases worked out by hand, and with a model that uses planes in
place of triangles. No test looks at the page in a browser.
