# Notes

## Open questions
None.

## Rules that must always hold
1. The addition is never blamed for a shadow that an existing building or wall already casts. No
   light passes under one that isn't raised, so that shadow includes the ground's.
2. A block casts the same shadow with its corners in any order that leaves its roof facing the same
   way. For a hip, that's from any corner and either way around. So a copy of an existing building
   takes nothing.
3. Light never slips through the seam between two roof faces, or arrives from below the horizon.
4. No direction is traced unless it has unit length, whatever the C library answers.
5. Every wall, building and window of the study is traced, at every sample of the season.
6. No window is traced from inside an existing building, or the ground under it.
7. Any height that's recommended, and every choice, has been traced in full and meets the limit at
   every window of the study, even in a neighbor's copy.
8. No better design is missed. For every offered design that meets the limit, the recommended one or
   another choice is at least as tall at the eaves and has at least as much floor. If the proposal
   meets the limit, it's the recommended one.
9. No design is taller than the proposal, or has a corner more than a millimeter outside its
   footprint. The ends of a ridge aren't held to that millimeter.
10. A window's figures for any one design are the same with `--neighbor` as without it, and the same
    if a choice is proposed outright, by its corners, eaves and rise.
11. The tables, calendars and elevations show what was traced. All the sun that the recommended
    design takes is shown as lost, even any that the proposal spares.
12. A reason names the worst of its reader's windows that are over the limit: the first that loses
    most, before rounding.
13. A neighbor's copy, printed or drawn, never names another building's window or gives its figures.

## Other rules that a user would notice
- Nothing existing is taken away. If the addition replaces a roof, sun that this frees isn't set
  against the loss.
- `lowest_eaves` is tried even if the steps miss it.
- A moved corner or a rise that's halfway between two millimeters goes to the greater. A roof's
  width is measured between the rounded corners.
- A wall has also vanished if it's so short that the rounded corners aren't a convex shape.
- Floors are compared as they're shown, to 0.1 m².
- The 5,000 combinations include those that aren't offered. `least_floor` is checked even if no
  setbacks are listed.
- If no design meets the limit, the reason is for the lowest eaves on the footprint with least
  floor, with ties broken as for a choice.
- A slope whose eaves aren't parallel to its ridge is two flat halves, folded upward along a
  diagonal. So every block is convex, to the millimeter.
- Windows are only in the upright walls of existing buildings.
- A hip roof's ends slope as its sides do, so each is set back by half of the roof's average width.
- A wall's worst day is the one on which its windows lose most as proposed. If they lose nothing,
  it's the day on which they lose most to the recommended design, or else the middle of the season.
- A wall is drawn once in each hour in which the sun is in front of it: at half past, or else on the
  hour, or else at the first sample that has it there. A brief shadow may fall between two pictures.
- The plan's letters go in the study's order, A to Z and then AA, with one for each block, even if
  blocks share a name. A blank name gets none. Names that only touch don't overlap.
- Of two letters that overlap, the one whose building shows on top stays. Letters also keep off the
  walls' numbers and the north arrow, but those never turn names into letters.
- The year has no 29 February. The equator counts as north.
- A study with an unknown field is refused.
- A window that doesn't fit is reported before any that's buried. Either message is for the
  architect, and isn't a neighbor's copy, so it may name any window even with `--neighbor`.
- A point is judged against each building alone. So it isn't buried on the joint between two that
  touch, but it is on the floor of one that stands on the ground. A free-standing wall buries
  nothing. A gable that rounding tilts outward, by under a millimeter, counts as upright.
- The report replaces any file of its name, except the study itself.
