# Notes

## Open questions
- **What is the "limit on lost sun"?** SPEC.md doesn't give its unit. Here it's for each window over
  the whole season, in hours, in percent of the sun that the window has now, or in both.
- **What is a "lower roof"?** Here the eaves come down in steps, and the roof keeps its shape and
  pitch. Flatter pitches and setbacks aren't searched.
- **Which days are winter?** Here they're December to February, or June to August south of the
  equator, unless the study names others.

## Rules that must always hold
1. The addition is never blamed for a shadow that an existing building already casts.
2. Light never slips through the seam between two roof faces.
3. Light never arrives from below the horizon.
4. Any height that's recommended has been traced in full, and meets the limit at every window.
5. No taller height among those on offer would have met the limit.
6. No direction is traced unless it has unit length, whatever the C library answers.
