# Notes

## Open questions
SPEC.md is a short brief. These are the choices that its owner is likeliest to want changed.

- **What does the command fall back to?** To its own search with no landmarks, which spreads in all
  directions as the old router does. The old router stays a second opinion, so a comparison still
  means something after a fallback.
- **Is reopening a closed road "getting faster"?** No. Landmarks are measured with every road open
  and every turn allowed, so closures and bans can come and go. A new road does count as faster,
  and so does a one-way road that's made two-way.
- **How long does a closure last?** Until its line is taken out of the roads file. There are no
  times of day.
- **May a driver turn around at a junction?** Yes, unless that turn is banned like any other.

## Rules that must always hold
1. The new router gives exactly the old router's travel time, in whole seconds, or both say that
   there is no route.
2. No route that a driver may take is quicker than the one I'm given, and I'm only told "no route"
   when there is none.
3. Directions never use a closed road or a banned turn, or go the wrong way along a one-way road.
4. Directions lead from my start to my destination with no gaps, and their times add up to the total.
5. Landmarks are never trusted after a road gets faster.
6. Landmarks that are stale, damaged or missing can make an answer slow, but never wrong.
