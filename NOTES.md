# Notes

## Open questions
None.

## Rules that must always hold
1. The plain router and the atlas each give exactly the old router's travel time, in whole seconds, or
   say as it does that there is no route.
2. No route that a driver may take is quicker than the one I'm given, and I'm only told "no route"
   when there is none.
3. Directions never use a closed road or a banned turn, or go the wrong way along a one-way road. That
   includes a moving vehicle's first step, and the first step on from a pickup.
4. Directions lead from my start to my destination with no gaps, and their times add up to the total. A
   pickup's lead through the call's junction to the `then` junction, and add up to Finish's driving time.
5. Landmarks are never trusted after a road gets faster. Stale, damaged or missing ones can make an
   answer slow, but never wrong. An atlas that's forged on purpose may be believed on a run that doesn't
   load the roads, so long as README.md says so, accidents are caught, and `--compare` audits it.
6. If I give landmarks and an edit has cost me the atlas's speed, I'm told to run `prepare`, and doing
   so ends the warning. The exception is roads for which `prepare` would now save no atlas anyway.
7. I never get directions from a roads file that stops in the middle of a line.
8. No closure, trip, vehicle or call is ever lost behind a vertical tab, a form feed, U+0085, U+2028 or
   U+2029.
9. No vehicle is sent to a call for another kind, or to two calls, even if lists that have byte-order
   marks are joined.
10. No candidate could legally arrive sooner than the one sent, and a call is only left unserved if
    none could arrive in time. Neither landmarks nor adding `then` ever changes who is sent to any call,
    or how soon they reach it.
11. No legal journey that reaches the call as soon could finish sooner, and I'm only told "Finish: no
    route" when none has a way on. So landmarks never change a Finish line.

## Other rules that a user would notice
### The roads
- Junction and road numbers are from 0 to 2^63 - 1, and a road takes from 0 to 2^32 - 1 seconds. A
  roads file has at most 500 million lines.
- A roads file is refused whole, with a line number, if it repeats a number, names a junction or a
  road that isn't there, or bans a turn that nobody could make.
- A roads file with no final line feed is refused as cut short, whatever other mistakes it has. One
  that holds only a byte-order mark isn't empty, so it's refused too.
- A closure has no times of day.
- A ban is for one direction. A driver may turn around at a junction, unless that turn is banned like
  any other, as it is by `noturn 10 2 10`.

### Lines and mistakes
- A carriage return in the middle of a line is a mistake, even in a comment, in the roads, the trips,
  the fleet and the calls.
- An unusual line break is a mistake in its line, even a blank one or at its very end. It's reported
  before that line's other mistakes, but after an earlier line that's malformed. A lone byte 0x85, in a
  name that isn't UTF-8, isn't one.
- A byte-order mark is ignored at the very start of the roads, and up to two are at that of the trips.
  In the fleet and the calls, one is ignored if only blanks and other marks come before it in its line.
  Otherwise joining a list that ends in blanks, with no line feed, would break rule 9.
- In the roads and the trips, a line that begins with # and a digit is a comment like any other.
- A batch reads all its trips and then the roads, and doesn't see later edits. A mistake on any line
  refuses the batch before anything is printed.
- `assign` reports one mistake: the roads file's if it has one, or else the fleet's first, or else the
  calls' first. A line that has `by`, `free`, `within` or `then` twice is malformed.
- A run that's refused for a mistake in its input gives no warning about its landmarks.

### Directions
- No ban applies to the first step of a trip of `route` or `batch`, or of a vehicle with no `by`.
- A trip from a junction to itself takes 0 seconds, and has no steps.
- Of several equally quick routes, any may be given. Landmarks may change which, and so may adding `then`.
- Directions have a line for each road, with its number, even where the name stays the same.
- Control characters and invalid bytes in a name are printed as U+FFFD.
- "Junctions examined" counts each junction that a search stood at once, including both ends. A search
  through an atlas only stands at crossings, so it adds the other junctions along its route.
- With `--compare`, a run goes on after a disagreement, and exits with 1 at the end.

### Vehicles and calls
- `any` is only special in a call, so a vehicle of kind `any` is only sent to calls of that kind. A call
  for a kind that no vehicle has, such as `Any`, just gets "no vehicle left".
- Kinds are compared byte for byte, as names are, and neither has to be UTF-8. A vehicle and a call may
  share a name.
- A vehicle that's already at the call's junction still waits until it's free, and carries on under the
  bans of its `by` road.
- A vehicle never reaches a call later so as to finish sooner, even if that leaves it no way on. So the
  way on can be slower than `route` from the call's junction, or be "no route" where `route` finds one.
- With `--compare`, the old router finds a pickup's best way in for itself, by a second kind of search.

### Landmarks and atlases
- Without `--landmarks`, there's no warning.
- When a command falls back, the plain router searches with no landmarks. The old router stays a second
  opinion, so a comparison still means something then.
- "Faster" means faster than when `prepare` last ran. A road that's slowed and then put back doesn't
  spoil the landmarks, and one that's made faster does, even while it's closed. A road is known by its
  number, so one that's renumbered counts as new.
- Landmarks are all in the largest part of the network in which every junction can reach every
  other. Trips on an island are right, but aren't steered. For an atlas, landmarks are crossings, and
  the largest part is the one with the most crossings.
- A crossing is a junction with three or more roads that aren't dead ends, or one that has a ban or is
  next to one. Others count too, so that there are at most 16 roads from one to the next, and at most
  the last 16 of a dead end have none. So an atlas's landmark may be in a long dead end.
- Two kinds of map may be slow: an unbranched chain of a million junctions, and one where most roads
  take 0 s, so that the landmarks hardly steer.
- Damage to an atlas is only reported if it's in a part that the run reads. A run that loads the
  roads, for `--compare` or from a pipe, reads and audits all of it, and calls one that fails damaged.
  One that's forged to make a link too quick passes, so its false time isn't blamed on the atlas.
- Plain landmarks have no checksum. Damage to them is only reported if it makes them unreadable or
  unsafe to use.

### `prepare`
- It saves plain landmarks, and doesn't say so, if the junction, road and ban lines come to under 64 KiB
  or to 4 GiB or more, or if the roads take 2^30 seconds or more in all. So one absurdly slow road can
  cost the atlas.
- It replaces its file whole or not at all. That can be any file but the roads file, even if the roads
  file is empty. It refuses a named pipe and `>(command)` with exit code 3.
- With `--out /dev/stdout`, it prints only the landmarks. An atlas has to be saved by its file's name,
  so with `> FILE` that exits with 3. A pipe gets plain landmarks, whatever the size of the roads. If
  the roads suit an atlas, those get the "searching slowly" warning until `prepare` saves to a file.
