# Notes

## Open questions
None.

## Rules that must always hold
1. The new router gives exactly the old router's travel time, in whole seconds, or both say that
   there is no route.
2. No route that a driver may take is quicker than the one I'm given, and I'm only told "no route"
   when there is none.
3. Directions never use a closed road or a banned turn, or go the wrong way along a one-way road.
4. Directions lead from my start to my destination with no gaps, and their times add up to the total.
5. Landmarks are never trusted after a road gets faster.
6. Landmarks that are stale, damaged or missing can make an answer slow, but never wrong. An atlas
   that's forged on purpose may be believed on a run that doesn't load the roads, so long as README.md
   says so, accidents are caught, and `--compare` audits it.
7. I never get directions from a roads file that stops in the middle of a line.
8. If I give landmarks and an edit has cost me the atlas's speed, I'm told to run `prepare`, and doing
   so ends the warning. The exception is roads for which `prepare` would now save no atlas anyway.
9. No vehicle is sent to two calls, or to a call for another kind.
10. No candidate could legally arrive sooner than the one sent, and a call is only left unserved if
    none could arrive in time. Landmarks never change who is sent.
11. A moving vehicle is never told to begin with a banned turn. That includes the way on from a pickup.
12. Adding `then` never changes who is sent to any call, or how soon they reach it.
13. The steps lead through the call's junction to the `then` junction with no gaps, and add up to
    Finish's driving time.
14. No legal journey that reaches the call as soon could finish sooner, and I'm only told "Finish: no
    route" when none has a way on. So landmarks never change a Finish line.
15. No closure, trip, vehicle or call is ever lost behind a vertical tab, a form feed, U+0085, U+2028 or
    U+2029.
16. Joining lists that have byte-order marks never gets a vehicle sent twice.

## Other rules that a user would notice
### Settled by the owner
- "Keeps the loader" doesn't mean that every run calls it. It's the only code that makes a network from
  a roads file, but `prepare` saves what it made in the atlas. That's used in its place while the
  file's SHA-256 fingerprint, without closures and comments, is the same.
- The old C module may be changed. Its loader has been made faster, and reads the same files with the
  same messages. Its search is as it was, but that it can be told which road a vehicle arrives by.
- The command falls back to its own search with no landmarks, which spreads in all directions as the
  old router does. The old router stays a second opinion, so a comparison still means something then.
- Reopening a closed road isn't "getting faster". Landmarks are measured with every road open and every
  turn allowed, so closures and bans can come and go. A new road does count as faster, and so does a
  one-way road that's made two-way.
- A closure lasts until its line is taken out of the roads file. There are no times of day.
- A driver may turn around at a junction, unless that turn is banned like any other.
- Two kinds of map may be slow: an unbranched chain of a million junctions, and one where most roads
  take 0 s, so that the landmarks hardly steer.
- Bans apply across a pickup, so the way on never begins with a turn that's banned from the road that
  the vehicle came by. It can be slower than `route` from the call's junction, or be "no route" where
  `route` finds one.
- A vehicle never reaches a call later so as to finish sooner, even if that leaves it no way on.
- With `--compare`, an atlas that's forged to make a link too quick can give a false time. That's marked
  `Old router DISAGREES`, but the atlas isn't called damaged.
- A list of trips, vehicles or calls that's cut short is believed. So is a roads file that's cut at the
  end of a line, or that has a line appended to an unfinished one.
- One absurdly slow road can cost the atlas, and `prepare` doesn't say so.
- `prepare --out` replaces any file but its own input, even if the roads file is empty. It refuses a named
  pipe and `>(command)` with exit code 3.
- A call for a kind that no vehicle has, such as `Any`, just gets "no vehicle left".

### The rest
- "Faster" means faster than when `prepare` last ran. A road that's slowed and then put back doesn't
  spoil the landmarks, and one that's made faster does, even while it's closed.
- A road is known by its number, so one that's renumbered counts as new.
- Without `--landmarks`, the search spreads in all directions and gives no warning.
- Junction and road numbers are from 0 to 2^63 - 1, and a road takes from 0 to 2^32 - 1 seconds. A
  roads file has at most 500 million lines.
- A roads file is refused whole, with a line number, if it repeats a number, names a junction or a
  road that isn't there, or bans a turn that nobody could make.
- A roads file with no final line feed is refused as cut short, whatever other mistakes it has. One
  that holds only a byte-order mark isn't empty, so it's refused too.
- A ban is for one direction. `noturn 10 2 10` bans turning around on road 10 at junction 2.
- A trip of `route` or `batch` starts at a junction and not on a road, so no ban applies to its first
  step. The same goes for a vehicle with no `by`.
- A trip from a junction to itself takes 0 seconds, and has no steps.
- Of several equally quick routes, any may be given, and landmarks may change which. For a call with
  `then`, it's one that allows the quickest way on, so adding `then` may change the steps to the call.
- With `--compare`, the old router finds a pickup's best way in for itself, by a second kind of search.
- A vehicle that's already at the call's junction carries on under the bans of its `by` road.
- Directions have a line for each road, with its number, even where the name stays the same.
- "Junctions examined" counts each junction that a search stood at once, including both ends. A search
  through an atlas only stands at crossings, so it adds the other junctions along its route.
- Landmarks are all in the largest part of the network in which every junction can reach every
  other. Trips on an island are right, but aren't steered. For an atlas, landmarks are crossings, and
  the largest part is the one with the most crossings.
- A crossing is a junction with three or more roads that aren't dead ends, or one that has a ban or is
  next to one. Others count too, so that there are at most 16 roads from one to the next, and at most
  the last 16 of a dead end have none. So an atlas's landmark may be in a long dead end.
- An atlas from before that limit is used with no warning, though `assign` is slow with it on long roads.
- `prepare` saves plain landmarks and no atlas if the junction, road and ban lines come to under 64 KiB
  or to 4 GiB or more, or if the roads take 2^30 seconds or more in all.
- Damage to an atlas is only reported if it's in a part that the run reads. A run that loads the
  roads, for `--compare` or from a pipe, reads and audits all of it, and calls one that fails damaged.
- Plain landmarks have no checksum. Damage to them is only reported if it makes them unreadable or
  unsafe to use.
- Plain landmarks that `prepare` sent down a pipe get the "searching slowly" warning if the roads suit
  an atlas. Only a `prepare` that saves to a file ends it.
- A run that's refused for a mistake in its input gives no warning about its landmarks.
- A batch reads all its trips and then the roads, and doesn't see later edits. A mistake on any line
  refuses the batch before anything is printed. Blank lines and # comments are skipped.
- Lines end in LF or CR LF. A carriage return in the middle of a line is a mistake, even in a comment,
  in the roads, the trips, the fleet and the calls.
- An unusual line break is a mistake in its line, even a blank one or at its very end. It's reported
  before that line's other mistakes, but after an earlier line that's malformed. A lone byte 0x85, in a
  name that isn't UTF-8, isn't one.
- A batch goes on after a disagreement, and exits with 1 at the end.
- `assign` reports one mistake: the roads file's if it has one, or else the fleet's first, or else the
  calls' first. A line that has `by`, `free`, `within` or `then` twice is malformed.
- `any` is only special in a call. A vehicle of kind `any` is only sent to calls of kind `any`.
- Names and kinds are compared byte for byte, and needn't be UTF-8. A vehicle and a call may share a
  name. Control characters and invalid bytes in a name are printed as U+FFFD.
- In the fleet and the calls, a byte-order mark counts as at the start of a line if only blanks and other
  marks come before it. Otherwise joining a list that ends in blanks, with no line feed, would break rule 16.
- A vehicle that's already at the call's junction still waits until it's free.
- `prepare` replaces its file whole or not at all, and refuses to overwrite the roads file.
- With `--out /dev/stdout`, `prepare` prints only the landmarks. A pipe gets plain ones, whatever the
  size of the roads. An atlas has to be saved by its file's name, so with `> FILE` that exits with 3.
