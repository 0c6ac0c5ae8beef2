# Reviews
Nothing below is still open. Bugs 1 and 3 have been fixed, and so have unusual line breaks, byte-order
marks in joined lists, and calls named like `#1042`. The owner has accepted bug 2 and the other findings
as they stand, and NOTES.md lists them as settled.

## 2027-01-07, of commit 526712f
I found two bugs: one that's very slow, and a minor one that needs a forged atlas. I found no wrong
route, time or choice of vehicle from any honest input.

### Bug 1: with an atlas, `assign` takes minutes on a long road whose junctions are numbered alternately
The map is a ring road of 20,000 junctions, each with a driveway. Each is numbered just before its house.

    awk 'BEGIN { n = 20000; for (i = 0; i < n; i++) {
      print "junction", 2*i; print "junction", 2*i + 1
      print "road", 2*i, 2*i, 2*((i + 1) % n), 1; print "road", 2*i + 1, 2*i, 2*i + 1, 1 } }' > ring
    awk 'BEGIN { for (i = 0; i < 300; i++) print "A" i, "van", 132*i }' > fleet
    awk 'BEGIN { for (i = 0; i < 100; i++) print "C" i, "van", 398*i, "then 0" }' > calls
    directions prepare ring --out atlas
    directions assign ring fleet calls --landmarks atlas

**Right:** an answer in about a second. The ticket asks that of 100 pickups for 300 vehicles on a map 25
times the size, and without `--landmarks` this run takes 0.6 s.

**Seen:** 191 s, with no warning. The output is right. With the houses numbered after all of the ring's
junctions, a like run takes 2.5 s.

It doesn't need `then` or many calls. With `n = 150000`, the fleet `A1 van 2` and the one call
`C1 van 150000`, it takes 224 s. That's 0.2 s without landmarks, and 0.06 s by `route` with the same
atlas. Doubling the ring takes about four times as long. This isn't the unbranched chain that the owner
let stay slow, since `route` is quick here.

### Bug 2 (minor): a forged atlas can pass `--compare`'s audit and give a false time
Take the large town of src/main.tests, and use `forge_atlas` to halve the first tile's `seconds` and zero
its `rows`. Run `assign --compare --landmarks` with the fleet `A1 amb 1` and the call `C1 amb 4 within 60`.

**Right:** the warning that the atlas is damaged and `the soonest is A1 in 145 s`, or a stop. README.md
said of a forged atlas, "With `--compare`, the worst that it can do is stop the program."

**Seen:** no such warning, `none in time, the soonest is A1 in 72 s`, `Old router DISAGREES` and exit
code 1. So the user is alerted, but isn't told that the atlas is to blame. README.md now allows for this.

### For the owner to decide
Each of these follows the written rules, but could hurt someone. All exit with 0, and give no warning.
- **A pickup can be stranded to save a second.** Roads 1 (10 s) and 2 (11 s) both lead to the call, and
  every turn from road 1 is banned there. The vehicle takes road 1 and gets `Finish: no route`, though
  road 2 has a way on. It's NOTES.md's second open question. With turning around banned throughout the
  test region, 12 of 100 pickups had no way on.
- **A call that's named like `#1042` is dropped as a comment.** Two such calls give `Total: 0 calls, 0 sent`.
- **A list of calls that's cut short is believed.** `C1 amb 3 then 45`, cut to `C1 amb 3 then 4`, sends
  the patient to junction 4. Only the roads file needs a final line feed.
- **Two fleet files that are joined can send one vehicle twice,** if the second begins with a byte-order
  mark. That becomes an invisible part of its first name, so a repeated `A1` isn't refused.
- **A roads file can still lose a closure,** as README.md warns. Without its last line, or with that line
  appended to an unfinished comment, examples/town.roads sends 1 to 4 over the closed bridge.
- **One absurdly slow road costs the atlas.** Add a road of 4294967295 s to the region, as a way of
  saying "avoid this". `prepare` then saves plain landmarks without saying so, and 5,000 trips take 25 s
  and not 0.6 s.
- **`prepare --out` replaces any file but its own input,** even another roads file.

### What I tried
- About 6,200 random maps of up to 1,500 junctions, against a separate router that I wrote, following
  every printed step. They had many ties, roads of 0 s, loops, dense bans, and the largest numbers, times
  and waits. Each ran `route`, `batch` and `assign` with `by`, `free`, `within` and `then`, with its
  landmarks and without or with `--compare`, and again after closures changed and a road's time did.
- 1,200 damaged landmarks files of both kinds, and about 300 roads files cut inside a line. All were
  answered rightly or refused.
- 1,500 runs while the roads were replaced and two `prepare`s raced, and a `prepare` that was killed.
  Every answer was right for the old roads or the new.
- Links, pipes, a full disk, empty files, the same content twice, keywords as names, and odd characters.
- The region of 1.1 million junctions. 100 pickups took 0.5 s, or 1.6 s with turning around banned
  everywhere, or 2.3 s with the highways closed. 5,000 calls for 5,000 vehicles took 15 s.

## 2027-01-07, second review, of commit 20b9be9
The code is as it was for the review above, so I looked elsewhere. I found one more bug, which is about
speed. I found no wrong route, time, vehicle or warning.

### Bug 3: with an atlas, `assign` is 10 to 100 times over its target where dead ends are long
The map is a ring of 100 valleys, and has a million junctions. Each valley is a dead-end road of 5,000
junctions, each with a driveway.

    awk 'BEGIN { for (v = 0; v < 100; v++) for (i = 0; i < 5000; i++) {
      j = 10000*v + 2*i; print "junction", j; print "junction", j + 1
      print "road", j, j, (i ? j - 2 : (j + 10000) % 1000000), 2; print "road", j + 1, j, j + 1, 5 } }' > valleys
    awk 'BEGIN { for (i = 0; i < 300; i++) print "A" i, "van", 3331*i }' > fleet
    awk 'BEGIN { for (i = 0; i < 100; i++) print "C" i, "van", 9901*i, "then 0" }' > calls
    directions prepare valleys --out atlas
    directions assign valleys fleet calls --landmarks atlas

**Right:** under a second. The ticket asks that of 100 pickups for 300 vehicles on a million junctions,
with an atlas.

**Seen:** 45 to 57 s, with no warning. The output is right. It takes 21 s with no landmarks. After a road
is slowed, it takes 6 s and says `searching slowly until prepare is run again`, which is bad advice here.

One such valley is enough. I added one of 3,000 junctions, with driveways, to the region of slow/day.sh,
whose usual pickups still took 0.6 s. With the whole fleet at the head of the valley they took 12 s, and
100 pickups in the valley took 9 s. On a random map of a million junctions with no circuits, 100 pickups
took 113 s, against 74 s with no landmarks.

README.md says that an atlas walks each candidate out of its dead end, but its only example is a map
that's one unbranched chain, which the owner let stay slow. These maps branch, and a `batch` of 100
trips on the valleys takes 0.1 s. Unlike bug 1, it happens with shuffled junction numbers too.

### For the owner to decide
- **An unusual line break in a comment hides a closure.** End examples/town.roads with `# shut`, U+2028
  and `closed 15`, in place of its own closure. Some editors show two lines, but 1 to 4 goes over the
  closed bridge, with exit code 0. U+0085, a form feed and a vertical tab do the same. A carriage return
  is refused for this very reason.
- **A mistyped kind looks like a busy fleet.** With ambulances standing idle, a call of kind `Any`, or of
  their kind with a no-break space after it, gets `no vehicle left`. Nothing says that no vehicle ever
  had that kind.
- **`prepare` on an empty roads file replaces a good atlas,** and exits with 0. A failed export could
  leave such a file.
- **`prepare --out` refuses a named pipe, and `>(command)`,** with exit code 3 and a clear message. The
  same pipe works as /dev/stdout, and NOTES.md could be read as allowing any.

### What I tried
- About 1,600 random atlas maps of up to 9,000 junctions, joined from grids, chains, rings, trees, hubs
  and one-way pairs. They had sizes that just fill a page, scattered numbers, roads of hours, totals just
  under 2^30 s, waits near 2^31 and 2^32, CR LF, and comments longer than a piece. Each ran `route`, `batch`
  and `assign` with `then`, before and after edits that keep landmarks good. I checked the exact warning,
  ran the batches and calls with `--compare`, and checked a sample against a router of my own.
- Speed on 15 other shapes of map, of up to a million junctions. Apart from bug 3, 100 pickups took at
  most 4 s, on islands joined by long ferries. `--compare` took 80 s for one trip through a junction
  with 500,000 roads, which no real map has. On the region, fleets at 1 to 30 depots, long waits and
  100 kinds all met the one-second target.
- A roads file of 1 GB and 10 million junctions, from a pipe too, and a batch of 2 million trips.
- 2,400 runs while `cp` overwrote the roads in place. Each was right or was refused.
- Pipes that stall for over five minutes, closed standard streams, signals, one core, and odd file names.
- A limit on file size. A save that meets it exits with 3. Under `ulimit -f 300` or less, `prepare` can
  panic as it starts the C module. I put that down to the toolchain, and didn't count it.
