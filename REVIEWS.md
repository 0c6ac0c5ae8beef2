# Reviews

## 2027-01-07, of commit 526712f
I found two bugs: one that's very slow, and a minor one that needs a forged atlas. I found no wrong
route, time or choice of vehicle from any honest input.

### Bug 1: with an atlas, `assign` takes minutes on a long road whose junctions are numbered alternately
The map is a ring road of 20,000 junctions, each with a driveway. Each is numbered just before its house.

    awk 'BEGIN { n = 20000; for (i = 0; i < n; i++) {
      print "junction", 2*i; print "junction", 2*i + 1
      print "road", 2*i, 2*i, 2*((i + 1) % n), 1; print "road", 2*i + 1, 2*i, 2*i + 1, 1 } }' > ring
    awk 'BEGIN { for (i = 0; i < 300; i++) print "A" i, "van", 132*i }' > fleet
    awk 'BEGIN { for (i = 0; i < 100; i++) print "C" i, "van", 398*i, "then 0" }' > calls
    directions prepare ring --out atlas
    directions assign ring fleet calls --landmarks atlas

**Right:** an answer in about a second. The ticket asks that of 100 pickups for 300 vehicles on a map 25
times the size, and without `--landmarks` this run takes 0.6 s.

**Seen:** 191 s, with no warning. The output is right. With the houses numbered after all of the ring's
junctions, a like run takes 2.5 s.

It doesn't need `then` or many calls. With `n = 150000`, the fleet `A1 van 2` and the one call
`C1 van 150000`, it takes 224 s. That's 0.2 s without landmarks, and 0.06 s by `route` with the same
atlas. Doubling the ring takes about four times as long. This isn't the unbranched chain that the owner
let stay slow, since `route` is quick here.

### Bug 2 (minor): a forged atlas can pass `--compare`'s audit and give a false time
Take the large town of src/main.tests, and use `forge_atlas` to halve the first tile's `seconds` and zero
its `rows`. Run `assign --compare --landmarks` with the fleet `A1 amb 1` and the call `C1 amb 4 within 60`.

**Right:** the warning that the atlas is damaged and `the soonest is A1 in 145 s`, or a stop. README.md
said of a forged atlas, "With `--compare`, the worst that it can do is stop the program."

**Seen:** no such warning, `none in time, the soonest is A1 in 72 s`, `Old router DISAGREES` and exit
code 1. So the user is alerted, but isn't told that the atlas is to blame. README.md now allows for this.

### For the owner to decide
Each of these follows the written rules, but could hurt someone. All exit with 0, and give no warning.
- **A pickup can be stranded to save a second.** Roads 1 (10 s) and 2 (11 s) both lead to the call, and
  every turn from road 1 is banned there. The vehicle takes road 1 and gets `Finish: no route`, though
  road 2 has a way on. It's NOTES.md's second open question. With turning around banned throughout the
  test region, 12 of 100 pickups had no way on.
- **A call that's named like `#1042` is dropped as a comment.** Two such calls give `Total: 0 calls, 0 sent`.
- **A list of calls that's cut short is believed.** `C1 amb 3 then 45`, cut to `C1 amb 3 then 4`, sends
  the patient to junction 4. Only the roads file needs a final line feed.
- **Two fleet files that are joined can send one vehicle twice,** if the second begins with a byte-order
  mark. That becomes an invisible part of its first name, so a repeated `A1` isn't refused.
- **A roads file can still lose a closure,** as README.md warns. Without its last line, or with that line
  appended to an unfinished comment, examples/town.roads sends 1 to 4 over the closed bridge.
- **One absurdly slow road costs the atlas.** Add a road of 4294967295 s to the region, as a way of
  saying "avoid this". `prepare` then saves plain landmarks without saying so, and 5,000 trips take 25 s
  and not 0.6 s.
- **`prepare --out` replaces any file but its own input,** even another roads file.

### What I tried
- About 6,200 random maps of up to 1,500 junctions, against a separate router that I wrote, following
  every printed step. They had many ties, roads of 0 s, loops, dense bans, and the largest numbers, times
  and waits. Each ran `route`, `batch` and `assign` with `by`, `free`, `within` and `then`, with its
  landmarks and without or with `--compare`, and again after closures changed and a road's time did.
- 1,200 damaged landmarks files of both kinds, and about 300 roads files cut inside a line. All were
  answered rightly or refused.
- 1,500 runs while the roads were replaced and two `prepare`s raced, and a `prepare` that was killed.
  Every answer was right for the old roads or the new.
- Links, pipes, a full disk, empty files, the same content twice, keywords as names, and odd characters.
- The region of 1.1 million junctions. 100 pickups took 0.5 s, or 1.6 s with turning around banned
  everywhere, or 2.3 s with the highways closed. 5,000 calls for 5,000 vehicles took 15 s.
