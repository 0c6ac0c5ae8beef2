# Faster Road Directions
This command is for dispatch staff, who need thousands of routes a day across one road network. It gives
the quickest driving directions that avoid closed roads and banned turns, and it can send each of a list
of calls the vehicle that would get there soonest.

It's the successor to an old C module, in legacy/, which loads the roads and searches outward in all
directions. The command keeps that module's loader, but steers its own search by the travel times to 16
*landmark* junctions. It can ask the old router too, and compare the two answers.

## Getting directions
Building needs Stet, and a C compiler with POSIX threads. The build also makes the folder
directions.foreign, which has to stay beside the program. From the top of the project, these commands
build it, check a small town's roads for mistakes, save landmarks for them, and ask for a route:

    stet build -o tmp/directions
    tmp/directions check examples/town.roads
    tmp/directions prepare examples/town.roads --out tmp/town.landmarks
    tmp/directions route examples/town.roads 1 4 --landmarks tmp/town.landmarks --compare

The last of those prints:

    From Depot (junction 1) to Hospital (junction 4)
      1. Take High Street (road 10) to Market Square (junction 2), 60 s
      2. Take Station Road (road 11) to Station (junction 3), 45 s
      3. Take Goods Yard (road 13) to Hospital (junction 4), 40 s
    Result: 145 s, 5 junctions examined
    Old router agrees: 145 s, 7 junctions examined

Both options may be left out. `--landmarks` makes the search quicker, and `--compare` asks the old router.

For many trips, `batch` reads the roads just once. It takes the same options as `route`, and a file, or
`-` for standard input, with two junction numbers on each line. It skips blank lines and # comments.

    printf '1 4\n7 3\n1 8\n' | tmp/directions batch examples/town.roads - --landmarks tmp/town.landmarks

The exit code is 0 for an answer, even "no route", 1 if the routers disagree, 2 for a mistake in the
input, and 3 if something couldn't be written.

## Sending vehicles
`assign ROADS FLEET CALLS` serves the calls in order. Each gets the vehicle of its kind that can arrive
soonest and hasn't been sent yet, or of equals, the first in the fleet. It takes the same options as
`batch`, and CALLS may be `-`. Both lists may have blank lines and # comments.

| Line or part | Meaning |
|-|-|
| `NAME KIND JUNCTION` | A vehicle or a call. A call of kind `any` takes every kind |
| `by ROAD` | The vehicle is arriving by that road, so banned turns apply to its first step |
| `free SECONDS` | The vehicle has to wait that long to set off |
| `within SECONDS` | The call is only served by a vehicle that arrives in that time or less |
| `then JUNCTION` | The call is a pickup, and the vehicle drives straight on to that junction |

Here, the first ambulance is arriving by High Street, and so may not turn into Church Lane:

    printf 'A1 ambulance 2 by 10\nA2 ambulance 2 free 30\n' > tmp/fleet
    printf 'C1 ambulance 4\nC2 any 4 within 60\n' | tmp/directions assign examples/town.roads tmp/fleet -

That prints:

    Call C1: send A2
    From Market Square (junction 2) to Hospital (junction 4)
      1. Take Church Lane (road 12) to Hospital (junction 4), 50 s
    Result: arrives in 80 s, 50 s driving

    Call C2: none in time, the soonest is A1 in 85 s

    Total: 2 calls, 1 sent

A name can't begin with #. A line whose first word is # and then a digit from 0 to 9, as in
`#1042 ambulance 3`, is refused. Any other line that begins with # is a comment, so `#A7 ambulance 3` is
skipped with no warning.

Lists may be joined, since byte-order marks before a line's first word are ignored, and a name that's
repeated is refused. Names are otherwise compared byte for byte. So `A1` and `a1` are two vehicles, and
so are two names that only look alike, or that differ by any other invisible character or by a mark
further in. Each list that's joined has to end with a line feed, or its last line runs into the next.

A call may also get `no vehicle left` or `no route`, and the exit code is still 0. With `--compare`,
the old router times every candidate, and has to find the same soonest vehicle and time.

`then` doesn't change who is sent or how soon, and `within` only limits reaching the call. This
pickup is for the same fleet:

    printf 'C1 ambulance 3 then 4\n' | tmp/directions assign examples/town.roads tmp/fleet -

That prints:

    Call C1: send A1
    From Market Square (junction 2) to Station (junction 3)
      1. Take Station Road (road 11) to Station (junction 3), 45 s
    Result: arrives in 45 s, 45 s driving
    Then to Hospital (junction 4)
      2. Take Goods Yard (road 13) to Hospital (junction 4), 40 s
    Finish: arrives in 85 s, 85 s driving

    Total: 1 call, 1 sent

Finish covers the whole journey, or is `Finish: no route` if there's no way on. Banned turns apply at the
pickup like anywhere else, so of several equally quick ways to the call, the vehicle takes one with the
quickest way on. With `--compare`, the old router has to find the same onward time, or none too.

## The roads file
The roads file is UTF-8 text, with lines in any order. Names are optional, and a line that begins with #
is a comment.

| Line | Meaning |
|-|-|
| `junction NUMBER NAME` | A junction |
| `road NUMBER FROM TO SECONDS NAME` | A two-way road between two junctions |
| `oneway NUMBER FROM TO SECONDS NAME` | A one-way road |
| `noturn ROAD JUNCTION ROAD` | No turn from the first road into the second, at that junction |
| `closed ROAD` | The road is closed in both directions, until this line is removed |

Unless it's empty, the file has to end with a line feed. Otherwise it may have been cut short, and
every command refuses it with exit code 2. Trips, fleets and calls need no final line feed, so
a list that's cut short is believed: `C1 ambulance 3 then 45`, cut after the 4, goes on to junction 4.

Nor is every cut in the roads caught. A file that's cut exactly at the end of a line is still believed,
and so is one where a line was appended to an unfinished one. Either can lose a closure. So to change
the roads, write a new file, and rename it into place once it's complete.

Lines end in LF or CR LF. A vertical tab, a form feed, U+0085, U+2028 or U+2029 looks like the end of a
line in some editors, and could hide the next. So one anywhere in the roads, trips, fleet or calls is
refused with exit code 2, whatever the landmarks.

## Landmarks and atlases
`prepare` measures the travel times to and from the landmarks, and saves one of two kinds of file.
You give either one to `--landmarks`, and the command picks the router that goes with it.

- *Plain landmarks* are just those times, with a record of the roads that they were measured on. They're
  what a small map gets. They steer the *plain router*, which loads the whole roads file on every run and
  searches from the start of each trip. With no landmarks, it searches in all directions.
- An *atlas* is what `prepare` saves for a roads file of 64 KB or more. It also holds the network that
  the loader made, ready to search, and `prepare` *audits* all of it against that network before it
  completes the file. A later run reads the whole roads file, but only to find its closures and to check
  that nothing else has changed but comments and blank lines. It then searches the atlas from both ends
  of each trip, passing over short dead ends and junctions that just join two roads.

NOTES.md lists the few large maps that get plain landmarks anyway.

### When to run `prepare` again
The travel times are right whatever state the landmarks are in, but an edit to the roads can cost speed.

Closing or reopening a road costs nothing. Landmarks also stay good when roads get slower or are removed,
and when bans change. But after any edit other than to closures, comments and blank lines, an atlas can't
answer for itself, so the plain router answers, steered by the atlas's landmarks. Whenever the plain
router has good landmarks and `prepare` would now save an atlas, `route`, `batch` and `assign` say this
once on standard error:

    directions: searching slowly until prepare is run again

If a road gets faster, is added or gains a direction, or the landmarks file is missing or damaged, the
command says why on standard error, and falls back to searching in all directions. In either case, run
`prepare` again to get the speed back.

### Atlases from earlier releases
These are still accepted, but it's best to run `prepare` again if you have one:
- An atlas from before there was an audit only steers the plain router, and gets the "searching slowly"
  warning.
- One from before `assign` existed wasn't audited for made-up bans.
- One from before long roads were cut into stretches still answers, and it's tested that it passes its
  audit. But `assign` is slow with it on such roads, and gives no warning.

## Speed
slow/day.sh times a dispatch day on a made-up region of 1.2 million junctions (test/region.awk). These
figures are from four cores of a machine whose speed varies by about a third, and the memory includes
the C module's.

| Run | Time | Memory |
|-|-:|-:|
| `prepare`, which saves an atlas of 110 MB | 1.1 s | 370 MB |
| `batch` of 5,000 trips | 0.59 s | 160 MB |
| One `route` | 0.035 s | 15 MB |
| One `route` after a road is slowed | 2.3 s | 810 MB |

The audit is about 0.2 s and 185 MB of `prepare`, and adds 0.7 s to a run with `--compare`. Hashing
the roads file is about 0.02 s of every run, and more on a processor without AVX-512. A trip there
examines about 190,000 junctions by the old router, 29,000 by the plain router with landmarks, and 2,300
by the atlas.

`assign` searches from many candidates at once. These are its times on the region for 300 vehicles:

| Run | With an atlas | After a road is slowed | With no landmarks |
|-|-:|-:|-:|
| 100 calls | 0.2 s | 5 s | 85 s |
| 100 pickups | 0.5 s | 8 s | 105 s |

With 5,000 vehicles and an atlas, the calls take 1 s. `--compare` takes about a minute for each call.

An atlas cuts long roads and dead ends into stretches of at most 16 roads, however their junctions are
numbered. With one, 100 pickups for 300 vehicles take this long on other maps:

| Map | Time |
|-|-:|
| The region with a dead-end road of 3,000 junctions, and the calls in it or the fleet at its head | 0.9 s |
| A ring of 100 dead-end roads, each of 5,000 junctions with driveways | 0.4 s |
| A ring road of 20,000 junctions with driveways | 0.5 s |
| A million-junction grid of equal roads, with bans at every call | 0.9 s |

## What is proved, and what is only tested
The proofs are about both the plain router and the search of an atlas. They start from the network
that the C loader hands over, and from the trips, fleet and calls once those have been read. They end
with the answer, before it's put into words. They don't say that a run is quick, or that it can't stop
with a panic. For an atlas, they also rest on the conditions under "Trusting an atlas".

### Routes
These are proved:
- No legal route is quicker than the answer, and "no route" means that there is none.
- The directions lead from the start to the destination, and their roads add up to their time. They use
  no closed road or banned turn, even as a moving vehicle's first, and obey one-way roads.
- A junction's number finds that junction, and is only refused if there's no such junction.
- A search for one route always comes to an end.

For an atlas, the second rule holds because it's checked on every route, a pickup's included. The check
is proved right, and a route that failed it would stop the program and not be printed. That none fails
is proved for the plain router, and only tested for an atlas.

### Choosing a vehicle
These are proved of each call, whether or not it has `then`:
- The vehicle that's sent is of the right kind and hasn't been sent before. Only that one is used up.
- No candidate could legally arrive before the time that's given, and none that's earlier in the fleet
  could arrive at that time.
- A sent vehicle's time is within the call's limit, and a call is only left unserved if no candidate
  could arrive in time.

That a sent vehicle really gets there at that time is checked on every call, and a mismatch would stop
the program. Together those leave only one vehicle to send, whatever the landmarks. Nothing checks the
vehicle and time in a "none in time" line, except `--compare`. That it could arrive so soon is only tested.

### Pickups
These are proved:
- The steps to the call are as quick as any could be.
- The steps to the call and the steps on are together one legal route to the `then` junction, with no
  gap or banned turn at the call. Their roads add up to the two parts' times.
- After those steps to the call, no legal way on is quicker, and there's only "no route" if none is legal.

Another equally quick way to the call might have a better way on. That the best of them is taken is only
tested, and is checked by `--compare`.

### Landmarks and warnings
These are proved:
- The plain router keeps the rules above with no landmarks, and whatever a landmarks file holds.
- It never trusts landmarks if a road is faster than they recorded, wasn't recorded, or goes a way that
  it didn't. An atlas that passed its audit records roads truly. That plain landmarks do is only tested.
- A run gives at most one warning.
- If you give landmarks and the plain router answers, you're warned, unless the program finds that the
  roads don't suit an atlas.

The rest about warnings is only tested: which one you get, that you get one for bad landmarks on a small
map, that there's none when none is due, and that `prepare` ends it.

### Trusting an atlas
An atlas's answers are proved right on three conditions, which are `Chart.backs` in src/chart.stet:

1. **It passes the audit.** `prepare` audits it before saving it. So does a later run that loads the roads
   and still answers from the atlas, as with `--compare`. It's proved that an atlas that passes has every
   junction, road and ban, and that its shortcuts and landmarks overestimate no time. It may still
   underestimate one, which is left to the checks above. That its names are right is only tested.
2. **It's still the atlas that was audited.** A run with no audit believes each part whose CRC-64 matches,
   which catches accidents. An atlas that's forged on purpose could give a wrong answer, so keep it where
   only those who may edit the roads can write. With `--compare`, a forgery can at worst stop the
   program, or give an answer that's marked `Old router DISAGREES`.
3. **Only closures, comments and blank lines have changed, and today's closures are known.** Each run skims
   the roads file. The skim is proved to find every closure in the lines that it's given, to make none up,
   and to pass every junction, road and ban line on to be hashed by SHA-256. So noticing that a road has
   got faster rests on the hash, whose code is only tested. That the loader finds the same closures is
   tested, and is checked at each audit.

### What is only tested
- All of the C code, which runs in a sandbox, is only tested, and so is copying its network out. The
  loader is compared with a simpler one.
- Tests show that the old router gives the same times as the new ones. They use generated maps, a third,
  slow router, and a large city and region. `--compare` checks it on your own roads.
- Refusing a roads file that's cut short is tested. What's proved is that the loader and the skim are
  never given a line without its line feed.
- Tests show that an unusual line break is refused with the right line and message, and that files without
  one aren't. What's proved is that the loader and the skim are never given one, and that the check on a
  line of the trips, fleet or calls never passes one. That every line gets that check is only tested.
- Cutting the roads file into pieces to skim, and putting their closures and hashes together, is tested.
- Saving an atlas and reading it back is tested, and so is that `prepare` makes one that passes the audit.
  If one didn't, it would stop and save nothing.
- Tests show that good landmarks are accepted, stay accepted after harmless edits, and make searches
  shorter.
- Reading trips, fleets and calls is tested, and so is looking up a `by` road. That includes ignoring
  byte-order marks, and refusing a name that's repeated or begins with # and a digit.
- Tests show that `assign` takes the calls in order, carries who has been sent from one call to the next,
  comes to an end, and is quick on long roads.
- All that's printed is only tested, including each step's line, the sums in a Finish line and the
  junctions examined. A slow model checks `assign`'s decisions and Finish lines, and follows the printed
  steps.
- That no input makes the program panic is only tested.

## Working on the code
`stet prove --thorough` proves the claims, and `stet test --thorough --scripts` runs all of the tests.
NOTES.md has the rules that must always hold, and the finer points of what a user sees.

To follow a request, start at src/dispatch.stet, which picks by_atlas.stet or by_plain_router.stet to
answer it. Both go on to sheets.stet for trips or assign.stet for calls, and report.stet has the words.
Each module's tests are beside it, those of whole commands are in src/commands/, and the scripts in test/
try the built program.
