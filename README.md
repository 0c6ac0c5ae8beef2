# Faster Road Directions
Gives the quickest driving directions across a road network, avoiding closed roads and banned turns.

An old C module, in legacy/, loads the roads and searches outward in all directions. This command
keeps its loader, picks 16 landmark junctions, and uses the distances to them to steer its own
search. It can ask the old router too, and compare the travel times.

## Running it
Building needs a C compiler with POSIX threads. Keep the folder directions.foreign beside the program.

    stet build -o tmp/directions
    tmp/directions check examples/town.roads
    tmp/directions prepare examples/town.roads --out tmp/town.landmarks
    tmp/directions route examples/town.roads 1 4 --landmarks tmp/town.landmarks --compare

The last of those prints:

    From Depot (junction 1) to Hospital (junction 4)
      1. Take High Street (road 10) to Market Square (junction 2), 60 s
      2. Take Station Road (road 11) to Station (junction 3), 45 s
      3. Take Goods Yard (road 13) to Hospital (junction 4), 40 s
    Result: 145 s, 5 junctions examined
    Old router agrees: 145 s, 7 junctions examined

For many trips, `batch` loads the roads just once. It takes the same options as `route`, and a file,
or `-` for standard input, with two junction numbers on each line:

    printf '1 4\n7 3\n1 8\n' | tmp/directions batch examples/town.roads - --landmarks tmp/town.landmarks

The exit code is 0 for an answer, even "no route", 1 if the routers disagree, 2 for a mistake in the
input, and 3 if something couldn't be written.

## Sending vehicles
`assign ROADS FLEET CALLS` serves the calls in order. Each gets the vehicle of its kind that can arrive
soonest and hasn't been sent yet, or of equals, the first in the fleet. It takes the same options as
`batch`, and CALLS may be `-`. Both lists may have blank lines and # comments.

| Line or part | Meaning |
|-|-|
| `NAME KIND JUNCTION` | A vehicle or a call. A call of kind `any` takes every kind |
| `by ROAD` | The vehicle is arriving by that road, so banned turns apply to its first step |
| `free SECONDS` | The vehicle has to wait that long to set off |
| `within SECONDS` | The call is only served by a vehicle that arrives in that time or less |
| `then JUNCTION` | The call is a pickup, and the vehicle drives straight on to that junction |

    printf 'A1 ambulance 2 by 10\nA2 ambulance 2 free 30\n' > tmp/fleet
    printf 'C1 ambulance 4\nC2 any 4 within 60\n' | tmp/directions assign examples/town.roads tmp/fleet -

That prints:

    Call C1: send A2
    From Market Square (junction 2) to Hospital (junction 4)
      1. Take Church Lane (road 12) to Hospital (junction 4), 50 s
    Result: arrives in 80 s, 50 s driving

    Call C2: none in time, the soonest is A1 in 85 s

    Total: 2 calls, 1 sent

A call may also get `no vehicle left` or `no route`, and the exit code is still 0. With `--compare`,
the old router times every candidate, and has to find the same soonest vehicle and time.

`then` doesn't change who is sent or how soon, and `within` only limits reaching the call. With the same
fleet, `C1 ambulance 3 then 4` prints:

    Call C1: send A1
    From Market Square (junction 2) to Station (junction 3)
      1. Take Station Road (road 11) to Station (junction 3), 45 s
    Result: arrives in 45 s, 45 s driving
    Then to Hospital (junction 4)
      2. Take Goods Yard (road 13) to Hospital (junction 4), 40 s
    Finish: arrives in 85 s, 85 s driving

Finish covers the whole journey, or is `Finish: no route` if there's no way on. Banned turns apply at the
pickup like anywhere else, so of several equally quick ways to the call, the vehicle takes one with the
quickest way on. With `--compare`, the old router has to find the same onward time, or none too.

## The roads file
It's UTF-8 text, with lines in any order. Names are optional, and a line that begins with # is a comment.

| Line | Meaning |
|-|-|
| `junction NUMBER NAME` | A junction |
| `road NUMBER FROM TO SECONDS NAME` | A two-way road between two junctions |
| `oneway NUMBER FROM TO SECONDS NAME` | A one-way road |
| `noturn ROAD JUNCTION ROAD` | No turn from the first road into the second, at that junction |
| `closed ROAD` | The road is closed in both directions, until this line is removed |

Unless it's empty, the file has to end with a line feed. Otherwise it may have been cut short, and
every command refuses it with exit code 2. Trips, fleets and calls need no final line feed.

That doesn't catch every cut. A file that's cut exactly at the end of a line is still believed, and so
is one where a line was appended to an unfinished one. Either can lose a closure. So to change the
roads, write a new file, and rename it into place once it's complete.

Landmarks stay good when roads get slower, close, reopen or are removed, and when bans change. If a
road gets faster, is added or gains a direction, or the landmarks file is missing or damaged, the
command says why on standard error and falls back to searching in all directions. The times are
still right. Run `prepare` again to get the speed back.

## Speed
For a roads file of 64 KB or more, `prepare` saves an *atlas*: the landmarks, along with the network
that the loader made, ready to search. It *audits* all of that against the loader's network before
it completes the file. Later runs read the whole roads file, but only to find its
closures and to check that nothing else has changed but comments and blank lines. They then search
the atlas from both ends of each trip, passing over dead ends and junctions that just join two roads.

After any other edit, the roads are loaded again and the *plain router* answers, steered by the
atlas's landmarks if they're still good. It also answers for a small file, for plain landmarks, and
for an atlas from before the audit. That's slower, so if the landmarks are good and `prepare` would
now save an atlas, `route`, `batch` and `assign` say this once on standard error:

    directions: searching slowly until prepare is run again

slow/day.sh times a dispatch day on a made-up region of 1.2 million junctions (test/region.awk). On
four cores of a machine whose speed varies by about a third:

| | Before tuning | Now | Memory before | Memory now |
|-|-:|-:|-:|-:|
| `prepare`, which saves 110 MB | 13.7 s | 1.1 s | 810 MB | 370 MB |
| `batch` of 5,000 trips | 88 s | 0.59 s | 880 MB | 160 MB |
| One `route` | 4.5 s | 0.035 s | 880 MB | 15 MB |
| One `route` after a road is slowed | 4.8 s | 2.3 s | 880 MB | 810 MB |

The audit is about 0.2 s and 185 MB of `prepare`, and adds 0.7 s to a run with `--compare`. Hashing
the roads file is about 0.02 s of every run, and more on a processor without AVX-512.

Memory includes the C module's. A trip there examines about 190,000 junctions by the old router,
29,000 by the plain router with landmarks, and 2,300 by the atlas.

`assign` searches from many candidates at once. On that region, 100 calls for 300 vehicles take 0.2 s
with an atlas, 5 s after a road is slowed, and 85 s with no landmarks. With 5,000 vehicles and an atlas,
they take 1 s. `--compare` takes about a minute for each call there. An atlas walks each candidate out of
its dead end, so on a map that's one unbranched chain of 20,000 junctions, the same calls take 30 s.

On the region, 100 calls with `then` take 0.5 s with an atlas, 8 s after a road is slowed, and 105 s with
no landmarks. A million-junction grid of equal roads, with bans at every call, takes about 0.9 s.

## How sure it is
**Proved of both routers,** for the network that the loader hands over and any search that returns:
- No legal route is quicker than the answer, and "no route" means that there is none.
- The directions lead from the start to the destination, use no closed road or banned turn, obey
  one-way roads, and their roads add up to their time. That includes a moving vehicle's first turn.
- A junction's number finds that junction, and is only refused if there's no such junction.
- A search for a route always comes to an end. That says nothing of how soon, or that it doesn't panic.

**Proved of choosing a vehicle,** by either router, for the fleet and the calls as they were parsed:
- No vehicle is sent twice, or to a call for another kind, and an unserved call uses none up.
- No candidate could legally arrive before the time that's given, and none that's earlier in the fleet
  could arrive at that time. A sent vehicle's time is within the call's limit.
- A call is only left unserved if no candidate could arrive in time.

That a sent vehicle's own route gets it there at that time is checked on every call, and a mismatch
would stop the program. Together those leave only one vehicle to send, whatever the landmarks. That the
vehicle named by "none in time" could arrive as soon as is said is only tested.

**Proved of a pickup's journey,** by either router:
- The rules for choosing a vehicle hold whatever `then` says, and the steps to the call are as quick as
  any could be.
- The steps to the call and the steps on are together one legal route to the `then` junction, with no
  gap or banned turn at the call, and their roads add up to the two parts' times.
- After those steps to the call, no legal way on is quicker, and there's only none if none is legal.

That no other equally quick way to the call has a better way on is only tested, against a slow model and
the old router, and is checked by `--compare`. That looking for those ways comes to an end is only tested.

**For the plain router,** all that holds with no landmarks, and whatever a landmarks file holds. Its
route is proved to pass the check that it's given before it's printed. Landmarks are never trusted
if any road is faster than they recorded, wasn't recorded, or goes a way that it didn't. The roads
that are recalled for that from an audited atlas are proved to be the ones that it was audited against.

**For an atlas,** it holds if the atlas would pass the audit against today's network, the parts that
were read are that atlas's, and the closures that were found are today's. See `Chart.backs` in
src/chart.stet, and the claims on `Navigator.answer`. Those conditions rest on the following:
- *The audit is checked at run time,* by `prepare` and again by any run that loads the roads anyway,
  as `--compare` does. Passing it is proved to be enough for the rules above, so the code that makes
  an atlas isn't trusted. It covers every junction, road, ban and link, and that the landmarks
  overestimate no link. Names are only compared when a saved atlas is audited again, and that
  comparison is only tested. An atlas that was saved before `assign` existed is the same as a new one,
  but `prepare` didn't then check that it has no made-up ban.
- *Any other run believes an atlas whose checksums match.* Each part has a CRC-64, which catches
  accidents. An atlas that's forged on purpose could give a wrong answer there, so keep it where
  only those who may edit the roads can write. With `--compare`, the worst that it can do is stop
  the program.
- *That the roads haven't changed rests on SHA-256,* so a road that gets faster is noticed unless
  someone finds a collision. The code that hashes is only tested, against the standard library's.
- *A skim is proved to find each closure in the lines that it's given,* to make none up, and to hand
  every other line but comments and blank ones to the code that hashes. That the loader reads
  closures the same way is tested, and is checked whenever an atlas is audited.

An atlas's directions are legal because each route is checked at run time, by a check that's proved
right. One that failed would stop the program, and wouldn't be printed. That none fails is only tested.

**Proved of reading the roads:** all the text that's given to the loader or to a skim ends with a line
feed, or is empty. That a file that's cut short is then refused, with its line's number, is only tested.

**Proved of the warnings:** a run gives at most one. If it's given landmarks, the plain router only
answers without a warning when the roads have been found not to suit an atlas. Which warning it is,
that there's none when none is due, and that `prepare` ends it, are only tested.

**Also only tested:**
- All of the C code, which runs in a sandbox, and copying its network for the audit. The loader is
  compared with a plain one. That both routers give the same time is tested, on generated maps against
  a third, slow router and on a large city and region, and is checked by `--compare`.
- Cutting the roads file into pieces for the skim, and putting together the closures and hashes that
  the pieces give.
- Saving an atlas, and reading its parts back as a search asks for them.
- That `prepare` makes an atlas that passes the audit. If one didn't, it would stop and save nothing.
- That plain landmarks record the roads as they are, and that landmarks of either kind are accepted,
  stay accepted after harmless edits and make searches shorter.
- That no input makes the program panic.
- Reading trips, fleets and calls, looking up a `by` road, handing each to a router, the printed words,
  and the counts of junctions examined. `assign`'s decisions and Finish lines are compared with a slow
  model's, which also follows the printed steps and adds them up.
