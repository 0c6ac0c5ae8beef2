# Faster Road Directions
Gives the quickest driving directions across a road network, avoiding closed roads and banned turns.

An old C module, in legacy/, loads the roads and searches outward in all directions. This command
keeps its loader, picks 16 landmark junctions, and uses the distances to them to steer its own
search. It can ask the old router too, and compare the travel times.

## Running it
Building needs a C compiler. Keep the folder directions.foreign beside the program.

    stet build -o tmp/directions
    tmp/directions check examples/town.roads
    tmp/directions prepare examples/town.roads --out tmp/town.landmarks
    tmp/directions route examples/town.roads 1 4 --landmarks tmp/town.landmarks --compare

The last of those prints:

    From Depot (junction 1) to Hospital (junction 4)
      1. Take High Street (road 10) to Market Square (junction 2), 60 s
      2. Take Station Road (road 11) to Station (junction 3), 45 s
      3. Take Goods Yard (road 13) to Hospital (junction 4), 40 s
    Result: 145 s, 5 junctions examined
    Old router agrees: 145 s, 7 junctions examined

For many trips, `batch` loads the roads just once. It takes the same options as `route`, and a file,
or `-` for standard input, with two junction numbers on each line:

    printf '1 4\n7 3\n1 8\n' | tmp/directions batch examples/town.roads - --landmarks tmp/town.landmarks

The exit code is 0 for an answer, even "no route", 1 if the routers disagree, 2 for a mistake in the
input, and 3 if something couldn't be written.

## The roads file
It's UTF-8 text, with lines in any order. Names are optional, and a line that begins with # is a comment.

| Line | Meaning |
|-|-|
| `junction NUMBER NAME` | A junction |
| `road NUMBER FROM TO SECONDS NAME` | A two-way road between two junctions |
| `oneway NUMBER FROM TO SECONDS NAME` | A one-way road |
| `noturn ROAD JUNCTION ROAD` | No turn from the first road into the second, at that junction |
| `closed ROAD` | The road is closed in both directions, until this line is removed |

Landmarks stay good when roads get slower, close, reopen or are removed, and when bans change. If a
road gets faster, is added or gains a direction, or the landmarks file is missing or damaged, the
command says why on standard error and falls back to searching in all directions. The times are
still right. Run `prepare` again to get the speed back.

## Speed
On a made-up city of a million junctions (test/city.awk), with trips between random junctions:

| | Junctions examined per trip | Time per trip |
|-|-:|-:|
| Old router | 515,000 | 400 ms |
| With no landmarks | 515,000 | 140 ms |
| With landmarks | 32,000 | 13 ms |

There, `prepare` takes 4 s and saves 100 MB, and each run takes 1.3 s to start and about 550 MB,
besides the C module's memory.

## How sure it is
**Proved,** of the network that the loader hands over, for any search that returns:
- No legal route is quicker than the answer, and "no route" means that there is none. That holds
  with no landmarks, and whatever a landmarks file holds.
- Landmarks are never trusted if any road is faster than they recorded, wasn't recorded, or goes a
  way that it didn't.
- A junction's number finds that junction, and is only refused if there's no such junction.

**Checked on every route,** by a check that's proved right: it leads from the start to the
destination, uses no closed road or banned turn, obeys one-way roads, and its roads add up to its
time. A route that failed would stop the program, and wouldn't be printed.

**Only tested:**
- All of the C code, which runs in a sandbox. So that both routers give the same time is tested, on
  generated maps against a third, slow router and on a large city, and is checked by `--compare`.
- That a search ends and its route passes the check.
- That `prepare` records the roads as they are, and that its landmarks are accepted, stay accepted
  after harmless edits and make searches shorter.
- Reading trips, the printed words, and the counts of junctions examined.
