# Reviews
Bugs 1, 2, 4 and 5 have been fixed since, as have the false refusal of `--reverse` and the junction that's lost on a slip path. README.md gives the other findings as limits.

## 2027-01-08, at 4a2a1ba
Three bugs were found. Places are (east, north) in meters from 52 N, 5 E, with 68,458 m to a degree of longitude and 111,195 m to one of latitude. Unless it says otherwise, a line is two-way, and a trace is exact, with a point every 5 m.

### What was tried
- 3,000 generated rides through uneven towns, exact, noisy, or with stops, silences and trips off the map. Each was run plain, with `--trim`, `--reverse` and both, and with a line repeated. There was no panic, every card added up, and every reversed card had its junctions and names in the other order.
- Slip paths, traffic islands, parallel paths, roundabouts, laps, side trips and junctions with several corners.
- A file that's cut short, empty or there twice, track points in comments and CDATA, odd names and tags, a point at 0,0, a single point, and bad options.
- Rides of 200 km, a dense city, and a stop of 11 hours. Each took about a second or less, but for 200 km that's one-way in both directions with a map point every 5 m, which took 18 s.

### Bugs
**1. A junction that the guide rides through is left off the card, with no mark, if a short path cuts its corner.**
- Map: Dijk (0,0) (490,0) (500,0) (1000,0). Weg (500,-500) (500,0) (500,10) (500,500). Bocht (490,0) (500,10). Junction 01 is at (0,0), 02 at (500,0) and 03 at (500,500).
- Trace: (0,0) to (500,0) to (500,500). Every point is on Dijk or Weg, and one is on junction 02 itself.
- Right: `01 - 02 - 03`, by Dijk and then Weg, which is the card without Bocht. 02 is where guests have to turn and look for the next number. At the least, rule 7 asks for a `?` line, since NOTES.md says that a path that leaves the ride and rejoins it counts "however short it is".
- Got: `01 - 03`, via `Dijk, Bocht, Weg`, with no `?` line. It's the same with a point every meter, and for each of 25 starts from 0 to 24 m. With Bocht's ends 15 m from the corner, that happens for 21 of the starts, and at 20 m for 14. With about 4 m of noise and ends at 10 m, it's 28 rides of 40.
- If Bocht has `oneway=yes`, `--reverse` refuses this ride for `km 0.49 to 0.50 (Bocht)`, though the guide used no one-way path. It should print `03 - 02 - 01`.

**2. A stop at a roundabout becomes many laps if the recorder writes each position twice.**
- Map: Zuid (0,-400) (0,-15). Rotonde (0,-15) (15,0) (0,15) (-15,0) (0,-15), with `junction=roundabout`. Noord (0,15) (0,400). Junction 09 is at (0,15).
- Trace: (0,-400) to (0,-15) to (15,0), a stop of 900 points, and on by (0,15) to (0,400). The stop's points are `(15 + r.gauss(0, 10), r.gauss(0, 10))`, with Python's `r = random.Random(1)`. Every track point is written twice in a row, as by an app that logs each second and gets a new position every two.
- Right: `start - 09 - finish`, 0.81 km, which is the card with each point written once. A repeated position is no movement. NOTES.md allows one lap on about one stop in a thousand.
- Got: `start - 09 - 09 - 09 - 09 - 09 - 09 - finish`, 2.09 km, which is 15 laps. Only parts of them are marked, as `the trace is far from the path`. All of seeds 0 to 19 go wrong, with 1.58 to 2.59 km. `--trim 500` does take the laps off.

**3. Two short paths that fit equally well get no mark, and the order of the file decides.**
- Map: West (0,0) (500,0). Noord (500,0) (510,6) (520,0). Zuid (500,0) (510,-6) (520,0). Oost (520,0) (1000,0). Junction 05 is at (510,-6).
- Trace: straight from (0,0) to (1000,0), just midway between Noord and Zuid.
- Right: either path, with `another path fits almost as well`. That's rule 7, and its exception for a fork at an end doesn't apply.
- Got: `start - finish`, via Noord, with no `?` line. With Zuid before Noord in the file, it's `start - 05 - finish`, also with none. If the paths part for 30 m, 17 of 25 starts have no mark, and for 40 m, 12.
- Long paths lose the mark too if they're joined often. Take two of 600 m, 10 m apart, and a trace midway. Joined every 40 m, all of it is marked. Every 25 m, under half is, and every 15 m, none.

### For the owner to decide
These follow README.md or NOTES.md, but could hurt a user. Each was tried.
- **`--reverse` is often refused for a one-way street that the ride only starts on the corner of.** Dijk runs (0,0) to (1000,0), and one-way Zij crosses it at (0,0). Of 100 rides along Dijk with about 4 m of noise, 23 were refused, as in `km 0.00 to 0.00 (Zij)`, though that ride's usual card doesn't name Zij. Should a few meters at an end count? This adds to the open question in NOTES.md.
- **`--trim` cuts the destination off a long side trip if there's a roundabout on the way.** The trip goes 1 km up one road to junction 3, with a roundabout at 800 m, and back. `--trim 500` turns `1 - 3 - 2` into `1 - 2`: guests ride out, round the roundabout and back, with no `turn back`. The loop has its row, but few would read README.md's "a separate path" as covering this.
- **A turn on a street that's mapped as one-way in both directions isn't shown.** A side trip of 1 km each way has no `turn back` and no mark, and `--trim 500` takes 500 m off it. If the turn is far from any of the line's points, it's a gap.
- **A large METERS can take a whole round trip.** An 8 km round that ends 150 m past its start is a card of 0.15 km with `--trim 10000`, and one row.
- **A guide who really takes a slip path loses the junction.** On the map of bug 1, that card is `01 - 03` too, though it passes 7 m from 02, and the signs would have guests follow 02 first.
- **Riding against a one-way is replaced without a mark if a legal way is near.** For 10 to 80 m against it, with a way round that's 20 m to the side, the card takes that way and adds 40 m. Nobody has scouted it.
- **A two-way copy with one more point hides a one-way.** With one-way (0,0) (1000,0) and two-way (0,0) (500,0) (1000,0), the card goes west, with no mark.
- **A side trip to a junction can be lost at up to 100 m,** where NOTES.md says about 70. With points 3 to 60 m apart, that was 8 of 35 traces at 80 m, and one at 100 m. Each had a `?` line.

### What README.md calls proved
Each rule was read against its claims, and these were corrected.
- "Every junction that's ridden through is on the card" and "A ride with no one-way path is never refused" are proved of the matched ride, and not of the guide's. Bug 1 shows the difference.
- "No route between two points costs more than a gap" said too much. The claim only bounds the cost that's reported, so reporting a dear route at a gap's cost would meet it.
- "A point's place is one of its own candidates" starts after Python's answer is converted. Of that step, it's only claimed that the path is the map's.
- The claims allow any legal way across a closed gap, of any length and with no mark.

## 2027-01-08, a second review, at 6fdc816
Four more bugs were found, numbered on from those above. Places, lines and traces are given in the same way.

### What was tried
- 1,500 exact rides on winding roads, and 2,000 that start, end or turn back near a crossroads, a staggered crossing or an overpass, with points 1 to 45 m apart. All had the right junction list and no `?` line.
- Stops near a turn, errors that drift slowly, thrown points, hairpin ramps, spirals, a ring in one line, ferries with a wait, islands, and 400 trimmed rides with a wrong turn and a walk to lunch.
- Running it through a link, with no environment, with a misleading `PYTHONPATH`, without its Python half, on pipes, and into a full disk. Files with a byte order mark, in UTF-16, or with only a GPX route. Each worked, or failed with a message.
- A line of 40,000 points, 500 laps, and a trace of 500,000 points, each in under 2 s. A map of 6 million points took under a minute.

### Bugs
**4. A stop near the junction where the guide turns back takes that junction off the card, with no mark.**
- Map: Dijk (0,0) (500,0) (1000,0). Molenweg (500,0) (500,1000). Junction 01 is at (0,0), 02 at (1000,0) and 03 at (500,1000).
- Trace: (0,0) to (500,0) to (500,1000), back to (500,945), a stop of 600 points, and on by (500,0) to (1000,0). The stop's points are `(500 + r.gauss(0, 6), 945 + r.gauss(0, 6))`, with Python's `r = random.Random(0)`.
- Right: `01 - 03 - 02`, 3.00 km, which is the card without the stop. The trace runs exactly to 03 and back, and README.md says that thinning has to reach each turn. Rule 8 excuses a short side trip, but this one is 1 km each way.
- Got: `01 - turn back - 02`, 2.91 km, with no `?` line, so guests have no number to follow up Molenweg. All of seeds 0 to 19 go wrong, and 19 of them with the stop 35 m from 03.

**5. A long stretch between two paths gets no mark unless the trace averages almost exactly midway.**
- Map: West (0,0) (200,0). Zuid (200,0) (250,-15) (2250,-15) (2300,0). Noord (200,0) (250,15) (1250,15) (2250,15) (2300,0). Oost (2300,0) (2500,0). Junction 51 is at (1250,15).
- Trace: straight from (0,0.25) to (2500,0.25), which is 14.75 m from Noord and 15.25 m from Zuid.
- Right: either bank, with `another path fits almost as well` for those 2 km, as when the trace is just midway. That's rule 7: no recorder can tell the banks apart by 25 cm.
- Got: `start - 51 - finish`, with no `?` line. Half a meter further south, it's `start - finish`, also with none. Midway with 4 m of noise, 67 rides of 100 lack that mark.
- So the wrong path can be printed as certain. With the two 8 m apart, a guide on Zuid, and an error of 5 m that drifts over about two minutes, 14 rides of 100 went by Noord and 51, and 12 of those had no `?` line.

**6. Turning back before a small roundabout becomes a ride round it.**
- Map: Zuid (0,-1000) (0,-8). Rotonde (0,-8) (8,0) (0,8) (-8,0) (0,-8), with `junction=roundabout`. Noord (0,8) (0,400). Junction 01 is at (0,-1000) and 09 at (0,8).
- Trace: (0,-1000) to (0,-60) and back, with a point every 20 m. One is at the turn, and none is within 50 m of Rotonde.
- Right: `01 - turn back - 01`, 1.88 km, with no `?` line, which is the card with a point every 5 or 10 m. Rule 6 says that an exact trace with no path beside it is never told that another fits.
- Got: `01 - 09 - 01`, 2.03 km, by Rotonde, with `another path fits almost as well`. `--reverse` refuses it, though the guide used no one-way path.
- A turn at (0,-40) goes round too, with points 5, 10, 20 or 30 m apart. Its mark is `the route is much longer than the trace`.

**7. A piece of over 100 m with four points exactly on it is lost between two gaps, with its junction.**
- Map: West (0,0) (1000,0). Eiland (1300,0) (1450,0) (1600,0). Oost (1900,0) (2900,0). Junction 01 is at (0,0), 02 at (1450,0) and 03 at (2900,0). The two ferries aren't mapped.
- Trace: straight from (0,0) to (2900,0), with a point every 100 m.
- Right: `01 - GAP - 02 - GAP - 03`, 2.30 km. README.md says "A piece of 100 m or more, or with four points, is believed", and this is both.
- Got: `01 - GAP - 03`, 2.00 km, with one gap of 0.90 km. The old match's score has both gaps and 2.30 km. An island of 120 m is lost too, with a point every 20 m.

### For the owner to decide
- **One stale first point adds a false first leg, with no mark.** On the map of bug 4, a point at (500,180) before a ride from (500,0) to (1000,0) starts the card 180 m up Molenweg. If a junction is near that point, the card starts with its number. README.md only gives this limit for a far bank and a bridge.
- **Two thrown points add a side trip, with no mark.** On that map, ride along Dijk, with the points at 500 and 505 m replaced by (500,150) and (500,120). The card is `01 - turn back - 02`, 1.30 km for 1.00. Rule 5 doesn't cover it, since a detour never turns back. Should it?
- **A slow climb up a ramp with two hairpins gets a false mark.** On the one line (0,0) (500,0) (545,0) (500,12) (545,24) (1000,24), with a point every 2 m and 1 m of noise, all of 20 rides had `the route is much longer than the trace`. It meets NOTES.md's definition of a stop.
- **A position that flips between two places during lunch is ridden each time.** An hour of flips every 10 s, 720 m apart, in a city with a crossing every 50 m, took two minutes and gave 361 km for a ride of 1 km. Times are ignored, so nothing rules that out.
