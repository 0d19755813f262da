# Notes

## Rules that must always hold
README.md defines their terms. Rules 1, 2, 4 and 8 hold of every card: mine, the guests' and a reversed one.

1. Each path on a card begins where the one before it ends, unless the card shows a gap between them.
2. A card never sends anyone against a one-way restriction, even if the map also has a two-way copy of it. The exception is a two-way line over the same ground with different points, which isn't a copy.
3. A part of the ride that can't be matched is shown as a gap, and never papered over. A gap that `--trim` closes is shown by its row in the list. The exception is a short ride against a one-way, which a legal way near it may replace.
4. The legs' distances add up exactly to the printed total, and that total is the length of the paths on the card.
5. A short piece beside a gap, or a detour, that rests on one to three points is never on my card without a warning. The piece becomes part of the gap, and the detour is marked.
6. If my trace lies exactly on a legal ride, with no other path running beside it, I'm never told that another path fits almost as well. The exception is a turn up to about 50 m before a small roundabout, which may be sent round it.
7. A stretch where my recorded points can't tell two paths apart is marked, also if they leave from the crossroads where I start. One exception is just inside a fork: up to 15 m where I start or resume, and 25 m where I end, break off or turn back, so `Via` may name the wrong arm. The others are two paths that part for under 100 m, and a long stretch that README.md's rule for two paths close together doesn't cover.
8. Every numbered junction that a card's ride goes through, or whose corner it cuts, is on that card, and every number on it is a junction within 30 m of that ride, along the paths. The exception is a cut corner whose first crossing already gives another number: its junction is left off, and doesn't move to the second crossing. A junction that I only reach in a gap, or on a side trip that's taken for noise, isn't on the ride.
9. Repeating any line at the end of the map, or any track point in place, changes neither my card nor the scores.
10. With `--trim METERS`, the guests' ride is my ride with its marks, in order, from the same start to the same finish, with only the listed parts changed. None of those is longer than METERS.
11. With `--reverse`, the card is my ride, or the trimmed one, from its finish to its start, with the same marks and gaps. It lacks nothing but under 15 m of one-way path at either end of a piece. If there's no such card that keeps these rules, none is printed.

## Other rules
These add to README.md.

### Points and stops
- The first point, the last, and each that's at least 25 m from the one kept before it are matched. Where those double back once, by over 120 degrees, the tip of the turn is matched. Breaks between GPX segments are ignored.
- A point's candidates are the paths within 50 m.
- It's a stop if the kept points double back at least twice within 60 m, and the recorded ones at least five times. It's matched at its center, so its noise gets no mark, except as README.md says of a wait at the start. On about one noisy stop in a thousand at a roundabout, a few points that go round it add a lap.
- A turn near a stop has to stand out from the stop's noise to keep its tip. One far point in the midst of a stop doesn't.
- Up to about 100 m that's ridden back and then again may be taken for noise, as a short side trip may. Either then only gets a mark if that leaves a stray, or a point that's far from the path.

### Gaps
- Points that are too many or too far off to be strays are a gap.
- There's a gap between points that are over 1 km apart. So there is if the route would be more than 100 m over twice the straight line, or is less likely than a gap. Distances between points are measured past any strays, and from the first point of a stop.
- A long part of the trace that stays more than about 35 m from any path is a gap. A stop there is a gap or doubtful. Riding against a one-way path is a gap too, unless a legal path runs beside it.
- Gaps that touch once a short piece has joined them are one. In both scores, only `Gaps` and `km` leave that piece out.
- A trace that never moves along a path, such as a single point, is one gap.

### Marks
- A stretch shows only one reason for doubt.
- Points over 200 m apart are joined by the shortest legal route, which is marked. Between 50 and 200 m, the route is marked if a second is almost as likely.
- A point that's over 25 m from its matched path is far from it. If nothing is ridden around it or a stray, the next stretch is marked, or the last at the finish, and none if a gap comes first.
- For two paths close together, each has to stay within 50 m of the other. Every such way counts, such as one between any two bridges, however many it passes. It only turns back where the ride does. A point that's matched just where they part or meet is one of the stretch's, and a stretch with no points isn't marked by this rule.
- A detour's points are those that are matched between its two crossings. Its 150 m is from the recorded point to any of the way between the point before and the point after.
- Paths that only meet the ride at a crossing are no reason for doubt, also where it starts, ends, breaks off, resumes or turns back. Up to 15 m into a path counts as at the crossing. Beyond that, a path is a reason only if it gets less than a meter further from the trace than the ride does for every two that it goes, so one that turns away by about 30 degrees or more isn't. A path that leaves the ride and rejoins it runs beside it, however short it is, but see the exceptions to rule 7.
- A point that could be at the crossing on either side of a short gap is no reason for doubt.

### Legs
- A ride that starts, ends or turns back within 30 m of a junction is said to do so at the nearest one, even where a cut corner begins. That's measured along the paths, in either direction. Any other turn on a two-way path is a `turn back`.
- A cut corner's two crossings are different ones, on one piece. A crossing is where three or more paths meet. The nearest cut junction is the nearest by the way that links them, and the first in text order if they tie.
- Meeting the same junction number again within 250 m, with no other leg's end between, doesn't start a new leg.
- `Via` leaves out under 15 m of a path where the ride starts, ends or turns back inside it, unless the leg has nothing else. It still counts in the distance.

### The map
- A map is refused if it has a geometry other than LineString or Point, or a one-way value such as `reversible`, since skipping or guessing could mislead a guest. Access tags and turn restrictions aren't read.
- A path that's mapped twice stays in the first line that has it, also where a line goes back over itself. If it's one-way in both directions, each of the two paths takes the first name of a copy that's open in its direction.

### `--trim`
- Places are whole centimeters along a path. So a lap that begins just where I turn back, and would make guests turn there, goes from a centimeter further on.
- Guests turn back if they leave by the two-way path that they came by, after the loops that have already gone. They never do at either end of a piece, or between two one-way paths that run side by side.
- If the shortest ways across a gap tie, guests take one that sets off straight ahead, and then one that arrives facing the way that I went on.

### `--reverse`
- It's the usual card's `Via` that decides whether a one-way end is left off. Any mark on that end goes with it.
- A refusal only lists such an end if it's the end of a longer one-way part. The way across a closed gap may be a reason to refuse.
- On a street that's mapped as one-way in both directions, guests take the path that's open in their direction, under its name. A path that only runs beside mine is never taken in its place.
- A reversed card's legs are worked out afresh. So at a junction with several corners, a leg ends at the first that guests meet.
