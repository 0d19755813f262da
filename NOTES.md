# Notes

## Rules that must always hold
1. Each path on my card begins where the one before it ends, unless the card shows a gap between them.
2. My card never sends me against a one-way restriction, even if the map also has a two-way copy of it. The exception is a two-way line over the same ground with different points, which isn't a copy.
3. A part of the ride that can't be matched is shown as a gap, and never papered over. A gap that `--trim` closes is shown by its row in the list. The exception is a short ride against a one-way, which a legal way near it may replace.
4. The legs' distances add up exactly to the printed total, and that total is the length of the paths on the card.
5. A short piece beside a gap, or a detour, that rests on one to three points is never on my card without a warning. The piece becomes part of the gap, and the detour is marked. Both are defined below.
6. If my trace lies exactly on a legal ride, with no other path running beside it, I'm never told that another path fits almost as well. The exception is a turn up to about 50 m before a small roundabout, which may be sent round it.
7. A stretch where my recorded points can't tell two paths apart is marked, also if they leave from the crossroads where I start. One exception is just inside a fork: up to 15 m where I start or resume, and 25 m where I end, break off or turn back. The others are two paths that part for under 100 m, and a long stretch that the rule below for a way beside the ride doesn't cover. Either may have no mark.
8. Every numbered junction that the matched ride goes through, or whose corner it cuts as defined below, is on my card, and every number on it is a junction within 30 m of that ride, along the paths. The exception is a cut corner whose first crossing already gives another number: its junction is left off, and doesn't move to the second crossing. A junction that I only reach in a gap, or on a side trip that's taken for noise, isn't on the matched ride.
9. Repeating any line at the end of the map changes neither my card nor the scores.
10. With `--trim METERS`, the guests' ride is my ride, in order, from the same start to the same finish, with only the listed parts changed. No loop goes and no gap closes without its row, and none is longer than METERS.
11. The guests' card connects, obeys every one-way and adds up exactly, as mine does. Rule 8 holds of it and the guests' ride, and it has all of my marks but those on a loop that went.
12. With `--reverse`, the card is my ride, or the trimmed one, from its finish to its start, with the same marks and gaps. It lacks nothing but the bits that are defined below. It connects, obeys every one-way and adds up exactly, as mine does. If it can't do all that, there's no card.
13. Repeating any track point in place changes neither my card nor the scores.

## Other rules
- A point's candidates are the paths within 50 m. The first point, the last, and each that's at least 25 m from the one kept before it are matched. Where those double back once, by over 120 degrees, the tip of the turn is matched. Times, and breaks between GPX segments, are ignored.
- A stop is matched as one point at its center, so its noise gets no mark. It's a stop if the kept points double back at least twice within 60 m, and the recorded ones at least five times. On about one noisy stop in a thousand at a roundabout, a few points that go round it add a lap.
- A turn near a stop keeps its tip, if that's over 25 m beyond the stop and stands out from its noise. One far point in the midst of a stop doesn't.
- Up to two points in a row may be left out as strays, if they're within 200 m of the last matched place. More, or further, is a gap.
- Points over 200 m apart are joined by the shortest legal route and marked as doubtful. Over 1 km apart, there's a gap. So there is if the route would be more than 100 m over twice the straight line, or is less likely than a gap. These are measured past any strays, and from the first point of a stop.
- A long part of the trace that stays more than about 35 m from any path is a gap. A stop there is a gap or doubtful. Riding against a one-way path is a gap too, unless a legal path runs beside it.
- An unbroken piece of the ride that's under 100 m, rests on at most three thinned points and has a gap beside it becomes part of that gap. Strays don't count as its points. Gaps that then touch are one. The search may also leave a longer piece between two gaps unmatched. In both scores, only `Gaps` and `km` follow this.
- A point that's over 25 m from its matched path is doubtful. If nothing is ridden around it or a stray, the next stretch is marked, or the last at the finish, and none if a gap comes first. A stretch shows only one reason for doubt.
- The route between two points that are 50 to 200 m apart is doubtful if a second is almost as likely.
- Another legal way is beside the ride if each stays within 50 m of the other for at least 100 m of the ride: from where they part, or the piece starts, to where they meet, or the piece ends. If the thinned points there, without strays, are on average less than 4 m nearer to the ride than to that way, the whole stretch is marked with `another path fits almost as well`, wherever there's no other mark.
- Every such way counts, such as one between any two bridges, however many it passes. It only turns back where the ride does. A point that's matched just where they part or meet is one of the stretch's, and a stretch with no points isn't marked by this rule.
- A detour leaves a legal way and rejoins it further on, without turning back, and is at least 20 m longer. If it has one to three thinned points, all within 150 m of that way, it's marked from the point before them to the point after, wherever there's no other mark. Its points are those that are matched between its two crossings, apart from strays. The 150 m is from the recorded point to any of the way between the point before and the point after. A lap, which comes back to where it left, is no detour.
- Paths that only meet the ride at the crossing where it starts, ends, breaks off, resumes or turns back are no reason for doubt. Up to 15 m into a path counts as at the crossing. Beyond that, a path is a reason only if it gets less than a meter further from the trace than the ride does for every two that it goes, so one that turns away by about 30 degrees or more isn't. A path that leaves the ride and rejoins it runs beside it, however short it is, but see the exceptions to rule 7. A ride that ends or turns back within 25 m of a narrow fork of two-way paths often has no mark, so `Via` may name the wrong arm.
- A point that could be at the crossing on either side of a short gap is no reason for doubt.
- A guide may turn back on a two-way path, and the card has a `turn back` there. It has none on a street that's mapped as one-way in both directions. A side trip of up to about 100 m, or as much that's ridden back and then again, may be taken for noise, even if it reaches a junction. It then only gets a `?` line if that leaves a stray, or a point over 25 m from the path.
- A ride that starts, ends or turns back within 30 m of a junction is said to do so at the nearest one. That's measured along the paths, in either direction.
- The ride cuts the corner of a junction that's off it if a way through the junction links two different crossings of one piece, with at most 100 m of ride between them. The way uses no path twice and none of that part of the ride, is at most 30 m from the junction to each crossing, and may go against a one-way. A crossing is where three or more paths meet. A junction is off the ride unless I go through it within 250 m, along the ride.
- A leg to a cut corner ends at the crossing that guests meet first. A crossing gives one number at most: its own, or else the cut junction that's nearest by such a way, and the first in text order if they tie. Where the ride starts, ends or turns back, it's the nearest junction, as above.
- Meeting the same junction number again within 250 m, with no other stop between, doesn't start a new leg.
- `Via` leaves out a bit of under 15 m where the ride starts, ends or turns back inside a path, unless the leg has nothing else. It still counts in the distance.
- A trace that never moves along a path, such as a single point, is one gap.
- A map is refused if it has a geometry other than LineString or Point, or a one-way value such as `reversible`, since skipping or guessing could mislead a guest. Access tags and turn restrictions aren't read.
- A piece that's mapped twice stays in the first line that has it, also where a line goes back over itself. If it's one-way in both directions, each of the two paths takes the first name of a copy that's open in its direction.
- The old match is scored at its best: each point stays on the path that it was snapped to, and the search picks only the directions and the routes between.
- For `--trim`, places are whole centimeters along a path. So a lap that begins just where I turn back, and would make guests turn there, goes from a centimeter further on.
- Guests turn back if they leave by the two-way path that they came by, after the loops that have already gone. They never do at either end of a piece, or between two one-way paths that run side by side.
- If the shortest ways across a gap tie, guests take one that sets off straight ahead, and then one that arrives facing the way that I went on.
- Where a piece starts or ends with a bit under 15 m that `Via` leaves out on my usual card, and that would stop `--reverse`, the reversed card leaves that bit off, with any mark on it. Its kilometers and `At km` don't count it.
- Any other one-way path refuses the reversed card. The message has the usual card's kilometers, and only lists a bit if it's the end of a longer one-way part. With `--trim`, a loop that went doesn't count, and the way across a closed gap does.
- A piece that's mapped as one-way in both directions doesn't stop `--reverse`. Guests take the path that's open in their direction, under its name. A path that only runs beside mine is never taken in its place.
- A reversed card's legs are worked out afresh. So at a junction with several corners, a leg ends at the first that guests meet.
