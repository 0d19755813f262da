# Notes

## Open questions
- SPEC.md names no file formats. The map is GeoJSON with OpenStreetMap's property names, and the trace is GPX.
- Should a gap count toward the total? Here it doesn't, since nobody knows how long the real way across it is. The card says so.
- The organizer's own Python module wasn't given, so legacy/nearest_path.py is written from SPEC.md's description of it.

## Rules that must always hold
1. Each path on my card begins where the one before it ends, unless the card shows a gap between them.
2. My card never sends me against a one-way restriction.
3. A part of the ride that can't be matched is shown as a gap, and never papered over.
4. The legs' distances add up exactly to the printed total, and that total is the length of the paths on the card.
5. A few noisy points don't move my ride to the other side of a canal.
