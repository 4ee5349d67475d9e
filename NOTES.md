# Notes

## Open questions about the spec
None.

## Rules that must always hold
1. Every sighting that I supply is counted once, for its own animal and its own camera, or else as out of season.
2. A sighting or a photo on a day when its own camera was off is never used, and I'm told which one it is.
3. If no animal was seen at two different cameras, I get no density.
4. The fast likelihoods are those of the plain formula, within tolerance.
5. The density comes from the detection rate and range that fit best, and its 95% interval holds the truth about 95 times in 100.
6. I'm never told that there are fewer animals than I have seen.
7. The map adds up to the estimate, and puts no home outside the habitat.
8. No row of my files vanishes into another row's cell without my being told.
9. Every cat that was seen at cameras more than 50 km apart is named, and no other, whether or not I get a density.
10. A caution changes no total, estimate, map or exit code.
11. Every photo is counted exactly once, as unidentified, as a repeat or as the start of a sighting. The saved rows are just the sightings that the estimate used.
12. The estimate and map from photos are those that I'd get by thinning them by hand and entering each station as one camera.
13. Reordering the photos' rows, or entering a photo twice, never changes the number of sightings or the estimate.
14. Any estimate and map for a season are those that I'd get by cutting the sightings and working days down to it by hand.
15. A season that covers every working day changes nothing but the line `Out-of-season sightings`.
16. Every name in the animal table that differs only in case from another is in a caution that says so, and no other name is.
17. A mark for an unidentified cat is never counted as an animal.

With `--photos`, stations take the place of cameras in rules 1, 3 and 9, and in what's said below of the fit, the map and the cautions.

With `--from` or `--to`, "seen" in rules 3, 6 and 9 means seen in the season. Rules 2 and 8 still cover every row of the files. In rule 11, a photo may start a sighting that's out of season, which isn't used and so isn't saved. In rule 14, photos are thinned before they're cut.

## Other rules
- In a sightings file, two rows for the same animal, camera and day are two sightings. A burst of photos has to be entered as one row, or the interval will be too narrow.
- In rule 3, two cameras at the very same position count as one. Facing cameras a few meters apart count as two.
- In rule 5, the fit is the best among ranges from half a cell to endless, and rates up to 1,000 sightings a day. A peak beyond those is used, or declined, if the search comes upon it, but it may be missed. A rate as absurd as 1e23 a day gets no caution.
- As a limit to rule 5, the search can stop on a lower peak, with no caution. README.md says when and by how much, under "Where the search can miss".
- The intervals describe the highest peak alone, and a second peak gets no caution. So with few cameras or few moves, they can leave out a density that's almost as likely.
- A thin survey's intervals fall short of rule 5, but it gets a caution and isn't declined.
- Rule 6 doesn't cover the density's interval, which is for such landscapes in general. In the example its low end comes to 26 animals, though 28 were seen.
- As a limit to rule 8, a cell with a line break isn't always refused, so that notes can have several lines. README.md says what that misses, under "Lost rows", which covers the photos too.
- It also declines if the best fit isn't a peak with finite intervals, as when an endless range fits better than any peak, or if its range is under half a cell. It never falls back on a lower peak.
- When it declines, it still prints the totals. It saves no map, and leaves an older one as it was.
- The distances between cameras are compared to the micrometer, for the cautions and for a station's 100 m.
- If a caution can't be written, it says that the report is incomplete. When it declines, it still exits with 4. After an estimate it exits with 3, as for any lost output.
- A rejected sighting or photo stops the run, and every one is listed. Any other mistake, such as a mark for an animal in a sightings file, stops the run at the first one.
- A camera has to stand within the grid's rectangle, though not on habitat. Cells have to be at least 1 m, which catches a grid in degrees.
- A camera with no working days, or none in the season, adds nothing, and isn't drawn. One that was moved needs a new name.
- CSV columns can be in any order and any case, and others are ignored. One that's needed can be there only once, and so can `station` with `--photos`. Cells are trimmed.
- Names are the same if they differ only in what can't be seen: the kind or number of spaces, invisible characters, or how an accent was typed. Case counts, so `tashi` and `Tashi` are two animals.
- In rule 16, case is Unicode's, so `WEISS` goes with `Weiß`, and accents count. The Turkish pairs `İ`/`i` and `I`/`ı` count too. So `kIr` goes with both `Kir` and `Kır`, and gets a caution for each, since those two don't go together.
- A cell with no data has no habitat. Homes are taken to be at the centers of cells.
- A station stands at its first camera by name, even if that one never worked, or didn't in the season. A camera with a blank station shares one with any camera that gives its name as a station.
- Times are taken as written, with no allowance for a change of the clocks. A fraction of a second is refused.
- A run of working days is cut at the season's ends, so the caution about a survey of over a year may name `--from` or `--to` as a camera's date. A mistyped year that falls outside the season gets no caution.
- If the sightings can't be saved, it still prints the report and saves the map, unless the path can't even be looked up. It exits with 3, even if it also declines.
- Saved names are those of the report, with nothing added, so a spreadsheet may take one that starts with `=` for a formula.
- Neither `--map` nor `--save-sightings` may name an input or the other's file, by any path or link.
- An option can be given only once, so sightings or photos that are in several files have to be joined first.
- The raster's numbers, and the ends of an absurdly wide interval, are written in full, but the fit only settles their first five or six digits, or fewer for such an interval. A cell that's below about 1e-150 may be written as 0.
