# Notes

## Open questions about the spec
None.

## Rules that must always hold
1. Every row that I supply is counted exactly once. A sighting counts for its own animal and its own camera or station, or else as out of season. A photo counts as unidentified, as a repeat or as the start of such a sighting. The saved rows are just the sightings that the estimate used, so none of them is out of season.
2. A mark for an unidentified cat is never counted as an animal.
3. A sighting or a photo on a day when its own camera was off is never used, and I'm told which one it is, even if it's out of season.
4. No row of my files, in season or out, vanishes into another row's cell without my being told. README.md gives the one exception, under "Lost rows".
5. The estimate and the map are those that I'd get by preparing the files by hand: thinning any photos, entering each station as one camera, and then cutting the sightings and working days down to any season. So a season that covers every working day changes nothing but the line `Out-of-season sightings`. And reordering the photos' rows, or entering a photo twice, never changes the number of sightings or the estimate.
6. If no animal was seen in the season at two different cameras or stations, I get no density.
7. The fast likelihoods are those of the plain formula, within tolerance.
8. The density comes from the detection rate and range that fit best, and its 95% interval holds the truth about 95 times in 100. README.md gives the exceptions, under "Where the search can miss" and "Thin surveys".
9. I'm never told that there are fewer animals than I have seen in the season.
10. The map adds up to the estimate, and puts no home outside the habitat.
11. Every cat that was seen in the season at cameras or stations more than 50 km apart is named, and no other, whether or not I get a density.
12. Every name in the animal table that differs only in case from another is in a caution that says so, and no other name is.
13. A caution changes no total, estimate, map or exit code.

## Other rules

### The files
- An option can be given only once, so sightings or photos that are in several files have to be joined first.
- CSV columns can be in any order and any case, and others are ignored. One that's needed can be there only once, and so can `station` with `--photos`. Cells are trimmed.
- Names are the same if they differ only in what can't be seen: the kind or number of spaces, invisible characters, or how an accent was typed.
- In a sightings file, two rows for the same animal, camera and day are two sightings.
- Times are taken as written, with no allowance for a change of the clocks.
- A camera has to stand within the grid's rectangle, though not on habitat. One that was moved needs a new name.
- Cells have to be at least 1 m, which catches a grid in degrees.
- A camera with a blank station shares one with any camera that gives its name as a station.
- A rejected sighting or photo stops the run, and every one is listed. Any other mistake, such as a mark for an animal in a sightings file, stops the run at the first one.

### The estimate
- Homes are taken to be at the centers of cells.
- A station stands at its first camera by name, even if that one never worked, or didn't in the season.
- A camera or station with no working days adds nothing, and isn't drawn.
- In rule 6, two cameras or stations at the very same position count as one. Facing ones a few meters apart count as two.
- In rule 8, the fit is the best among ranges from half a cell to endless, and rates up to 1,000 sightings a day. A peak beyond those is used, or declined, if the search comes upon it. A rate as absurd as 1e23 a day gets no caution.
- It also declines if the best fit isn't a peak with finite intervals, as when an endless range fits better than any peak, or if its range is under half a cell. It never falls back on a lower peak.
- The intervals describe the highest peak alone, and a second peak gets no caution. So with few cameras or few moves, they can leave out a density that's almost as likely.
- Rule 9 doesn't cover the density's interval, which is for such landscapes in general. In the example its low end comes to 26 animals, though 28 were seen.

### The cautions
- In rule 12, case is Unicode's, so `WEISS` goes with `Weiß`, and accents count. The Turkish pairs `İ`/`i` and `I`/`ı` count too. So `kIr` goes with both `Kir` and `Kır`, and gets a caution for each, since those two don't go together.
- The distances between cameras or stations are compared to the micrometer, for the cautions and for a station's 100 m.
- A run of working days is cut at the season's ends, so the caution about a survey of over a year may name `--from` or `--to` as a camera's date. A mistyped year that falls outside the season gets no caution.

### The output
- When it declines, it saves no map, so an older map at that path stays.
- If a caution can't be written, it says that the report is incomplete. When it declines, it still exits with 4. After an estimate it exits with 3, as for any lost output.
- If the sightings can't be saved, it still prints the report and saves the map, unless the path can't even be looked up. It exits with 3, even if it also declines.
- Neither `--map` nor `--save-sightings` can get past the check against overwriting by another path or a link.
- Saved names are those of the report, with nothing added, so a spreadsheet may take one that starts with `=` for a formula.
- The raster's numbers, and the ends of an absurdly wide interval, are written in full, but the fit only settles their first five or six digits, or fewer for such an interval. A cell that's below about 1e-150 may be written as 0.
