# Reviews

## 2027-01-09, at 72724b4

One bug, of speed. I found no panic, and no answer that SPEC.md, README.md or NOTES.md rules out.

### Bug: a large survey takes minutes if one name covers many cats

In an empty folder, with the built program as `leopards`:

    python3 PROJECT/test/national.py
    sed '2,$s/^[^,]*/Snow leopard/' sightings.csv > species.csv
    leopards --cameras cameras.csv --days days.csv --habitat habitat.asc \
      --sightings species.csv --to 2026-01-31

That's the national survey with the species in the `animal` column, an easy slip in an export.

- **Right:** an answer in seconds. README.md says "a few seconds" for thousands of cameras, or for
  sightings that spread over much of a large grid. With the true names it takes 0.1 s.
- **Seen:** 106 s on four cores, which was 7 minutes of processor time. Only then did it decline and
  print the caution that points to the slip. It took 99 s for February and March, 86 s for April, and
  44 s with no season.
- **Milder inputs are slow too,** though under a minute. With every fifth row named `unknown` it took
  19 s, and with each block of cameras numbering its cats afresh, 20 s. To make the first:
  `awk -F, -v OFS=, 'NR > 1 && NR % 5 == 1 { $1 = "unknown" } 1' sightings.csv`.

### For the owner to decide

README.md or NOTES.md names each of these gaps, so they aren't counted as bugs. In 1 to 7 it exits
with 0 and gives no caution. Densities are per 100 km².

1. **Should it caution about names that differ only in case?** With every tenth row of example/ in
   small letters (`sl16` for `SL16`), 1.17 becomes 1.81 (1.34 to 2.45).
2. **Should `NA`, `?` or `unidentified` be taken for a cat?** `NA` is what R writes for a blank. With
   any of them for the 15 unidentified photos of example_photos/, 0.687 becomes 0.568.
3. **Should `--sightings` ignore a `station` column in silence?** I gave each camera of example/ a twin
   60 m away, in the same station and with the same passes. That's too far for the caution on facing
   cameras. With `--to 2026-01-20`, 1.45 becomes 0.957, and the caution on thin surveys goes away.
4. **Should it caution about many identical sightings?** They lower the density, where the notes only
   warn of a narrow interval. With each row of the national survey entered ten times, as in a burst,
   1.11 becomes 0.887 (0.830 to 0.948). With each entered twice, it's 1.03 (0.961 to 1.10).
5. **Should one far cell silence the caution on masked grids?** With example/ masked to 4 km around
   the cameras, 1.17 becomes 1.46, with the caution. One more habitat cell, near a corner, removes it.
6. **Should a mistyped year get a caution even if `--to` cuts it off?** The camera still gets every
   day up to `--to`. In example_photos/, let S10b end on 2062-02-09, and take the season of all 2026.
   The 699 working station-days become 1004, and 0.687 becomes 0.737.
7. **Should a swallowed row that's short of cells be refused?** Under the header
   `animal,camera,time,notes,by`, a row that ends `,,"` and a next that ends `,"` count as one photo.
8. **Should an older map stay when it declines?** Run one season, and then one that's declined, with
   the same `--map` and `--save-sightings`. The sightings are the new season's, and the map the old one's.
9. **Should a name like `=1+1` be saved as it is?** A spreadsheet may run it as a formula.

### What I tried

- 2,000 made-up photo surveys against separate code for thinning, seasons and a plain fit. They had
  stations, overlapping days, bursts over midnight and at the gap's edge, and quoted names. The totals
  and saved sightings all agreed, as did the 1,065 densities and their intervals. Three with one move
  were declined for a range under half a cell, though they had a peak above that, as NOTES.md allows.
- 2,000 extreme surveys: one cell or one row, tiny shares, cameras on the edge, and 10,000 years of
  work. None panicked. Each map added up, and had no home outside the habitat.
- The national survey in 32 short seasons, with one block working, with facing cameras, with a row for
  each working day and with mixed-up names. The example on a grid of 30 m.
- Bad dates, times and gaps, and a station of just 100 m. Files that were empty, cut short, joined,
  piped, in UTF-16 or rewritten during the run. The saved sightings and the map, fed back in.
- Outputs through links, onto inputs, onto each other and onto a full disk.
