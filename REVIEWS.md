# Reviews

## 2027-01-09, at 72724b4

One bug, of speed. I found no panic, and no answer that SPEC.md, README.md or NOTES.md rules out.

### Bug: a large survey takes minutes if one name covers many cats

In an empty folder, with the built program as `leopards`:

    python3 PROJECT/test/national.py
    sed '2,$s/^[^,]*/Snow leopard/' sightings.csv > species.csv
    leopards --cameras cameras.csv --days days.csv --habitat habitat.asc \
      --sightings species.csv --to 2026-01-31

That's the national survey with the species in the `animal` column, an easy slip in an export.

- **Right:** an answer in seconds. README.md says "a few seconds" for thousands of cameras, or for
  sightings that spread over much of a large grid. With the true names it takes 0.1 s.
- **Seen:** 106 s on four cores, which was 7 minutes of processor time. Only then did it decline and
  print the caution that points to the slip. It took 99 s for February and March, 86 s for April, and
  44 s with no season.
- **Milder inputs are slow too,** though under a minute. With every fifth row named `unknown` it took
  19 s, and with each block of cameras numbering its cats afresh, 20 s. To make the first:
  `awk -F, -v OFS=, 'NR > 1 && NR % 5 == 1 { $1 = "unknown" } 1' sightings.csv`.

### For the owner to decide

README.md or NOTES.md names each of these gaps, so they aren't counted as bugs. In 1 to 7 it exits
with 0 and gives no caution. Densities are per 100 km².

1. **Should it caution about names that differ only in case?** With every tenth row of example/ in
   small letters (`sl16` for `SL16`), 1.17 becomes 1.81 (1.34 to 2.45).
2. **Should `NA`, `?` or `unidentified` be taken for a cat?** `NA` is what R writes for a blank. With
   any of them for the 15 unidentified photos of example_photos/, 0.687 becomes 0.568.
3. **Should `--sightings` ignore a `station` column in silence?** I gave each camera of example/ a twin
   60 m away, in the same station and with the same passes. That's too far for the caution on facing
   cameras. With `--to 2026-01-20`, 1.45 becomes 0.957, and the caution on thin surveys goes away.
4. **Should it caution about many identical sightings?** They lower the density, where the notes only
   warn of a narrow interval. With each row of the national survey entered ten times, as in a burst,
   1.11 becomes 0.887 (0.830 to 0.948). With each entered twice, it's 1.03 (0.961 to 1.10).
5. **Should one far cell silence the caution on masked grids?** With example/ masked to 4 km around
   the cameras, 1.17 becomes 1.46, with the caution. One more habitat cell, near a corner, removes it.
6. **Should a mistyped year get a caution even if `--to` cuts it off?** The camera still gets every
   day up to `--to`. In example_photos/, let S10b end on 2062-02-09, and take the season of all 2026.
   The 699 working station-days become 1004, and 0.687 becomes 0.737.
7. **Should a swallowed row that's short of cells be refused?** Under the header
   `animal,camera,time,notes,by`, a row that ends `,,"` and a next that ends `,"` count as one photo.
8. **Should an older map stay when it declines?** Run one season, and then one that's declined, with
   the same `--map` and `--save-sightings`. The sightings are the new season's, and the map the old one's.
9. **Should a name like `=1+1` be saved as it is?** A spreadsheet may run it as a formula.

### What I tried

- 2,000 made-up photo surveys against separate code for thinning, seasons and a plain fit. They had
  stations, overlapping days, bursts over midnight and at the gap's edge, and quoted names. The totals
  and saved sightings all agreed, as did the 1,065 densities and their intervals. Three with one move
  were declined for a range under half a cell, though they had a peak above that, as NOTES.md allows.
- 2,000 extreme surveys: one cell or one row, tiny shares, cameras on the edge, and 10,000 years of
  work. None panicked. Each map added up, and had no home outside the habitat.
- The national survey in 32 short seasons, with one block working, with facing cameras, with a row for
  each working day and with mixed-up names. The example on a grid of 30 m.
- Bad dates, times and gaps, and a station of just 100 m. Files that were empty, cut short, joined,
  piped, in UTF-16 or rewritten during the run. The saved sightings and the map, fed back in.
- Outputs through links, onto inputs, onto each other and onto a full disk.

## 2027-01-09, a second review, at ae90c7b

Two bugs, both in finding the best fit. Each needs cameras that are close together for the cats'
range, with gaps in the habitat around them. The script at the end makes both surveys. In an empty
folder, run `python3 survey.py 1` or `2`, and then:

    leopards --cameras cameras.csv --days days.csv --habitat habitat.asc --sightings sightings.csv

The right answers come from plain likelihoods, written separately in C and in Python. Densities are
per 100 km².

### Bug 1: a density ten times that of the best fit, with no caution

Survey 1 has 25 cameras 1 km apart, and habitat in blocks of 4 by 4 km on a grid of 500 m. It was
made up with 84 cats and a range of 6 km. Of those cats 15 were seen, none more than 22 times.

- **Right:** 7.42, at a rate of 0.0456 and a range of 7.06 km. Rule 5 of NOTES.md asks for the best
  fit, and this one is about 3,000 times as likely as the program's (8.05 higher in its log). The
  rule's exceptions are small specks and cats seen hundreds of times, and this has neither.
- **Seen:** 75.0 (41.7 to 135), at a rate of 0.0240 and a range of 3.80 km, which is a lower peak. It
  reports 504 animals (287 to 893), gives no caution and exits with 0. A grid of 1 km gives 74.4.
- **How often:** at least 16 of 5,000 such surveys, with blocks of 2 to 4 km and cameras 300 m to 1 km
  apart. Each was 4 to 11 times too high, and none had a caution.
- **Specks are worse than NOTES.md says,** which is "a lower peak nearby" and 12% at most. With specks
  of 500 m and cameras 150 or 250 m apart, about 2 in 100 surveys missed the best fit by 30% or more.
  One gave 7,605 in place of 215.

### Bug 2: it declines a survey that has a plain peak

Survey 2 has six cameras 400 m apart, about 3 km south of a straight edge of habitat, on a grid of
250 m. It has 65 sightings of 8 cats.

- **Right:** 2.56 (1.19 to 5.50), at a range of 6.21 km. That's the only peak that a plain scan finds,
  and its log is 16.7 above that of an endless range, so NOTES.md gives no reason to decline. The
  program itself gives this answer for the same habitat in cells of 50, 125 or 500 m.
- **Seen:** "no estimate of density: the sightings don't settle how detection fades with distance",
  and exit code 4.
- **How often:** 6 of 4,000 surveys with 3 to 9 cameras, 150 to 800 m apart. It also happened with 20
  and with 36 cameras 150 m apart, and over 300 sightings.

### For the owner to decide

NOTES.md allows each of these, so they aren't counted as bugs. They follow the nine above.

10. **Should it caution when cats were seen far from any habitat?** A team may clip the grid to one
    province and keep all of its cameras. With the 32 western columns of example/ as no data, 20
    cameras are cut off, by up to 25 km. The range doubles, and 1.17 becomes 1.78 (1.23 to 2.58), with
    no caution. To make that grid: `awk 'NR > 5 { for (i = 1; i <= 32; i++) $i = -9999 } 1' habitat.asc`.
11. **Should a second peak that's almost as likely get a caution?** A survey of 11 cats, with 8 close
    cameras among specks, gave 51.2 (25.5 to 103) and no caution. Peaks at 3.67, 245 and 1,440 were
    each at least 0.7 times as likely.
12. **Should it decline when an interval is finite but absurd?** One thin survey's density ran from
    about 3e-52 to 2e50, and some ranges to over 1e200 km, all written out in full. They do get the
    caution on thin surveys, but exit with 0.

### What I tried

The first review covered photos, seasons and files, so I looked mostly at the fit.

- 3,880 ordinary surveys of 6 to 49 cameras, against a plain scan of rates and ranges. Every estimate
  agreed. Two with one move were declined for a range under half a cell, as NOTES.md allows.
- 1,215 surveys again, transposed and padded with empty cells, and 1,258 again on grids of about 30 m.
  A handful changed their answers, which led to both bugs. None took over 10 s on one core.
- About 29,000 surveys with close cameras or patchy habitat, with a plain scan of the doubtful ones.
- The national survey on 81 million cells, and with few, sparse or lined-up cameras: under a second
  each. It took 14 s with the grid's southern half as no data, and 30 s with the cameras' positions
  shuffled, so try those too when mending the first review's bug.
- Grids with `nan`, 255 or -3.4e+38 for no data, and with exponents, tabs and CRLF, read whole and in
  pieces. Odd clock times, control characters in names, and outputs to a redirected `/dev/stdout`.

### survey.py

    import sys
    from math import dist, exp
    from random import Random

    if sys.argv[1] == "1":
        r, cell, last = Random(4043), 500, "2026-01-28"
        patches = {(r.randrange(15), r.randrange(15)) for _ in range(45)}
        grid = [[int((x // 8, y // 8) in patches) for x in range(120)] for y in range(120)]
        cameras = [(29000 + n % 5 * 1000, 29000 + n // 5 * 1000) for n in range(25)]
        cats = []
        for x, y in sorted(patches) * 2:
            home = ((x + r.random()) * 4000, (y + r.random()) * 4000)
            chances = [0.05 * exp(-(dist(home, camera) / 6000) ** 2 / 2) for camera in cameras]
            cats.append([sum(r.random() < chance for _ in range(28)) for chance in chances])
    else:
        cell, last = 250, "2026-03-31"
        grid = [[int(y >= 72)] * 120 for y in range(120)]
        cameras = [(15000 + n % 3 * 400, 15000 + n // 3 * 400) for n in range(6)]
        cats = "733434 000010 123333 001020 213222 020000 020120 102000".split()

    def save(name, header, lines):
        open(name, "w").write("\n".join([header, *lines, ""]))

    save("habitat.asc", f"ncols 120\nnrows 120\nxllcorner 0\nyllcorner 0\ncellsize {cell}",
         (" ".join(map(str, row)) for row in grid[::-1]))
    save("cameras.csv", "camera,x,y", (f"C{n},{x},{y}" for n, (x, y) in enumerate(cameras)))
    save("days.csv", "camera,first,last", (f"C{n},2026-01-01,{last}" for n in range(len(cameras))))
    save("sightings.csv", "animal,camera,date",
         (f"A{a},C{n},2026-01-{day + 1:02}" for a, counts in enumerate(cats)
          for n, count in enumerate(counts) for day in range(int(count))))
