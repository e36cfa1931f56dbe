# Reviews

## 2027-01-06, at 6f95bdb
One bug was found.

### Bug: a sound record of ordinary quiet samples is dropped, depending on the record after it
**Input.** Two well-formed 512-byte records that follow on, with little-endian 32-bit samples from 0 to 98,
and no blockette but 1000. This writes them in both orders, apart, and as big-endian copies:

```python
import struct

def record(second, samples, o):
    return (b"000001D DEMO 00HHZXX"
        + struct.pack(o + "HHBBBxHHhhBBBBiHH", 2024, 61, 0, 0, second, 0, 112, 56, 1, 0, 0, 0, 1, 0, 64, 48)
        + struct.pack(o + "HHBBB9x112i", 1000, 0, 3, o == ">", 9, *samples))

quiet = [50] * 99 + [40, 52, 77, 61, 45, 38, 20, 12, 0, 25, 60, 85, 98]
for name, o in ("little", "<"), ("big", ">"):
    a, b = record(0, quiet, o), record(2, [50] * 112, o)
    for suffix, contents in ("ab", a + b), ("ba", b + a), ("a", a), ("b", b):
        open(f"{name}-{suffix}", "wb").write(contents)
```

**Right answer.** `gaps little-ab` shows one stretch of 4 s with 224 samples, and exits with 0. That's what
`gaps little-ba`, `gaps little-a little-b` and `gaps big-ab` all do. Rule 4 in NOTES.md says that the order
of the records doesn't change the stretches, and SPEC.md that both byte orders give the same samples.

**What it did.** It says `bytes 0 to 511: damaged: another record starts inside this one`, shows a stretch
of 2 s, and exits with 3. `dump` gives 112 of the 224 samples, and `coverage` gives 50.00 for those 4 s.

**It happens in plain noise.** A year of one such channel at 100 Hz, with Gaussian samples of mean 50 and
deviation 50, lost 5 records and showed 5 gaps that aren't there. Its big-endian copy lost none. With mean
75 and deviation 60, 3 were lost. Five other levels of noise lost none in a year each.

The owner did accept that a record is refused if its samples spell a header with its blockettes. But these
samples hold no blockette, and the same bytes are read when they end the file. If the owner means that limit
to take in this case, then rule 4 is wrong, and README.md should say that ordinary data can meet the limit.

### For the owner to decide
README.md or NOTES.md allows each of these. Each was tried, and could mislead a user.
- **Misses within the tolerance add up, and count as covered.** With `-t 1s`, an hour of 5 s records that
  start every 6 s shows 100.00 and exits with 0, though ten minutes have no samples. The CSV doesn't say
  which tolerance was used.
- **A gap across a window's edge is judged only by its part inside.** With `-t 1s`, a gap from 0.9 s before
  the window to 0.9 s into it leaves 100.00. So a gap at midnight can be in neither month's report.
- **Records with no samples pass.** `gaps` on a file of nothing else says `0 channels` and exits with 0.
  `coverage` has no row for a channel that sent only those, and exits with 0, unless a pattern asks for it.
- **A cut record that's filled out with zeros is called complete,** with exit code 0, as after a crash
  while writing to a file of a fixed size.
- **Repeats can pass unnoticed.** With `-t 5s`, samples/big.mseed given twice is complete, with 600 samples.
  `coverage` also takes two records with the same times and different samples for one.
- **Time in a Steim record shows as missing,** in the CSV too. Only standard error and exit code 3 say so,
  and neither reaches the spreadsheet.
- **Blockette 100 and leap seconds are ignored.** Ten unbroken records at a true 19.98 Hz, with 20 Hz in the
  header, show nine gaps. A flagged leap second shows as an overlap.
- **A name can look like a formula.** The pattern `=1+1` and the channel `-A.1.00.BHZ` go into the CSV as
  they are. This is already an open question in NOTES.md.

### What else was tried, with nothing found
- `dump`, `gaps`, `coverage` and its CSV against a new model in exact fractions, on 4,000 generated files.
  They had both byte orders, corrections, repeats, eight rates, misses and window edges within a microsecond
  of the tolerance, and dates around 1970, a leap day, 2056 and 9999.
- A file cut at every byte, 4,000 files with changed header bytes, a tar of files, the same data twice, and
  channel codes with commas, quotes, dots and line breaks.
- Odd times, percentages, tolerances, file names and orders of options.
- Links, a folder, a named pipe, a pipe that stalls for 75 s, `-` twice, a full or closed output, and the
  program's own output, both piped in and appended to its input.
- 50,000 files, 300,000 copies of a record, 30,000 rates, and 5,000 patterns on 5,000 channels, each in
  under 3 s. A record behind 4.7 GB of zeros was found in 8 s.
