# Reviews

## 2027-01-06, at 8dae43b
A second review, of what the one below didn't try. No new bug was found. The one below is still there, and
reaches further than it says.

### More inputs for the known bug
It isn't only little-endian 32-bit samples. Each of these files has two well-formed records:

```python
import struct

def record(samples, o, kind, channel=b"BHZ", encoding=None):
    return (b"000001D DEMO 00" + channel + b"XX"
        + struct.pack(o + "HHBBBxHHhhBBBBiHH", 2024, 61, 0, 0, 0, 0, len(samples), 20, 1, 0, 0, 0, 1, 0, 64, 48)
        + struct.pack(o + "HHBBB9x", 1000, 0, {"h": 1, "i": 3}[kind] if encoding is None else encoding, o == ">", 9)
        + struct.pack(f"{o}{len(samples)}{kind}", *samples))

short = [50] * 203 + [68] + [50] * 8 + [12, 30, 50, 10] + [50] * 6 + [120, 96]
wide = [20] * 60 + [50, 68, 20, 20, 20, 1, 20, 0, 20, 20, 20, 0, -5] + [20] * 39
for name, a, b in [
    ("little16", record(short, "<", "h"), record([50] * 224, "<", "h", b"BHN")),
    ("big32", record(wide, ">", "i"), record([20] * 112, ">", "i", b"BHN")),
    ("log", record(wide, ">", "i"), record([20] * 112, ">", "i", b"LOG", encoding=0)),
]:
    open(f"{name}-ab", "wb").write(a + b)
    open(f"{name}-ba", "wb").write(b + a)
```

**Right answer.** `gaps -c '*Z'` shows BHZ's one stretch and exits with 0, as it does for each `-ba` file (rule 4).

**What it did.** For each `-ab` file it calls the BHZ record damaged, shows no channel, and exits with 3. So
the record after it needn't be of the same channel, a chosen one or a supported one.

These samples were picked by hand. Five simulated years of 100 Hz noise, each in 16 bits or big-endian, lost
no record.

### For the owner to decide
README.md or NOTES.md allows each of these, or names it as a gap. Each was tried, and could mislead a user.
- **One wrong bit in a rate can turn a month from 0.00 to 100.00.** Take three 5 s records at 20 Hz from
  2024-03-01, and set the top bit of the last one's rate factor. It then lasts 38 days, at 1/32748 Hz. The
  CSV for March shows nothing missing, and both `coverage` and `gaps` exit with 0. The format has no checksum,
  but `coverage` doesn't say that a channel's rate changed, which would give it away.
- **A file that's overwritten while it's read gives a mixture, with no warning.** Two versions of a day each
  lacked 90 samples, in different places. With one copied over the other during `dump`, it printed the whole
  day, which neither has, and exited with 0. Replacing the file by a rename is safe.
- **A channel can be absent from the CSV.** One that's all Steim has no row, with exit code 3. One that sent
  nothing has none either, with exit code 0, if the pattern meant for it (`*.BH?`) matches another channel.
- **Two cuts in a row can pass.** A 512-byte record of 100 samples that's cut to 456 bytes, then 56 bytes of
  the next (which has blockettes 1000 and 1001), then a whole record, is listed with exit code 0. The first
  record's last two samples are then header bytes. This is README.md's "scrap of a header".
- **Memory grows by about 110 MB for each channel's month** at 100 Hz, in 512-byte records of 32-bit samples.
  Twelve such channels took 1.5 GB, so a whole network's month may not fit in one run.

### What else was tried, with nothing found
- 4,000 files with one to three runs sent again, as copies or packed into other record lengths, with clock
  jitter and in any order. None showed a false gap or too many overlaps, and the overlaps covered the repeated
  time. With `-t`, that was only compared from seven samples inside or outside a repeat's ends.
- A file that's removed, renamed over, appended to or emptied while it's read. What's appended isn't read.
  Emptying it gives exit code 2, though the message is only "it's busy".
- Pairs of cut records before a whole one, which was always found. A full SEED volume, alone and after a record.
- `-c` on both sides of the command, patterns that look like options, repeated options, and file names that
  aren't UTF-8 or go through a link and `..`.
- Standard input that's closed, non-blocking or already partly read, non-blocking output, a full or closed
  standard error, both outputs in one file, and three signals.
- Speed on files of ten sizes around the 2 MiB look-ahead, and on pipes fed 512 bytes at a time. Each took under
  a second for 200 MB. The month of twelve channels, 15 GB, took 84 s.

## 2027-01-06, at 6f95bdb
One bug was found.

### Bug: a sound record of ordinary quiet samples is dropped, depending on the record after it
**Input.** Two well-formed 512-byte records that follow on, with little-endian 32-bit samples from 0 to 98,
and no blockette but 1000. This writes them in both orders, apart, and as big-endian copies:

```python
import struct

def record(second, samples, o):
    return (b"000001D DEMO 00HHZXX"
        + struct.pack(o + "HHBBBxHHhhBBBBiHH", 2024, 61, 0, 0, second, 0, 112, 56, 1, 0, 0, 0, 1, 0, 64, 48)
        + struct.pack(o + "HHBBB9x112i", 1000, 0, 3, o == ">", 9, *samples))

quiet = [50] * 99 + [40, 52, 77, 61, 45, 38, 20, 12, 0, 25, 60, 85, 98]
for name, o in ("little", "<"), ("big", ">"):
    a, b = record(0, quiet, o), record(2, [50] * 112, o)
    for suffix, contents in ("ab", a + b), ("ba", b + a), ("a", a), ("b", b):
        open(f"{name}-{suffix}", "wb").write(contents)
```

**Right answer.** `gaps little-ab` shows one stretch of 4 s with 224 samples, and exits with 0. That's what
`gaps little-ba`, `gaps little-a little-b` and `gaps big-ab` all do. Rule 4 in NOTES.md says that the order
of the records doesn't change the stretches, and SPEC.md that both byte orders give the same samples.

**What it did.** It says `bytes 0 to 511: damaged: another record starts inside this one`, shows a stretch
of 2 s, and exits with 3. `dump` gives 112 of the 224 samples, and `coverage` gives 50.00 for those 4 s.

**It happens in plain noise.** A year of one such channel at 100 Hz, with Gaussian samples of mean 50 and
deviation 50, lost 5 records and showed 5 gaps that aren't there. Its big-endian copy lost none. With mean
75 and deviation 60, 3 were lost. Five other levels of noise lost none in a year each.

The owner did accept that a record is refused if its samples spell a header with its blockettes. But these
samples hold no blockette, and the same bytes are read when they end the file. If the owner means that limit
to take in this case, then rule 4 is wrong, and README.md should say that ordinary data can meet the limit.

### For the owner to decide
README.md or NOTES.md allows each of these. Each was tried, and could mislead a user.
- **Misses within the tolerance add up, and count as covered.** With `-t 1s`, an hour of 5 s records that
  start every 6 s shows 100.00 and exits with 0, though ten minutes have no samples. The CSV doesn't say
  which tolerance was used.
- **A gap across a window's edge is judged only by its part inside.** With `-t 1s`, a gap from 0.9 s before
  the window to 0.9 s into it leaves 100.00. So a gap at midnight can be in neither month's report.
- **Records with no samples pass.** `gaps` on a file of nothing else says `0 channels` and exits with 0.
  `coverage` has no row for a channel that sent only those, and exits with 0, unless a pattern asks for it.
- **A cut record that's filled out with zeros is called complete,** with exit code 0, as after a crash
  while writing to a file of a fixed size.
- **Repeats can pass unnoticed.** With `-t 5s`, samples/big.mseed given twice is complete, with 600 samples.
  `coverage` also takes two records with the same times and different samples for one.
- **Time in a Steim record shows as missing,** in the CSV too. Only standard error and exit code 3 say so,
  and neither reaches the spreadsheet.
- **Blockette 100 and leap seconds are ignored.** Ten unbroken records at a true 19.98 Hz, with 20 Hz in the
  header, show nine gaps. A flagged leap second shows as an overlap.
- **A name can look like a formula.** The pattern `=1+1` and the channel `-A.1.00.BHZ` go into the CSV as
  they are. This is already an open question in NOTES.md.

### What else was tried, with nothing found
- `dump`, `gaps`, `coverage` and its CSV against a new model in exact fractions, on 4,000 generated files.
  They had both byte orders, corrections, repeats, eight rates, misses and window edges within a microsecond
  of the tolerance, and dates around 1970, a leap day, 2056 and 9999.
- A file cut at every byte, 4,000 files with changed header bytes, a tar of files, the same data twice, and
  channel codes with commas, quotes, dots and line breaks.
- Odd times, percentages, tolerances, file names and orders of options.
- Links, a folder, a named pipe, a pipe that stalls for 75 s, `-` twice, a full or closed output, and the
  program's own output, both piped in and appended to its input.
- 50,000 files, 300,000 copies of a record, 30,000 rates, and 5,000 patterns on 5,000 channels, each in
  under 3 s. A record behind 4.7 GB of zeros was found in 8 s.
