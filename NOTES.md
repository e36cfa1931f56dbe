# Notes

## Rules that must always hold
1. Big-endian and little-endian copies of a recording give me the same samples and times. A copy that's
   refused for what its samples spell doesn't make the other byte order's copy refused.
2. The header's time correction counts once: it's added if its flag says that it hasn't been
   applied, and never otherwise.
3. I'm told of a gap or an overlap just when a corrected start misses the expected time by more than
   my tolerance. Neither a reported gap nor missing time ever has data in it.
4. The order of my files, and of the records in them, doesn't change the stretches, gaps, overlaps or
   coverage. Nor do repeated records change coverage, even where they make `gaps` report one more gap.
5. Nothing is dropped silently, whichever channels I choose. What can't be read is reported as damaged or
   unsupported, and my data is then never called complete. Only the sound records of channels that I didn't
   choose are passed over, and that never changes the answer for a chosen one.
6. No file, however damaged, crashes or hangs the command, and no file is ever changed.
7. When a cut record is followed by another's header and blockettes, none of its samples reach me, and my
   data isn't called complete. A header that runs on into a record which begins just where the cut one
   should end is only a scrap, even if it was real.
8. Every sound record with no other inside it is found, whatever was cut before it, and records that are
   each read without damage alone are all read when I join them whole into one file, in any order. The one
   exception is README.md's limit for a scrap that begins at a record's end.
9. A channel's covered and missing time add up to the window, and I only see 100.000%, or 100.00 in the
   CSV, when nothing is missing.
10. With `--csv`, I get the same channels, covered time and exit code as in the ordinary report. Standard
    output is then nothing but CSV with seven fields in each line, whatever my files and patterns are.
11. If any of my report couldn't be written, I'm told so, whatever the data holds.
12. A named regular file that has shrunk by the end of its reading, or has the same size and another
    modification time, is never called complete.

## Other rules
- The quality letter doesn't divide a channel.
- In a channel's name, padding is dropped, and any byte but a letter, a digit, `-` or `_` shows as `%XX`.
- A header's byte order is the one in which the record is sound, or if both are, the one that puts its
  first blockette nearer. The samples' order is blockette 1000's, and `list` shows both if they differ.
- A rate multiplier of 0 counts as 1. A rate factor of 0 means that there's no rate.
- In a header, second 60 counts as the next minute's first. `--from` and `--to` refuse it, as they do hour
  24, and a `Z` after a date alone.
- A record with no samples is listed, whatever its encoding, and plays no part in stretches.
- A change of sample rate starts a new stretch, and isn't in itself a gap or an overlap. The default
  tolerance is half the period of the record that sets the expected time.
- Of the stretches of its own rate that a record is on time for, it continues the one that ends nearest,
  or the older if they end together. A stretch is closed once another begins without overlapping it.
- An overlap is the time that two stretches share, so it takes in their misses within the tolerance.
- When rates change, an early start is judged by every earlier record, each by its own tolerance. A start
  is a gap if it's late for the one that ends last, unless records overlap and it continues a slower stretch.
- Records that repeat a run of time make a stretch of their own, which is reported as one overlap.
- Times are shown rounded down to a microsecond, and `gaps` rounds the lengths of gaps and overlaps up. A
  tolerance is a whole number of microseconds.
- For `coverage`, a record's time runs to its exact end, one period after its last sample. Even a fraction
  of a microsecond puts it inside the window, or breaks a tie for the furthest end.
- Records of a channel that have the same start, rate and number of samples are repeats for `coverage`,
  whatever their samples are.
- In a pattern, only `?` and `*` are special, and a name's `%XX` is three characters.
- A pattern that matches nothing is named once, however often it's given. It doesn't make `gaps` say that
  some input couldn't be used.
- A control character in a pattern, such as a line break, shows as U+FFFD, in the CSV too. There a name
  that begins with a byte-order mark is also quoted.
- A record is 64 bytes to 1 MiB long, and its times lie in the years 0 to 9999. Any other is damaged.
- The chain of blockettes is followed by its offsets, and the header's count of them is ignored.
- Blank or zero padding between records is reported as damage. Adjacent damage gets one report, with
  its first reason, and so do adjacent records that are unsupported for the same reason.
- A cut record's chain of blockettes is there if each one's type and link are, and all of 1000 and 1001.
- A full SEED volume or a miniSEED 3 file is recognized by its first bytes, and none of it is read.
  If one was appended to another file, what isn't a miniSEED 2 record in it is reported as damage.
- If a read fails partway, that's reported, and the last megabytes before it may not be. Nor is a run of
  damaged or unsupported bytes that hadn't ended.
- A file that's only touched while it's read counts as changed. What was read of a changed file is still in
  the report, though the last line says that some input is left out.
