# Notes

## Open questions about the spec
- **Should records in an unsupported encoding count as data when looking for gaps?** Their headers
  would allow it. For now they don't, since their samples can't be checked, so a gap may be reported
  where one of them lies.
- **Should leap seconds be allowed for?** The spec names no such correction, so the header's leap
  second flags aren't applied, and second 60 counts as the next minute's first. A leap second
  therefore shows as an overlap of one second.
- **Should blockette 100 set the sample rate?** The spec says to skip other blockettes, so the rate
  is always the fixed header's. A channel whose true rate differs may need a wider tolerance.

## Rules that must always hold
1. Big-endian and little-endian copies of a recording give me the same samples and times.
2. The header's time correction counts once: it's added if its flag says that it hasn't been
   applied, and never otherwise.
3. I'm told of a gap or an overlap just when a corrected start misses the expected time by more than
   my tolerance, and a reported gap never has data in it.
4. The order of my files, and of the records in them, doesn't change the stretches, gaps or overlaps.
5. Nothing is dropped silently. What can't be read is reported as damaged or unsupported, and my data
   is then never called complete.
6. No file, however damaged, crashes or hangs the command, and no file is ever changed.
