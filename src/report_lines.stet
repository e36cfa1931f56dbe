// The columns that the reports of `mseed gaps` and `mseed coverage` share.
import ./times { Elapsed, Micros }

pub fn line(channel: Str, kind: Str, start: Micros, end: Micros, micros: Elapsed) -> Text {
  length = times.seconds_text(micros).pad_start(13)
  "{channel.pad_end(15)}  {kind.pad_end(7)}  {times.time_text(start)}  {times.time_text(end)}  {length}"
}
