// Gathers every channel's records, for `mseed gaps` and `mseed coverage`.
import ./records { Record }
import ./spans { Span }

// Only the times are kept, and not the samples.
pub type Survey { pub readonly by_channel: Map<Text, List<Span>> }

pub fn Survey.new() -> Survey { Survey { by_channel: Map() } }

pub fn Survey.add(edit self, record: Record) {
  // A record's span is added to its own channel, and nothing else changes.
  claim every channel: Text {
    before = (old @by_channel).get(channel) else []
    (@by_channel.get(channel) else [])
      == if channel == record.channel and record.content is :samples(samples) {
        before + [samples.span]
      } else {
        before
      }
  }

  if record.content is :samples(samples) {
    @by_channel.get_or_insert(record.channel, []).push(samples.span)
  }
}
