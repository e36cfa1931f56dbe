// The reasons that part of a file can't be used.

pub table Damage     | message: Str {
  not_a_record       | "not a miniSEED record"
  cut_short          | "the record is cut short"
  runs_into_next     | "another record starts inside this one"
  bad_time           | "the start time is impossible"
  ends_too_late      | "the samples run past the year 9999"
  bad_chain          | "the chain of blockettes is broken"
  no_blockette_1000  | "blockette 1000 is missing"
  repeated_blockette | "blockette 1000 or 1001 is repeated"
  bad_word_order     | "blockette 1000's byte order is neither 0 nor 1"
  bad_length         | "blockette 1000's record length isn't from 64 bytes to 1 MiB"
  samples_dont_fit   | "the samples don't fit between the blockettes and the record's end"
}

// Something that the standards allow, and that this program doesn't read.
pub type Unsupported = encoding(u8) | no_sample_rate | full_seed | miniseed_3

pub type Problem = damaged(Damage) | unsupported(Unsupported)

Problem is Shown {
  fn text(self) -> Text {
    match self {
      :damaged(damage) => "damaged: {damage.message}"
      :unsupported(:encoding(code)) => "unsupported: sample encoding {code} ({encoding_name(code)})"
      :unsupported(:no_sample_rate) => "unsupported: samples with no sample rate"
      :unsupported(:full_seed) => "unsupported: a full SEED volume"
      :unsupported(:miniseed_3) => "unsupported: miniSEED 3"
    }
  }
}

table encoding_name(code: u8) -> Str {
  0    => "ASCII text"
  2    => "24-bit integers"
  4    => "32-bit floats"
  5    => "64-bit floats"
  10   => "Steim-1"
  11   => "Steim-2"
  else => "rare or unknown"
}

// The bytes of a file from `start` up to `end`, which weren't used.
pub data Skipped { start: Size, end: Size, problem: Problem }

// Whether `next` can share this one's report. Damage has no boundaries that can be trusted, so a
// run of it is reported by its first reason.
pub fn Skipped.absorbs(self, next: Problem) -> Bool {
  next == @problem or (next is :damaged(_) and @problem is :damaged(_))
}
