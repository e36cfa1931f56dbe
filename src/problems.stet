// The reasons that part of a file can't be used.

pub table Damage     | message: Str {
  not_a_record       | "not a miniSEED record"
  cut_short          | "the record is cut short"
  runs_into_next     | "another record starts inside this one"
  bad_time           | "the start time is impossible"
  ends_too_late      | "the samples run past the year 9999"
  bad_chain          | "the chain of blockettes is broken"
  no_blockette_1000  | "blockette 1000 is missing"
  repeated_blockette | "blockette 1000 or 1001 is repeated"
  bad_word_order     | "blockette 1000's byte order is neither 0 nor 1"
  bad_length         | "blockette 1000's record length isn't from 64 bytes to 1 MiB"
  samples_dont_fit   | "the samples don't fit between the blockettes and the record's end"
}

// Something that the standards allow, and that this program doesn't read.
pub type Unsupported = encoding(u8) | no_sample_rate

pub type Problem = damaged(Damage) | unsupported(Unsupported)
