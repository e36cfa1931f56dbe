// mseed: inspects miniSEED 2.4 files whose samples are uncompressed integers.
import cli
import ./inputs { Reading }
import ./listing

// Inspects miniSEED 2.4 files with uncompressed 16-bit or 32-bit integer samples.
type Command =
  | list(files: Files)  // list the records
  | dump(files: Files)  // print each sample's channel, time and value

Command is cli.Cli

type Files = List<cli.FileOrDash> where it.size > 0

table exit_code(reading: Reading) -> u8 {
  :whole   => 0
  :failed  => 2
  :partial => 3
}

fn list(files: Files) -> u8 {
  Console.print(listing.heading())
  exit_code(inputs.each_record(files, (record, place) => Console.print(listing.row(record, place))))
}

fn dump(files: Files) -> u8 {
  exit_code(inputs.each_record(files, (record, _) => {
    if record.content is :samples(samples) {
      Console.print(listing.sample_lines(record.channel, samples))
    }
  }))
}

fn main() -> u8 {
  command = cli.read<Command>("mseed") catch e { return cli.report(e) }
  match command {
    :list(files) => list(files)
    :dump(files) => dump(files)
  }
}
