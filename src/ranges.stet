// Reads a file to its end, and accounts for each of its bytes once.
import io
import system
import ./channels { Choice, Fate, is_chosen }
import ./header
import ./problems { Skipped }
import ./scan

// Whether the bytes before this offset, and no others, have been accounted for.
spec fn is_accounted_to(offset: Int) -> Bool {
  if account_for called {
    last account_for(_, end, _, _) returned _ and end == offset
  } else {
    offset == 0
  }
}

// Passes `handle` the start, the end and the fate of each range of the file, in order.
pub fn each_range(edit input: io.Reader, edit choice: Choice, handle: fn(Size, Size, Fate)) {
  proved require input.position() == 0 and input.end == system.no_limit
  claim never uses files except [files.read]

  // Each range begins where the one before it ended, and the last ends where the file does.
  claim before account_for(start, end, fate, _) {
    is_accounted_to(start)
      and start < end
      and if fate is :used(record) { end == start + record.layout.record_size }
  }

  claim every contents: List<u8> {
    if succeeds and io.holds(old input.name, contents) { is_accounted_to(contents.size) }
  }

  // A record is the one that the file has at that place. It was judged with the next 2 MiB in view,
  // or all the rest, which takes in any record that starts inside it.
  claim before account_for(start, _, fate, _) {
    if fate is :used(record) {
      last scan.next_piece(window) returned _
        and record.is_in(window)
        and every contents: List<u8> {
          if io.holds(old input.name, contents) {
            appears_at(contents, window, start)
              and (window.size >= 2 << 20 or start + window.size == contents.size)
          }
        }
    }
  }

  // Just the chosen channels' records are used, and only another channel's sound record is passed
  // over, so damage never is.
  claim choice.patterns == old choice.patterns
  claim before account_for(start, end, fate, _) {
    match fate {
      :used(record) => is_chosen(record.channel, old choice.patterns)
      :passed_over => last scan.next_piece(window) returned piece
        and piece.finding is not :unusable(:damaged(_), _)
        and end == start + piece.size
        and not is_chosen(header.channel_name(window), old choice.patterns)
      :reported(_) => true
    }
  }

  // A run of the same problem gets one report, so this waits until the run ends.
  var run: Skipped? = none
  while input.fill(scan.lookahead) > 0 {
    invariant input.name == old input.name and input.end == system.no_limit
    invariant choice.patterns == old choice.patterns
    invariant if run is some(skipped) {
      is_accounted_to(skipped.start)
        and skipped.start < skipped.end
        and skipped.end == input.position()
    } else {
      is_accounted_to(input.position())
    }

    invariant every contents: List<u8> {
      if io.holds(input.name, contents) { input.position() <= contents.size }
    }

    start = input.position()
    piece = scan.next_piece(input.buffered())
    size = piece.size
    fate = choice.fate_of(take piece.finding)
    match fate {
      :used(_) | :passed_over => {
        end_run(run.take(), handle)
        account_for(start, start + size, fate, handle)
      }
      :reported(problem) => {
        if edit run is some(skipped) and skipped.absorbs(problem) {
          skipped.end = start + size
        } else {
          end_run(run, handle)
          run = Skipped { start, end: start + size, problem }
        }
      }
    }

    input.skip(size)
  }

  end_run(run, handle)
}

fn end_run(run: Skipped?, handle: fn(Size, Size, Fate)) {
  if run is some(skipped) {
    account_for(skipped.start, skipped.end, :reported(skipped.problem), handle)
  }
}

// Every range of a file comes through here, so that a claim can say that none is left out.
fn account_for(start: Size, end: Size, fate: Fate, handle: fn(Size, Size, Fate)) {
  handle(start, end, fate)
}
