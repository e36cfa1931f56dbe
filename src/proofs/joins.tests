import ../made_up { Plan }

// Otherwise the proof might be about records that no writer makes.
test "a record is joined to the next once that one's blockettes are there" {
  (first, order) = each((Plan {}, ByteOrder.big), (Plan {}.little(), ByteOrder.little))
  file = made_up.file_of([first, Plan { encoding: 11 }])
  claim is_joined(file, 256, order) and is_joined(file[..312], 256, order)
  claim not is_joined(file[..311], 256, order)
}
