import random

fn chooses(patterns: [Str], channel: Str) -> Bool {
  var choice = Choice(patterns.map(text => Pattern(text)))
  choice.includes(channel)
}

const name = "XX.STA..BHZ"

test "a pattern matches the whole name, and case matters" {
  expect chooses([each(name, "*", "*Z", "XX*Z", "*.BH?", "XX.STA.*.BHZ*", "???????????")], name)
  expect not chooses([each("BHZ", "XX.STA", "*z", "XX.STA.?.BHZ", "*Z?", "??????????")], name)
}

test "only ? and * are special" {
  expect not chooses([each(`*BH[Z]`, `*BH{Z,N}`, `*BH\Z`, `*BH\?`, `*\`, `XX.STA..BH.`)], name)
  expect chooses([each("*B%20Z", "*B???Z")], "XX.STA..B%20Z")
  expect not chooses([each("*B Z", "*B?Z")], "XX.STA..B%20Z")
}

test "a channel is chosen if any pattern matches, or there are none" {
  expect chooses([], name) and chooses(["*N", "*Z"], name)
  expect not chooses(["*N", "*E"], name)
}

fn model_matches(pattern: [u8], channel: [u8]) -> Bool {
  first = pattern.first() else return channel.is_empty()
  if first == '*' {
    return model_matches(pattern[1..], channel)
      or (channel.size > 0 and model_matches(pattern, channel[1..]))
  }

  channel.first() is some(byte)
    and (first == '?' or first == byte)
    and model_matches(pattern[1..], channel[1..])
}

test "matching agrees with trying every run for each star" (seed: u32) {
  var rng = random.new(seed)
  for _ in 0..50 {
    pattern =
      List.filled_by(1 + rng.below(6), _ => ["A", ".", "?", "*", `\`][rng.below(5)]).join("")
    channel = List.filled_by(rng.below(6), _ => ["A", "a", "."][rng.below(3)]).join("")
    expect chooses([pattern], channel) == model_matches(pattern, channel)
  }
}
