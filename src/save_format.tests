import ./app { App }
import ./attempt { Attempt, Dropped }
import ./helpers { first_version_save }
import ./stack { Run, Stack }
import ./typing { type_keys }

// This has stars, a hint, a late deal and each kind of move.
fn sample() -> Progress {
  var app = App.new()
  _ = type_keys(edit app, "dddddhs\rsk kkkfrkk\r")
  app.progress()
}

test "a save gives back the progress, and no bytes are a new game" {
  progress = sample()
  expect progress.stars[0] == 1 and progress.attempts[1]?.moves.size == 3
  expect decode(encode(progress)) == progress
  expect decode("") == Progress()
}

test "a save from the first version opens, with no deal to take back" {
  var app = App.new()
  _ = type_keys(edit app, "hsdsnsh")
  expect decode(first_version_save()) == app.progress()
}

test "a save that's cut short, made longer or changed in any one byte is refused" {
  saved = encode(sample())
  for at in 0..saved.size {
    expect at == 0 or decode(saved[..at]) is none
    for bits in [u8(1), 0x80, 0xff] {
      var changed = copy saved
      changed[at] ^= bits
      expect decode(changed) is none
    }
  }

  expect decode(saved + [0]) is none and decode(saved + saved) is none
  expect decode("hello") is none and decode(header) is none and decode([0, 0, 0, 0]) is none
}

fn with_first_attempt(progress: Progress, attempt: Attempt) -> Progress {
  Progress { ..progress, attempts: [some(attempt)] + progress.attempts[1..] }
}

test "a forged save that can't be played is refused" {
  good = sample()
  [some(first), some(second), ..] = good.attempts else panic("two levels were opened")
  for forged in [
    Progress { ..good, level_index: 12 },
    Progress { ..good, stars: good.stars[1..] },
    Progress { ..good, attempts: good.attempts[..2] },
    with_first_attempt(good, second),
    with_first_attempt(good, Attempt { ..first, deal_number: Int.max_value() }),
    with_first_attempt(good, Attempt { ..first, moves: [:slide(8)] }),
    with_first_attempt(good, Attempt { ..first, moves: [:reinsert(Run { low: 1, high: 2 }, 7)] }),
  ] {
    expect decode(encode(forged)) is none
  }
}

// Deal 3 can be taken back, for a hinted deal 1 that has two moves.
fn sample_with_dropped() -> Progress {
  var app = App.new()
  _ = type_keys(edit app, "sshdd")
  app.progress()
}

test "a forged save is refused if going back from its deal would break a rule" {
  good = sample_with_dropped()
  first = good.attempts[0] else panic("the level was opened")
  dropped = first.dropped else panic("an attempt was dropped")
  other = sample().attempts[1] else panic("the level was opened")
  expect decode(encode(good)) == good
  for forged in [
    Attempt { ..first, moves: [:slide(1)] },
    Attempt { ..first, is_hinted: true },
    Attempt { ..first, dropped: Dropped { ..dropped, moves: [:slide(8)] } },
    Attempt { ..first, dropped: Dropped { ..dropped, recent_deals: other.recent_deals } },
    Attempt {
      ..first,
      dropped: Dropped { ..dropped, deal_number: 3, recent_deals: first.recent_deals },
    },
  ] {
    expect decode(encode(with_first_attempt(good, forged))) is none
  }
}

// A wrong checksum would stop nearly any damage before it reached the rest of the reader.
test "a save with any one byte forged is refused, or else can be played" {
  set_time_limit(120s)
  saved = encode(each(sample(), sample_with_dropped()))
  step = each(u8(1), 2, 0x7f, 0xff)
  for at in header.size..saved.size - checksum_size {
    var forged = copy saved[..saved.size - checksum_size]
    forged[at] = forged[at] +% step
    forged.put_be32(crc.crc32(0, forged))
    var app = App.resume(decode(forged) else continue)
    expect type_keys(edit app, "lluhsdpuhsd").contains("Your stack")
  }
}

// This is written as a Stack is, but can hold any numbers.
data ForgedStack is bytes.Bytes { offsets: List<Int> }

test "a forged stack is refused, however far apart its layers are" {
  expect bytes.try_decode<Stack>(bytes.encode(ForgedStack { offsets: [0, -1] })) is not none
  offsets: List<Int> = [
    0,
    each(0, 2, Int.min_value(), Int.max_value()),
    each(-1, 1, Int.min_value()),
  ]
  expect bytes.try_decode<Stack>(bytes.encode(ForgedStack { offsets })) is none
}
