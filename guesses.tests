import random

data Guessed { map: Map<Int, Bool> = Map(), guesses: Guesses = Guesses.new() }

fn guessed(codes: [Int]) -> Guessed {
  var all = Guessed {}
  for code in codes {
    all.map[code] = true
    all.guesses.learn_last(all.map)
  }

  all
}

test "a code is found where the Map has it, or not at all" (codes: List<Int>, other: Int) {
  all = guessed(codes)
  for code in codes + [other] {
    expect all.guesses.position(all.map, code) == all.map.position(code)
  }
}

test "codes that lose their guess or never get one are still found" {
  set_time_limit(120s)
  var rng = random.new(1)
  codes = List.filled_by(most_codes + 100, _ => rng.below(1 << 62))
  all = guessed(codes)
  for at, code in codes { expect all.guesses.position(all.map, code) == at }
}

test "nearly all of a checklist's codes are guessed right" {
  var rng = random.new(1)
  count = each(100, 300, 2000)
  (first, step, scatter) =
    each((0, 1, 1), (1001, 1000, 1), (1_000_000, 4000, 4000), (0, 1 << 32, 1))
  codes = List.filled_by(count, n => first + step * n + rng.below(scatter))
  guesses = guessed(codes).guesses
  wrong = codes.count(code => codes[guesses.positions[guesses.index(code)]] != code)
  expect wrong <= count / 20
}
