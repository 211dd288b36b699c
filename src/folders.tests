import ./samples { at, day, file }

fn found(names: Str, seconds: Int, mode: Mode = 0o755) -> Match {
  Match { backup: "old", saved: file("a", names, seconds, mode) }
}

test "a folder gets the oldest date of a match with its names, and never a later one" {
  matches = [found("x", -2 * day), found("x/y", -9 * day), found("x", -5 * day)]
  expect choose_date(file("a", "x", 0), at(0), matches) == matches[2]
  expect choose_date(file("a", "y", 0), at(0), matches) is none
  expect choose_date(file("a", "x", -5 * day), at(-5 * day), matches) is none
}

test "folders that couldn't be read don't have the same names" {
  unread = Folder { ..file("a", "", -day), digest: none }
  expect choose_date(unread, at(0), [Match { backup: "old", saved: unread }]) is none
}

fn choice(now: Mode, is_locked: Bool, saved: [Mode]) -> Choice {
  choose_mode(now, is_locked, showing_modes(saved.map(mode => found("x", -day, mode)), 0o755))
}

test choice {
  0o755, false, [0o2775]        => :restore(0o2775)
  0o755, false, [0o755, 0o2775] => :restore(0o2775)
  0o777, false, [0o755]         => :as_it_is
  0o700, true, [0o700]          => :as_it_is
  0o755, false, [0o770, 0o705]  => :restore(0o700)
  0o755, false, [0o2775, 0o770] => :restore(0o770)
  0o755, false, [0o1777, 0o775] => :restore(0o1775)
  0o1755, false, [0o700]        => :restore(0o1700)
  0o755, false, [0o200]         => :restore(0o700)
  0o755, false, [0o555]         => :restore(0o555)
  0o755, false, [0o6775]        => :restore(0o2775)
  0o750, true, [0o2775]         => :locked(0o2775)
  0o750, true, [0o705]          => :locked(0o705)
  0o750, true, [0o2700]         => :restore(0o2700)
}
