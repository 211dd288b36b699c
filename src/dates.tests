import system
import ./matching { Clue }
import ./samples { at, day, file }

const move = Move(at(0), at(10))

fn lead(clue: Clue, days_ago: Int, has_copy_date: Bool = false) -> Lead {
  Lead {
    backup: "old",
    backup_date: at(-1),
    saved: file("a", "A", -days_ago * day),
    clue,
    has_copy_date,
  }
}

fn days_ago(leads: [Lead], seconds: Int = 5) -> Int? {
  choose(file("a", "A", seconds), move, leads)
    .map(chosen => { (at(0).seconds - chosen.saved.date.seconds) / day })
}

test "the best clue wins, and then the oldest date" {
  expect days_ago([lead(:contents, 9), lead(:same_path, 2)]) == 2
  expect days_ago([lead(:same_path, 2), lead(:moved_folder, 4), lead(:same_path, 3)]) == 4
}

test "a copy date gives way to the best of the older dates" {
  copied = lead(:same_path, 5, has_copy_date: true)
  expect days_ago([copied, lead(:duplicate, 9)]) == 9
  expect days_ago([copied, lead(:duplicate, 9), lead(:renamed, 7), lead(:same_path, 1)]) == 7
  expect days_ago([copied, lead(:renamed, 7, has_copy_date: true), lead(:contents, 8)]) == 8
}

test "a copy date gives way even if another backup has it too, outside any burst" {
  copied = lead(:same_path, 5, has_copy_date: true)
  expect days_ago([lead(:same_path, 5), copied, lead(:renamed, 9)]) == 9
}

test "a copy date is used if nothing is older, except for an empty file" {
  copied = lead(:same_path, 5, has_copy_date: true)
  expect days_ago([copied, lead(:same_path, 1)]) == 5
  expect choose(file("a", "", 5), move, [Lead { ..copied, saved: file("a", "", -day) }]) is none
}

test "only the dates of the move are replaced, to the nanosecond" {
  leads = [lead(:same_path, 2)]
  expect days_ago(leads, each(0, 10)) == 2
  expect days_ago(leads, each(-1, 11, 9000 * day)) is none
  saved_after = File { ..file("a", "A", 0), date: system.FileTime.from_seconds(at(10).seconds, 1) }
  expect choose(saved_after, move, leads) is none
}

test "other contents, or contents that weren't read, give no date" {
  expect days_ago([]) is none
  expect choose(file("a", "B", 5), move, [lead(:same_path, 2)]) is none
  unread = Lead { ..lead(:same_path, 2), saved: File { ..file("a", "A", -day), digest: none } }
  expect choose(File { ..file("a", "A", 5), digest: none }, move, [unread]) is none
}
