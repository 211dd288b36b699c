import ./samples { at, day, file }

type Start = Int where -600 <= it <= 0
type Gap = Int where 0 <= it <= 120
type Gaps = List<Gap> where it.size >= 3
type Days = Int where -1000 <= it <= 1000

test "every date of a careless copy is recognized, whenever it ran and whatever is beside it" (
  start: Start,
  gaps: Gaps,
  others: List<Days>,
) {
  copied = List.filled_by(gaps.size, n => file("copied/{n}", "{n}", start + gaps[..n].sum()))
  beside = List.filled_by(others.size, n => file("other/{n}", "other {n}", others[n] * day))
  saved = Tree { name: "old", files: copied + beside }
  backup = Backup.new(saved, [], Move(at(0), at(10)))
  expect copied.all(each => each.date >= at(0) or backup.copy_dates.has(each.date))
}
