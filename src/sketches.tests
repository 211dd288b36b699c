import ./samples { prose }

fn likeness(a: Str, b: Str) -> Likeness { Sketch.new(a).likeness(Sketch.new(b)) }

test "likeness follows how much was kept" {
  (act1, act2, act3) = (prose(1, 2000), prose(2, 2000), prose(3, 2000))
  expect likeness(act1, act1) == Likeness { of_smaller: 100, of_larger: 100 }
  expect likeness(act1 + act2, act2 + "FADE OUT." + act1).of_larger >= 95
  expect 40 <= likeness(act1 + act2, act1 + act3).of_larger <= 60
  expect likeness(act1, act1 + act2 + act3).of_smaller == 100
  expect 25 <= likeness(act1, act1 + act2 + act3).of_larger <= 42
  expect likeness(act1, act2).of_smaller <= 2
}

test "a file shorter than a window is like nothing" {
  short = each("", "1234567")
  expect likeness(short, short).of_smaller == 0
}

test "a sketch has the smallest hashes of all the windows" (seed: u8, words: u8, repeats: Bool) {
  text = prose(seed, words).repeat(if repeats { 20 } else { 1 })
  var hashes = Set<u32>()
  for at in 0..text.size {
    if text.be64(at) is some(window) { hashes.add(hash(window)) }
  }

  expect Sketch.new(text).features == hashes.keys().sorted().first_items(128)
}

expect Sketch.new(each("%PDF-1.7", "PK\u{3}\u{4}")).is_packed
expect not Sketch.new("PK ENTERS.").is_packed
