// Which dates count as the move, and which other bursts are listed.
import server/scenarios { read_file, run_command }
import ../main { lagos, on_machine }
import ../samples { day }
import ./machine {
  apply_command, date_of, entries_in, listing, o_clock, output_of, put, rename, run_ok, states,
  undo_command,
}
import ./rooms {
  batch, both_batches, both_days, burst_line, bursts_in, first_batch, first_day, march, redated,
  repair_with_copy_dates, repaired_by_older_version, script, second_day, two_batches, two_days,
  two_folders, writers_room, written,
}

// ---- A move that is detected ----

test "apply changes nothing and starts no record if the backups show no move" with scenarios {
  on_machine(() => {
    two_folders()
    put("other/menu", "JOLLOF", march - 28 * day)
    before = states("new")
    expect output_of("apply new other --record u {each("", "--moved-mode 644")}")
      == "No move found: the backups don't contradict any burst of dates.\n"
    expect states("new") == before and read_file("u") is none
  })
}

test "a doubtful burst is only repaired if it's named" with scenarios {
  on_machine(lagos, () => {
    put("old/a", "A", -9 * day)
    for n in 1..=3 { put("new/healthy{n}", "H", -n * day) }
    put("new/a", "A", 0)
    put("new/b", "B", 1)
    options = "--from 2026-03-14T15:00:00+01:00 --until 2026-03-14T15:00:01+01:00"
    expect run_command("plan new old").stdout.ends_with("If that was a move, add:\n  {options}\n")
    expect run_command("plan new old {options}").stdout
      .ends_with("1 of 5 files would be repaired. 3 had dates from before the move.\n")
  })
}

test "the options for a doubtful move leave out what's between its batches" with scenarios {
  on_machine(lagos, () => {
    two_batches()
    for n in 1..=8 { put("new/healthy{n}", "H", -n * day) }
    expect run_command("plan new old drafts").stdout.ends_with("""
      add each of these that was part of it:
        --from 2026-03-14T15:00:01+01:00 --until 2026-03-14T15:00:03+01:00
        --from 2026-03-14T17:00:04+01:00 --until 2026-03-14T17:00:06+01:00

      """)
  })
}

// Two hours after the move, three scripts were put back to their earlier drafts.
fn rolled_back(drafts: Path = "old/drafts") {
  batch("s", 6, o_clock(15))
  for n in 0..3 {
    put("old/e{n}", "EXT. e{n}", written("e{n}"), mode: 0o664)
    put("{drafts}/e{n}", "DRAFT e{n}", written("f{n}"), mode: 0o664)
    put("new/e{n}", "DRAFT e{n}", o_clock(17) + n)
  }
}

test "scripts that were rolled back together keep their dates" with scenarios {
  on_machine(() => {
    rolled_back()
    output = output_of(apply_command)
    expect output.starts_with(
      "The move: 6 files dated 2026-03-14 15:00:00 to 2026-03-14 15:00:05 +0000\n"
    )
    expect output.contains("e0\n  date kept: it was saved since the move\n")
    expect redated() == first_batch
    for n in 0..3 { expect date_of("new/e{n}") == o_clock(17) + n }

    before = listing(".")
    run_ok(apply_command)
    expect listing(".") == before
  })
}

test "rolled-back scripts keep their dates if the drafts turn up in a later run" with scenarios {
  on_machine(() => {
    rolled_back(drafts: "usb")
    for backups in ["old", "old usb"] { run_ok("apply new {backups} --record u") }
    for n in 0..3 { expect date_of("new/e{n}") == o_clock(17) + n }
  })
}

// ---- Spans that are named ----

test "a --from is refused without an --until that follows it" with scenarios {
  on_machine(lagos, () => {
    writers_room()
    options = each("", "--until 2026-03-13T00:00:00Z")
    expect run_command("plan new old --from 2026-03-14T00:00:00Z {options}").exit_code == 2
  })
}

test "an odd --from or --until is refused, and so is any backward pair" with scenarios {
  on_machine(() => {
    two_days()
    before = listing(".")
    backward = "--from 2026-03-15T09:00:03+00:00 --until 2026-03-15T09:00:00+00:00"
    options = each(
      "{first_day} --from 2026-03-14T15:00:01+00:00",
      "{first_day} --from 2026-03-15T09:00:00+00:00",
      "{first_day} --until 2026-03-15T09:00:03+00:00",
      "{first_day} {backward}",
      "{backward} {first_day}",
    )

    expect run_command("{each("plan", "apply")} new old --record u {options}").exit_code == 2
    expect listing(".") == before
  })
}

test "every span that's named is repaired, in any order" with scenarios {
  on_machine(() => {
    two_days()
    pairs = each(
      "{first_day} {second_day}",
      "{second_day} {first_day}",
      "{first_day} {second_day} {first_day}",
    )

    expect output_of("{apply_command} {pairs}")
      .starts_with("The move: 10 files dated 2026-03-14 15:00:00 to 2026-03-15 09:00:03 +0000\n")
    expect redated() == both_days
    expect date_of("new/pilot") == o_clock(20)
  })
}

test "a restored date is earlier than all of the spans" with scenarios {
  on_machine(() => {
    two_days()
    put("old/d0", "INT. d0", o_clock(20))
    run_ok("{apply_command} {second_day} {first_day}")
    expect date_of("new/d0") == day + o_clock(9)
  })
}

test "a script that was edited between two batches keeps its date, in any run" with scenarios {
  on_machine(lagos, () => {
    two_batches()
    is_later = each(true, false)
    if is_later { run_ok("{apply_command} {both_batches}") }

    options = if is_later { "" } else { both_batches }
    expect run_command("apply new old drafts --record u {options}").stdout
      .contains("reverted\n  date kept: it was saved between the move's batches\n")
    expect listing("new")
      == List.filled_by(6, n => "{n + 1} -{n + 1}d 644 draft {n + 1}")
        + [Text("reverted 3600s 644 first draft")]
  })
}

test "a batch that only a later backup shows is repaired once it's named" with scenarios {
  on_machine(lagos, () => {
    two_batches()
    for n in 1..=3 { put("first/{n}", "draft {n}", -n * day) }
    run_ok("apply new first --record u")
    if each(false, true) { run_ok(undo_command) }
    run_ok("apply new first old drafts --record u")
    expect listing("new")[3] == "4 7204s 644 draft 4"
    run_ok("apply new first old drafts --record u {both_batches}")
    expect listing("new")
      == List.filled_by(6, n => "{n + 1} -{n + 1}d 644 draft {n + 1}")
        + [Text("reverted 3600s 644 first draft")]
  })
}

test "a later run uses all of the record's spans, and one undo takes back both" with scenarios {
  on_machine(() => {
    two_days(has_usb: true)
    before = listing("new")
    run_ok("{apply_command} {first_day} {second_day}")
    expect redated() == "d0 d1 d2 s0 s1 s2 s3 s4"
    run_ok("apply new old usb --record u")
    expect redated() == both_days
    expect date_of("new/pilot") == o_clock(20)
    run_ok(undo_command)
    expect listing("new") == before
  })
}

test "a later run's spans replace the record's, even if it repairs nothing" with scenarios {
  on_machine(() => {
    two_days(has_usb: true)
    run_ok("{apply_command} {first_day} {second_day}")
    expect output_of("{apply_command} {second_day}").contains("0 of 11 files repaired.")
    run_ok("apply new old usb --record u")
    expect redated() == "d0 d1 d2 d3 s0 s1 s2 s3 s4"
  })
}

type Hour = Int where 0 <= it < 6
data Naming { pairs: List<(Hour, Hour)>, has_usb: Bool } where pairs.size <= 3
type Namings = List<Naming> where it.size <= 3

test "each run redates just the files in the spans that were last named" (namings: Namings)
    with scenarios {
  on_machine(() => {
    for n in 0..6 {
      script("s{n}", o_clock(10 + n), backup: if n % 2 == 0 { "old" } else { "usb" })
    }

    var spans = List<(Int, Int)>(), expected = List.filled_by(6, n => o_clock(10 + n))
    for naming in namings {
      named = naming.pairs.map(((a, b)) => (Int(min(a, b)), Int(max(a, b))))
      if not named.is_empty() { spans = named } else if read_file("u") is none { continue }
      options = named.map(((from, _)) => "--from 2026-03-14T1{from}:00:00Z")
        + named.map(((_, until)) => "--until 2026-03-14T1{until}:00:00Z")
      backups = if naming.has_usb { "old usb" } else { "old" }
      run_ok("apply new {backups} --record u {options.join(" ")}")
      for n in 0..6 {
        if (naming.has_usb or n % 2 == 0) and spans.any(((from, until)) => from <= n <= until) {
          expected[n] = written("s{n}")
        }
      }

      expect entries_in("new").map(found => found.seconds) == expected
    }
  })
}

test "an older record keeps the batches that it has" with scenarios {
  on_machine(() => {
    repaired_by_older_version()
    run_ok("apply new old usb --record u")
    expect redated() == "d0 d1 d2 d3 s0 s1 s2"
    run_ok(undo_command)
    expect redated() == ""
  })
}

// ---- Other bursts ----

test "a further batch is listed after the summary, in every run" with scenarios {
  on_machine(() => {
    rolled_back()
    options = "{first_day} --from 2026-03-14T17:00:00+00:00 --until 2026-03-14T17:00:02+00:00"
    ending = "{burst_line(3, options)}\nThe undo record is u\n"
    expect output_of(apply_command).ends_with("9 of 9 files repaired.\n{ending}")
    expect output_of(apply_command).ends_with("from before the move.\n{ending}")
  })
}

test "a burst on a later day is listed until it's named" with scenarios {
  on_machine(() => {
    two_days()
    output = output_of("plan new old")
    expect output.count("  date 2026-03-14 15:00:0") == 6 and output.count("  date 2026") == 6
    expect bursts_in(output) == [burst_line(4, "{first_day} {second_day}")]
    expect bursts_in(output_of("plan new old {first_day} {first_day}")) == bursts_in(output)
    expect bursts_in(output_of("{apply_command} {first_day} {second_day}")).is_empty()

    // Nor does a batch that was repaired come back as a burst, if it's no longer named.
    expect bursts_in(output_of("plan new old --record u {first_day}")).is_empty()
  })
}

test "a burst on a day before the move is listed" with scenarios {
  on_machine(() => {
    batch("s", 6, o_clock(15))
    batch("d", 4, o_clock(21) - day)
    output = output_of("plan new old")
    expect output.starts_with("The move: 6 files dated 2026-03-14 15:00:00 to 2026-03-14 15:00:05")
    options = "--from 2026-03-13T21:00:00+00:00 --until 2026-03-13T21:00:03+00:00 {first_day}"
    expect bursts_in(output) == [burst_line(4, options)]
  })
}

test "the dates that a record gave make no burst, even after a rename" with scenarios {
  on_machine(() => {
    repair_with_copy_dates()
    rename("new/3", "new/final")
    expect bursts_in(output_of("plan new copied old --record u")).is_empty()
  })
}

test "slow work just after a quick move isn't a burst, in any run" with scenarios {
  on_machine(() => {
    batch("s", 6, o_clock(15))
    for n in 0..3 { script("e{n}", o_clock(16) + n * 600) }
    for _ in 0..2 { expect bursts_in(output_of(apply_command)).is_empty() }
  })
}

type Few = Int where 0 <= it <= 4
data Saving { with_copies: Few, without: Few }

test "each burst with three older copies is listed, and its options repair just that one" (
  savings: [Saving; 4],
) with scenarios {
  on_machine(() => {
    batch("s", 6, o_clock(15))
    var expected = List<Text>(), names = List<List<Text>>()
    for n, (letter, hours, clock) in [
      ("a", -9, "13T15"),
      ("b", 14, "14T14"),
      ("c", 16, "14T16"),
      ("d", 33, "15T09"),
    ] {
      Saving { with_copies, without } = savings[n]
      size = with_copies + without
      batch(letter, size, o_clock(hours), on_usb: List.filled_by(without, k => with_copies + k))
      if with_copies < 3 { continue }
      pair = "--from 2026-03-{clock}:00:00+00:00 --until 2026-03-{clock}:00:0{size - 1}+00:00"
      options = if hours < 15 { "{pair} {first_day}" } else { "{first_day} {pair}" }
      expected.push(burst_line(size, options))
      names.push(List.filled_by(with_copies, k => "{letter}{k}"))
    }

    expect bursts_in(output_of("{apply_command} {first_day}")) == expected
    line = expected.last() else return
    (_, some(options)) = line.cut_text("use: ") else panic("the line has options")
    expect bursts_in(output_of("{apply_command} {options}")).size == expected.size - 1
    expect redated() == "{names[names.size - 1].join(" ")} {first_batch}"
  })
}
