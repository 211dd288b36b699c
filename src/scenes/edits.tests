// Which earlier version gives an edited file its mode.
import server/scenarios { read_file, run_command }
import ../main { on_machine }
import ../samples { day, prose }
import ../tree { Mode }
import ./machine {
  apply_command, listing, mode_of, o_clock, output_of, put, remove, rename, run_ok, state,
  undo_command,
}
import ./rooms {
  add_file, add_folder, add_line, batch, edit_date, edit_file, february_20, july, six_scripts,
  stamp_two_folders, three_drafts, two_folders,
}

// ---- Edited files ----

test "an edited file gets its mode back, but never an earlier version's date" with scenarios {
  on_machine(() => {
    (pilot, finale) = (prose(1, 300), prose(2, 300))
    put("old/bible", "Ada runs a buka.", -30 * day)
    put("old/pilot", pilot, -20 * day, mode: 0o600)
    put("old/finale", finale, -10 * day, mode: 0o640)
    put("new/bible", "Ada runs a buka.", 0)
    put("new/pilot", pilot + " FADE OUT.", 1)
    put("new/locked/ep13", "COLD OPEN. " + finale, day)
    put("new/new idea", prose(3, 300), day)

    // A backup from after the move has the edits, but also the move's mode.
    put("later/locked/ep13", "COLD OPEN. " + finale, day)
    output = run_command("apply new later old --record u").stdout
    expect output.contains("""
      locked/ep13
        date kept: it was saved since the move
        mode 644 -> 640
          edited from old/finale (about 98% alike, under another name and folder)
      """)

    expect output.contains("pilot\n  date kept: it was edited after the backups were made")
    expected = ["bible -30d 644", "locked/ep13 86400s 640", "new idea 86400s 644", "pilot 1s 600"]
    for n, line in listing("new") { expect line.starts_with(expected[n]) }
    run_ok(undo_command)
    expect listing("new")[3].starts_with("pilot 1s 644")
  })
}

test "a careless copy of an edited file doesn't hide its earlier version's mode" with scenarios {
  on_machine(() => {
    three_drafts()
    put("old/pilot", prose(1, 100), -90 * day, mode: 0o600)
    put("copied/pilot", prose(1, 110), -30 * day)
    put("new/pilot", prose(1, 110), 0)
    for backups in each("copied old", "copied,old").split(',') {
      run_ok("apply new {backups} --record u")
    }

    expect listing("new")[3] == "pilot -30d 600 {prose(1, 110)}"
  })
}

test "an earlier version doesn't open up a file whose own copy is private" with scenarios {
  on_machine(() => {
    three_drafts()
    (earlier, expected): (Mode, Int) = each((0o664, 640), (0o644, 640), (0o600, 600))
    put("old/pilot", prose(1, 100), -90 * day, earlier)
    put("copied/pilot", prose(1, 110), -30 * day, mode: 0o640)
    put("new/pilot", prose(1, 110), 0)
    run_ok("apply new copied old --record u")
    expect listing("new")[3] == "pilot -30d {expected} {prose(1, 110)}"
  })
}

test "a new duplicate doesn't take the mode of a draft that it resembles" with scenarios {
  on_machine(() => {
    three_drafts()
    put("old/discarded", prose(1, 100), -90 * day, mode: 0o666)
    put("old/pilot", prose(1, 110), -80 * day)
    put("new/pilot", prose(1, 110), 0)
    put("new/spare", prose(1, 110), day)
    run_ok("apply new copied old --record u")
    expect listing("new")[4] == "spare {day}s 644 {prose(1, 110)}"
  })
}

// ---- Files that were renumbered, and then edited ----

// Stands in for a .docx, whose bytes say nothing of its text.
fn zipped(bytes: Str) -> Text { "PK\u{3}\u{4}{bytes}" }

test "an edited document in a renumbered folder gets its own mode, whatever its bytes are like"
    with scenarios {
  on_machine(() => {
    two_folders()
    add_file("ep1/deal.docx", zipped(prose(1, 100)), 1, 0o600)
    add_file("ep2/deal.docx", zipped(prose(2, 100)), 2, 0o664)
    add_file("ep2/d", "INT. d", 3, 0o664)
    add_folder("ep2", 4, 0o2775)
    stamp_two_folders()
    rename("new/ep2", "new/ep3")
    rename("new/ep1", "new/ep2")
    edit_file("ep2/deal.docx", zipped(prose(each(1, 2, 3), 90) + prose(4, 20)))
    output = output_of(apply_command)
    expect state("new/ep2/deal.docx") == (edit_date, 0o600)
    expect output.contains("edited from old/ep1/deal.docx")
    expect state("new/ep3/deal.docx") == state("old/ep2/deal.docx")
  })
}

fn two_deals() {
  two_folders()
  add_file("ep1/deal1", prose(0, 400) + prose(1, 600), 1, 0o600)
  add_file("ep1/deal2", prose(0, 400) + prose(2, 600), 2, 0o664)
  stamp_two_folders()
}

test "a renumbered file gets its own mode, though it's like the one whose name it took"
    with scenarios {
  on_machine(() => {
    two_deals()
    rename("new/ep1/deal2", "new/ep1/deal3")
    rename("new/ep1/deal1", "new/ep1/deal2")
    add_line("ep1/deal2")
    run_ok(apply_command)
    expect state("new/ep1/deal2") == (edit_date, 0o600)
    expect state("new/ep1/deal3") == state("old/ep1/deal2")
  })
}

test "a version of which a copy was kept still counts, if no rival is more alike" with scenarios {
  on_machine(() => {
    two_deals()
    remove("new/ep1/deal2")
    put("new/ep1/kept", prose(0, 400) + prose(1, 600), edit_date)
    add_line("ep1/deal1")
    run_ok(apply_command)
    expect state("new/ep1/deal1") == (edit_date, 0o600)
  })
}

test "the latest version still gives the mode, if it's from after the renumbering" with scenarios {
  on_machine(() => {
    two_deals()
    rename("new/ep1/deal2", "new/ep1/deal3")
    rename("new/ep1/deal1", "new/ep1/deal2")
    put("later/ep1/deal2", prose(0, 400) + prose(1, 580), july, 0o640)
    add_line("ep1/deal2")
    run_ok("apply new old later --record u")
    expect mode_of("new/ep1/deal2") == 0o640
  })
}

test "a version that was kept doesn't give way to an older one of the same file" with scenarios {
  on_machine(() => {
    two_deals()
    put("new/ep1/kept", prose(0, 400) + prose(1, 600), edit_date)
    put("older/ep1/deal1", prose(0, 400) + prose(1, 400), -500 * day, 0o664)
    edit_file("ep1/deal1", prose(0, 400) + prose(1, 410))
    run_ok("apply new older old --record u")
    expect mode_of("new/ep1/deal1") == 0o600
  })
}

test "a kept version doesn't give way to a later one in a careless backup" with scenarios {
  on_machine(() => {
    two_deals()
    folder: Str = each("ep1", "pilot")
    six_scripts("usb", february_20, 0, 0o644, folder)
    put("usb/{folder}/deal1", prose(0, 400) + prose(1, 700), february_20)
    put("new/kept", prose(0, 400) + prose(1, 600), edit_date)
    edit_file("ep1/deal1", prose(0, 400) + prose(1, 710))
    if folder != "ep1" { rename("new/ep1", "new/{folder}") }
    run_ok("apply new old usb --record u")
    expect mode_of("new/{folder}/deal1") == 0o600
  })
}

const deal_modes: [Mode; 3] = [0o600, 0o664, 0o640]

type Number = Int where 0 <= it < 4

// Gives three of four numbers to the deals, in any order.
type Numbering = [Number; 3] where it[0] != it[1] and it[0] != it[2] and it[1] != it[2]

table Keeping | backups: Str {
  together    | "old"
  apart       | "old old0 old1 old2"  // each deal is in a backup of its own
  with_drafts | "drafts old"          // an older backup has earlier drafts
}

fn deal_text(n: Int) -> Text { prose(0, 200) + prose(1 + n, 300) }

// Backs up a deal, and the scripts beside it. Their folder is `from` there, and `to` in `new`.
fn back_up_deal(n: Int, from: Str, name: Str, text: Str, to: Str, beside: Int, keeping: Keeping) {
  backups = if keeping is :with_drafts {
    "drafts old"
  } else if keeping is :apart {
    "old{n}"
  } else {
    "old"
  }

  for backup in backups.words() {
    (age, ending) = if backup == "drafts" { (100, " TO COME") } else { (50, "") }
    put("./{backup}/{from}/{name}", text + ending, -(age + n) * day, deal_modes[n])
    for k in 0..beside {
      put("./{backup}/{from}/s{n}{k}", "INT. {n}{k}", -(200 + 3 * n + k) * day)
    }
  }

  for k in 0..beside { put("new/{to}/s{n}{k}", "INT. {n}{k}", o_clock(15)) }
}

test "however folders are renumbered, each deal in them gets its own mode" (
  numbers: Numbering,
  are_edited: [Bool; 3],
  has_one_neighbor: Bool,
  is_zipped: Bool,
  keeping: Keeping,
) with scenarios {
  on_machine(() => {
    batch("z", 2, o_clock(15))
    for n, number in numbers {
      text = if is_zipped { zipped(deal_text(n)) } else { deal_text(n) }
      back_up_deal(
        n,
        "ep{n}",
        "deal",
        text,
        "ep{number}",
        if has_one_neighbor { 1 } else { 3 },
        keeping,
      )
      put("new/ep{number}/deal", text, o_clock(15))
      if are_edited[n] {
        edit_file(
          "ep{number}/deal",
          if is_zipped { zipped(deal_text(number) + "!") } else { text + "!" },
        )
      }
    }

    run_ok("apply new {keeping.backups} --record u")
    for n, number in numbers { expect mode_of("new/ep{number}/deal") == deal_modes[n] }
  })
}

test "however files are renumbered, the one that's edited never gets another's mode" (
  numbers: Numbering,
  has_new_deal: Bool,
  keeping: Keeping,
) with scenarios {
  on_machine(() => {
    batch("z", 2, o_clock(15))
    if has_new_deal { put("new/ep/deal0", deal_text(9), edit_date) }
    for n, number in numbers {
      back_up_deal(n, "ep", "deal{n}", deal_text(n), "ep", 1, keeping)
      put("new/ep/deal{number}", deal_text(n), o_clock(15))
    }

    add_line("ep/deal{numbers[0]}")
    run_ok("apply new {keeping.backups} --record u")

    // With no version in its own place, it only matches one whose name is free.
    has_no_match = numbers[0] == 3 and read_file("new/ep/deal0") is not none
    expect mode_of("new/ep/deal{numbers[0]}") == if has_no_match { 0o644 } else { deal_modes[0] }
    for n in 1..3 { expect mode_of("new/ep/deal{numbers[n]}") == deal_modes[n] }
  })
}
