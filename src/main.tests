// These tests run the real main on a simulated machine.
import file_details
import server/scenarios { CommandResult, main_host, run_command, write_file }

fn on_machine(scene: fn()) { scenarios.run(main, autostart: false, scene) }

test "contents are found under any name" with scenarios {
  on_machine(() => {
    write_file("new/a", "one")
    write_file("new/sub/b", "two")
    write_file("old/renamed/c", "two")
    write_file("old/a", "eno")
    expect run_command("plan new old")
      == CommandResult { stdout: "a: no match\nsub/b: in a backup\n" }
  })
}

test "what can't be read is reported, and the rest goes on" with scenarios {
  on_machine(() => {
    write_file("new/a", "one")
    write_file("old/a", "one")
    write_file("old/b", "two")
    main_host().run_function(() => file_details.chmod("old/b", 0))
    result = run_command("plan new old")
    expect result.exit_code == 1
    expect result.stderr == "dates-back: old/b: access is denied\n"
    expect result.stdout.contains("a: in a backup")
  })
}

test "a backup has to exist, and to be apart from the folder" with scenarios {
  on_machine(() => {
    write_file("new/sub/a", "one")
    expect run_command("plan new").exit_code == 2
    expect run_command("plan new old")
      == CommandResult { exit_code: 2, stderr: "dates-back: old: no such file or folder\n" }

    (folder, backup) = each(("new", "new"), ("new", "new/sub"), ("new/sub", "new"))
    expect run_command("plan {folder} {backup}") == CommandResult {
      exit_code: 2,
      stderr: "dates-back: {backup}: a backup can't overlap the folder to repair\n",
    }
  })
}
