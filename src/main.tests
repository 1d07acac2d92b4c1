// These tests run the real main on a simulated machine.
import server/scenarios { CommandResult, run_command, start_command, write_file }

const header = "id,date,kind,instrument,standard,result\n"

fn with_tool(scene: fn()) {
  scenarios.run(main, autostart: false, () => {
    write_file("work.csv", header + "M1,2026-01-02,measurement,gauge,,\n")
    write_file("checks.csv", header + "K1,2026-01-03,check,gauge,block,fail\n")
    scene()
  })
}

test "it exits with 0 if nothing is in doubt" with scenarios {
  with_tool(() => {
    run = run_command("work.csv")
    expect run.exit_code == 0
    expect run.stdout.starts_with("In doubt: 0 of 1 measurement\n")
  })
}

test "files are combined in any order, and doubt exits with 1" with scenarios {
  with_tool(() => {
    run = run_command("work.csv checks.csv")
    expect run.exit_code == 1
    expect run.stdout.starts_with("In doubt: 1 of 1 measurement\n")
    expect run_command("checks.csv work.csv checks.csv") == run
  })
}

test "--failure follows one failure, through a check that it undermines" with scenarios {
  with_tool(() => {
    write_file(
      "more.csv",
      header
        + "K2,2026-01-03,check,scale,national,fail\n"
        + "K3,2026-01-01,check,scale,gauge,pass\nM2,2025-12-01,measurement,scale,,\n",
    )
    expect run_command("--failure K2 work.csv checks.csv more.csv").stdout
      .starts_with("In doubt: 1 of 2 measurements\n")

    run = run_command("--failure K1 work.csv checks.csv more.csv")
    expect run.stdout.starts_with("In doubt: 2 of 2 measurements\n")
    expect run.stdout.contains(
      "K3  scale passed a check against gauge, which doesn't limit its failure on 2026-01-03"
        + " (in doubt from its first use to 2026-01-01)\n    2026-01-03  K1  gauge failed a check"
    )

    id = each("K3", "M1", "K9")
    expect run_command("--failure {id} work.csv more.csv")
      == CommandResult { exit_code: 2, stderr: "caltrace: no failure on record has the id {id}\n" }
  })
}

test "--failure twice is refused, and doesn't drop the first failure" with scenarios {
  with_tool(() => {
    write_file("more.csv", header + "K2,2026-01-03,check,scale,national,fail\n")
    run = run_command("--failure K1 --failure K2 work.csv checks.csv more.csv")
    expect run.exit_code == 2 and run.stdout == ""
    expect run.stderr.contains("--failure was given twice")
  })
}

test "bad input exits with 2, and prints no partial report" with scenarios {
  with_tool(() => {
    write_file("clash.csv", header + "\nM1,2026-01-09,measurement,gauge,,\n")
    expect run_command("work.csv clash.csv") == CommandResult {
      exit_code: 2,
      stderr: "caltrace: clash.csv: line 3: a different record has the same id\n",
    }

    expect run_command("work.csv gone.csv")
      == CommandResult { exit_code: 2, stderr: "caltrace: gone.csv: no such file or folder\n" }
    expect run_command("").exit_code == 2
  })
}

test "an invisible character in a standard stops the run, and doesn't cut a chain" with scenarios {
  with_tool(() => {
    standard = each("B\u{ad}1", "B\u{200d}1", "B\u{a0}1")
    write_file(
      "pasted.csv",
      header
        + "C1,2026-01-02,calibration,G,{standard},pass\n"
        + "M1,2026-01-05,measurement,G,,\nK1,2026-01-09,check,B1,NPL,fail\n",
    )
    expect run_command("pasted.csv") == CommandResult {
      exit_code: 2,
      stderr: "caltrace: pasted.csv: line 2: the standard has an invisible character\n",
    }
  })
}

test "a standard that's typed in two ways stops the run, and doesn't cut a chain" with scenarios {
  with_tool(() => {
    (one, other) = each(
      ("R10\u{3a9}", "R10\u{2126}"),     // omega, and the ohm sign
      ("\u{c9}talon", "E\u{301}talon"),  // an accent in one character, and in two
      ("B1", "\u{412}1"),                // a Latin B, and a Cyrillic one
    )
    write_file(
      "typed.csv",
      header
        + "C1,2026-01-01,calibration,{one},NPL,pass\nC2,2026-01-02,calibration,G,{one},pass\n"
        + "M1,2026-01-05,measurement,G,,\nC3,2026-01-09,calibration,{other},NPL,adjusted\n",
    )
    expect run_command("typed.csv") == CommandResult {
      exit_code: 2,
      stderr: "caltrace: typed.csv: line 5: the names {other} and {one} look the same,"
        + " but are typed with different characters\n",
    }
  })
}

test "a reader that goes away ends the tool with 141" with scenarios {
  with_tool(() => {
    process = start_command("work.csv")
    process.close_output()
    expect process.wait_for_exit(1m) == 141
  })
}
