import server/scenarios { CommandResult, run_command, start_command, write_file }

const storm: Str = embed "../examples/storm.txt"
const storm_report: Str = embed "../examples/storm.out"

fn with_scenario(text: Str, scene: fn()) {
  scenarios.run(main, autostart: false, () => {
    write_file("in", text)
    scene()
  })
}

test "the example prints its report, and another seed gives another run" with scenarios {
  with_scenario(storm, () => {
    expect run_command("in") == CommandResult { stdout: storm_report }
    other = run_command("in --seed 2")
    expect other.exit_code == 0 and other.stdout != storm_report
  })
}

test "a mistake is reported with its line" with scenarios {
  with_scenario("run for=1d\noutage at=1h\n", () => {
    expect run_command("in")
      == CommandResult { exit_code: 1, stderr: "ship-north: line 2: for= is missing\n" }
  })
}

test "a size in bits is a mistake" with scenarios {
  (size, output, place) = each(("8Gb", "10MB", "2: size=8Gb"), ("8gB", "10mb", "3: output=10mb"))
  scenario = """
    window at=2h for=4h rate=1MB/s reserved=250kB/s
    chain ice at=0m size={size} readers=mainland due=2d
      step forecast base=30h mainland=30m output={output}
    """
  with_scenario(scenario, () => {
    stderr = "ship-north: line {place} should be bytes, with a capital B, since b means bits\n"
    expect run_command("in") == CommandResult { exit_code: 1, stderr }
  })
}

test "a name that a repeating line makes again is a mistake on that line" with scenarios {
  scenario = """
    window at=2h for=3h rate=1MB/s reserved=250kB/s
    chain ice/2 at=0m size=1GB readers=base due=12h
      step forecast base=5h mainland=40m output=20MB
    chain ice at=0m size=1GB readers=base due=12h every=1d times=3
      step forecast base=5h mainland=40m output=20MB
    """
  with_scenario(scenario, () => {
    stderr = "ship-north: line 4: there is already a chain named ice/2\n"
    expect run_command("in") == CommandResult { exit_code: 1, stderr }
  })
}

test "an expiry before the deadline is a mistake" with scenarios {
  scenario = """
    window at=2h for=3h rate=1MB/s reserved=250kB/s
    chain ice at=0m size=1GB readers=base due=12h expires=11h59m
      step forecast base=5h mainland=40m output=20MB
    """
  with_scenario(scenario, () => {
    stderr = "ship-north: line 2: expires= can't be less than due=\n"
    expect run_command("in") == CommandResult { exit_code: 1, stderr }
  })
}

test "a missing file or operand exits with 2" with scenarios {
  with_scenario("", () => {
    expect run_command("x")
      == CommandResult { exit_code: 2, stderr: "ship-north: \"x\": no such file or folder\n" }
    expect run_command("").exit_code == 2
  })
}

test "output that can't be written exits with 3" with scenarios {
  with_scenario(storm, () => {
    command = start_command("in", has_piped_output: true)
    command.close_output()
    expect command.wait_for_exit(1s) == 3
  })
}
