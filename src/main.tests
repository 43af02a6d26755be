import server/scenarios { CommandResult, run_command, start_command, write_file }

const storm: Str = embed "../examples/storm.txt"
const storm_report: Str = embed "../examples/storm.out"

fn with_scenario(text: Str, scene: fn()) {
  scenarios.run(main, autostart: false, () => {
    write_file("in", text)
    scene()
  })
}

test "the example prints its report, and another seed gives another run" with scenarios {
  with_scenario(storm, () => {
    expect run_command("in") == CommandResult { stdout: storm_report }
    other = run_command("in --seed 2")
    expect other.exit_code == 0 and other.stdout != storm_report
  })
}

test "a mistake is reported with its line" with scenarios {
  with_scenario("run for=1d\noutage at=1h\n", () => {
    expect run_command("in")
      == CommandResult { exit_code: 1, stderr: "ship-north: line 2: for= is missing\n" }
  })
}

test "a size in bits is a mistake" with scenarios {
  (size, output, place) = each(("8Gb", "10MB", "2: size=8Gb"), ("8gB", "10mb", "3: output=10mb"))
  scenario = """
    window at=2h for=4h rate=1MB/s reserved=250kB/s
    chain ice at=0m size={size} readers=mainland due=2d
      step forecast base=30h mainland=30m output={output}
    """
  with_scenario(scenario, () => {
    stderr = "ship-north: line {place} should be bytes, with a capital B, since b means bits\n"
    expect run_command("in") == CommandResult { exit_code: 1, stderr }
  })
}

test "a name that a repeating line makes again is a mistake on that line" with scenarios {
  scenario = """
    window at=2h for=3h rate=1MB/s reserved=250kB/s
    chain ice/2 at=0m size=1GB readers=base due=12h
      step forecast base=5h mainland=40m output=20MB
    chain ice at=0m size=1GB readers=base due=12h every=1d times=3
      step forecast base=5h mainland=40m output=20MB
    """
  with_scenario(scenario, () => {
    stderr = "ship-north: line 4: there is already a chain named ice/2\n"
    expect run_command("in") == CommandResult { exit_code: 1, stderr }
  })
}

test "an expiry before the deadline is a mistake" with scenarios {
  scenario = """
    window at=2h for=3h rate=1MB/s reserved=250kB/s
    chain ice at=0m size=1GB readers=base due=12h expires=11h59m
      step forecast base=5h mainland=40m output=20MB
    """
  with_scenario(scenario, () => {
    stderr = "ship-north: line 2: expires= can't be less than due=\n"
    expect run_command("in") == CommandResult { exit_code: 1, stderr }
  })
}

test "a missing file or operand exits with 2" with scenarios {
  with_scenario("", () => {
    expect run_command("x")
      == CommandResult { exit_code: 2, stderr: "ship-north: \"x\": no such file or folder\n" }
    expect run_command("").exit_code == 2
  })
}

test "output that can't be written exits with 3" with scenarios {
  with_scenario(storm, () => {
    command = start_command("in", has_piped_output: true)
    command.close_output()
    expect command.wait_for_exit(1s) == 3
  })
}

test "lines that end in a lone CR are read, even after a comment" with scenarios {
  scenario = "# One day\rwindow at=2h for=3h rate=1MB/s reserved=250kB/s  # daily\r"
    + "chain ice at=0m size=1MB readers=mainland due=6h\rstep map base=1d mainland=10m output=1MB\r"
  printed = """
    PLANS
    time      chain  plan           estimate  old plan's  reviewed because
    0d 00:00  ice    ship raw data  0d 02:11

    STEPS
    chain  step  done at base  done on mainland  copy used
    ice    map   -             0d 02:11          mainland

    LINK
    window    length      rate    reserved     our peak   north    south  lost  outage
    0d 02:00      3h  1.0 MB/s  250.0 kB/s  16.684 kB/s  1.0 MB  11.0 kB   0 B      0m

    RESULTS
    chain  readers   collected  deadline  reached readers
    ice    mainland  0d 00:00   0d 06:00  0d 02:11         on time

    The run ended at 0d 02:11: 1 on time, 0 late, 0 unfinished.
    """
  with_scenario(scenario, () => {
    expect run_command("in") == CommandResult { stdout: "{printed}\n" }
  })
}

test "a mistake's line number counts each LF, CR LF and lone CR once" with scenarios {
  scenario = "# One day\rwindow at=2h for=3h rate=1MB/s reserved=250kB/s\r\n\r"
    + "chain ice at=0m size=1MB readers=mainland due=6h\nstep map base=1d mainland=10m output=8Gb\r"
  with_scenario(scenario, () => {
    stderr =
      "ship-north: line 5: output=8Gb should be bytes, with a capital B, since b means bits\n"
    expect run_command("in") == CommandResult { exit_code: 1, stderr }
  })
}
