// These tests run the real main on a simulated machine.
import server/scenarios { CommandResult, run_command, start_command }
import ./samples { small_changing, small_json, small_rising, small_settling }

fn with_tool(scene: fn()) {
  scenarios.run(main, autostart: false, files: [("plan.json", small_json)], scene)
}

test "a plan is read from a file or from standard input" with scenarios {
  with_tool(() => {
    from_file = run_command("plan.json")
    expect from_file.exit_code == 0 and from_file.stdout.contains("38 positions")
    expect run_command("-", input: small_json) == from_file
  })
}

test "a seed gives the same report each time, and another seed doesn't" with scenarios {
  with_tool(() => {
    first = run_command("plan.json --trials 5 --seed 9").stdout
    expect first.contains("5 trials with seed 9")
    expect run_command("plan.json --trials 5 --seed 9").stdout == first
    expect run_command("plan.json --trials 5 --seed -9").stdout.lines()[2..] != first.lines()[2..]
  })
}

test "the defaults are 200 trials and seed 1" with scenarios {
  with_tool(() => {
    expect run_command("plan.json").stdout.contains("From 200 trials with seed 1.")
  })
}

test "--monthly prints only CSV" with scenarios {
  with_tool(() => {
    output = run_command("plan.json --trials 5 --monthly").stdout
    expect output.starts_with("month,scenario,") and output.lines().size == 1 + 18 * 10
  })
}

test "an empty list of position changes is the same as none" with scenarios {
  with_tool(() => {
    command = each("- --trials 3", "- --trials 3 --monthly")
    expect run_command(command, input: small_changing("[]"))
      == run_command(command, input: small_json)
  })
}

test "an empty list of pay rises is the same as none" with scenarios {
  with_tool(() => {
    command = each("- --trials 3", "- --trials 3 --monthly")
    expect run_command(command, input: small_rising("[]", "[]"))
      == run_command(command, input: small_json)
  })
}

test "a mistake in pay rises exits with 1, and is named" with scenarios {
  with_tool(() => {
    rises = each(
      `[{"from_month": 19, "percent": 3}]`,
      `[{"from_month": 4, "percent": 2.125}]`,
      `[{"from_month": 4, "percent": 50}, {"from_month": 8, "percent": 50}]`,
    )
    result = run_command("-", input: small_rising("[]", rises).replace("48000", "600000000000"))
    expect result.exit_code == 1 and result.stdout == "" and result.stderr.contains("pay_rises")
  })
}

const golden_report: [u8] = embed "../test/golden/report.txt"
const golden_monthly: [u8] = embed "../test/golden/monthly.csv"

// The projection ends in the freeze, so some offers are still blocked.
test "a seed's whole report and CSV are as recorded" with scenarios {
  with_tool(() => {
    input = small_settling("20").replace(`"months": 18`, `"months": 6`)
    expect run_command("- --trials 20", input: input).stdout == golden_report.utf8_lossy()
    expect run_command("- --trials 20 --monthly", input: input).stdout
      == golden_monthly.utf8_lossy()
  })
}

const hospital_plan: [u8] = embed "../test/golden/hospital.json"
const hospital_report: [u8] = embed "../test/golden/hospital.txt"

// This plan has grades with and without a fixed term, promotions, a cut, new posts and a pay rise.
test "a seed's report is as recorded for a plan that makes every kind of draw" with scenarios {
  with_tool(() => {
    expect run_command("- --trials 20 --seed 11", input: hospital_plan.utf8_lossy())
      == CommandResult { exit_code: 0, stdout: hospital_report.utf8_lossy() }
  })
}

test "a bad plan exits with 1, and a bad command line with 2" with scenarios {
  with_tool(() => {
    expect run_command("-", input: small_json.replace(`"first_month": 4`, `"first_month": 99`))
      == CommandResult { exit_code: 1, stderr: "payroll: the freeze begins after the last month\n" }
    expect run_command("-", input: small_settling("1001"))
      == CommandResult { exit_code: 1, stderr: "payroll: \"settling_years\": must be 0 to 1000\n" }
    late = `[{"from_month": 3, "positions": 1}, {"from_month": 19, "positions": 0}]`
    expect run_command("-", input: small_changing(late)) == CommandResult {
      exit_code: 1,
      stderr: "payroll: Lead's position_changes go past the last month\n",
    }

    expect run_command("x")
      == CommandResult { exit_code: 2, stderr: "payroll: \"x\": no such file or folder\n" }
    expect run_command("plan.json --trials 0").exit_code == 2
    expect run_command("").exit_code == 2
    expect run_command("--help").stdout.contains("usage")
  })
}

test "a reader that goes away ends the tool with 141" with scenarios {
  with_tool(() => {
    process = start_command("plan.json")
    process.close_output()
    expect process.wait_for_exit(1m) == 141
  })
}
