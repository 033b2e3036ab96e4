// Starting a survey, and the plans that `init` takes and refuses.
import io
import server/scenarios { CommandResult, check_all_or_nothing, run_command, write_file }
import ../tows { Setup, fair_list, fair_sample }
import ./helpers {
  dive, init, plan_refusal, record, refusal, stored_files, with_machine, with_setup, with_survey,
}

test "init can be repeated, but not with another plan" with scenarios {
  with_machine(() => {
    expect run_command(init) == CommandResult {}
    expect run_command(init) == CommandResult {}
    expect run_command("{init} --band-width 2.5") == plan_refusal()
  })
}

test "init keeps a survey that's under way, whether it takes the plan or refuses it"
    with scenarios {
  other = each(
    Setup { seed: 8 },
    Setup { capacity: 5 },
    Setup { band_mm: 5001 },
    Setup { extension: "png" },
    Setup { min_mm: 0 },
    Setup { max_mm: 15_000 },
    Setup { fills: true },
  )
  with_survey(() => {
    expect record(dive) == CommandResult {}
    expect run_command(init) == CommandResult {}
    expect run_command("init s {other.options()}") == plan_refusal()
    expect run_command("list s").stdout == fair_list(dive) and stored_files() == fair_sample(dive)
  })
}

test "init refuses to change or drop a limit" with scenarios {
  setup = Setup { min_mm: 3000, max_mm: 12_000 }
  other = each(
    Setup { ..setup, min_mm: 3001 },
    Setup { ..setup, max_mm: 11_999 },
    Setup { ..setup, min_mm: none },
    Setup { ..setup, max_mm: none },
  )
  with_setup(setup, () => {
    expect run_command("init s {other.options()}") == plan_refusal()
    expect run_command("{init} --min-depth 3.000 --max-depth 12.0") == CommandResult {}
  })
}

test "init refuses a folder that has other files, or a damaged manifest" with scenarios {
  with_machine(() => {
    write_file("s/pictures/00000001.jpg", "somebody's")
    expect run_command(init) == refusal("the folder s isn't empty")
    write_file("s/manifest", "scribbles")
    expect run_command(init) == refusal("the manifest in s is damaged")
  })
}

test "a plan that's out of range is a usage error" with scenarios {
  options = each(
    "--seed 7 --capacity 0",
    "--seed -1 --capacity 4",
    "--seed 7 --capacity 4 --band-width 0",
    "--seed 7 --capacity 4 --extension a/b",
    "--seed 7 --capacity 4 --min-depth ?",
  )
  with_machine(() => { expect run_command("init s {options}").exit_code == 2 })
}

test "init refuses limits with no depth, or too many bands, between them" with scenarios {
  (limits, cause) = each(
    ("--min-depth 5 --max-depth 5", "less than"),
    ("--min-depth 5 --max-depth -5", "less than"),
    ("--min-depth 4.999 --max-depth 10.001", "more bands"),
    ("--min-depth -0.001 --max-depth 10", "more bands"),
  )
  with_machine(() => {
    attempt = run_command("init s --seed 7 --capacity 2 {limits}")
    expect attempt.exit_code == 2 and attempt.stdout == "" and not io.exists("s")
    expect attempt.stderr.contains(cause)
    expect run_command("init s --seed 7 --capacity 2 --min-depth 0 --max-depth 10")
      == CommandResult {}
  })
}

test "a limit is written like a header's depth" with scenarios {
  option = each("--min-depth", "--max-depth")
  depth = each(
    "3",
    "+3",
    "-2.5",
    "-0",
    "03",
    "3.",
    ".5",
    "-.5",
    "3.0000",
    "3.0001",
    "1e1",
    "1_0",
    "3m",
    "nan",
    "11000",
    "-11000",
    "11000.001",
    "-11000.001",
  )
  with_survey(() => {
    is_depth = run_command("record s", input: "1 {depth} 0\n").exit_code == 0
    expect run_command("init t --seed 7 --capacity 4 {option} {depth}").exit_code
      == if is_depth { 0 } else { 2 }
    expect io.exists("t") == is_depth
  })
}

test "init refuses an extension of more than 32 characters, and creates nothing" with scenarios {
  extension = "a".repeat(each(247, 33))
  with_machine(() => {
    attempt = run_command("{init} --extension {extension}")
    expect attempt.exit_code == 2 and attempt.stdout == "" and not io.exists("s")
    expect attempt.stderr.contains("--extension") and attempt.stderr.contains("at most 32")
  })
}

test "whatever its extension's length, a survey can store its pictures or isn't started"
    with scenarios {
  setup = Setup { extension: "Cr2".repeat(100)[..each(1..=300)] }
  with_machine(() => {
    attempt = run_command("init s {setup.options()}")
    if attempt.exit_code == 0 {
      expect record(dive) == CommandResult {} and stored_files() == fair_sample(dive, setup)
    } else {
      expect setup.extension.size > 32 and attempt.exit_code == 2 and not io.exists("s")
    }
  })
}

test "whatever fails, init happens completely or not at all" with scenarios {
  with_machine(() => check_all_or_nothing(init))
}
