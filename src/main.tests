// These tests run the real main on a simulated machine.
import server/scenarios {
  CommandResult, check_all_or_nothing, check_concurrent, run_command, write_file,
}

const init = "init s --seed 7 --capacity 4"

fn with_machine(scene: fn()) { scenarios.run(main, autostart: false, scene) }

fn refusal(message: Str) -> CommandResult {
  CommandResult { exit_code: 1, stderr: "reef: {message}\n" }
}

test "init can be repeated, but not with another plan" with scenarios {
  with_machine(() => {
    expect run_command(init) == CommandResult {}
    expect run_command(init) == CommandResult {}
    expect run_command("{init} --band-width 2.5")
      == refusal("the folder s has a survey with another plan")
  })
}

test "init refuses a folder that has other files, or a damaged manifest" with scenarios {
  with_machine(() => {
    write_file("s/pictures/00000001.jpg", "somebody's")
    expect run_command(init) == refusal("the folder s isn't empty")
    write_file("s/manifest", "scribbles")
    expect run_command(init) == refusal("the manifest in s is damaged")
  })
}

test "a plan that's out of range is a usage error" with scenarios {
  options = each(
    "--seed 7 --capacity 0",
    "--seed -1 --capacity 4",
    "--seed 7 --capacity 4 --band-width 0",
    "--seed 7 --capacity 4 --extension a/b",
  )
  with_machine(() => { expect run_command("init s {options}").exit_code == 2 })
}

test "whatever fails, init happens completely or not at all" with scenarios {
  with_machine(() => check_all_or_nothing(init))
}

test "of two plans at once, only one is taken" with scenarios {
  with_machine(() => check_concurrent(init, "init s --seed 8 --capacity 4", busy: [
    "another recorder",
  ]))
}
