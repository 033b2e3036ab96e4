// Several commands on one survey at once, and a folder that's moved during a recording.
import io
import server/scenarios {
  CommandResult, check_concurrent, run_command, set_disk_fault, start_command, wait,
}
import ../tows { Shot, fair_list, fair_sample, stream }
import ./helpers {
  ascent, dive, expect_fair_so_far, expect_verify_passes, files_below, filling, init, record,
  saved_sample, send_until_sync, stop_message, stored_files, with_machine, with_setup, with_survey,
}

test "of two plans at once, only one is taken" with scenarios {
  with_machine(() => check_concurrent(init, "init s --seed 8 --capacity 4", busy: [
    "another recorder",
  ]))
}

test "two recorders never work on one survey at once" with scenarios {
  with_survey(() => {
    check_concurrent(
      "record s",
      "record s",
      busy: ["another recorder"],
      first_input: stream(dive[..1]),
      second_input: stream(dive[..4]),
    )
  })
}

test "during a recording, another record, a resize or an init is refused at once" with scenarios {
  with_survey(() => {
    start_command("record s").type_text(stream(dive[..4]))
    wait(2s)
    second = start_command(each("record s", "resize s --capacity 3", init))
    expect second.wait_for_exit(100ms) == 1
    expect second.stderr() == "reef: another recorder is using s\n"
    expect run_command("list s") == CommandResult { stdout: fair_list(dive[..4]) }
  })
}

test "a resize and another command at once do what they would in turn" with scenarios {
  other = each("resize s --capacity 3", "record s", init, "list s", "verify s")
  (first, second) = each(("resize s --capacity 2", other), (other, "resize s --capacity 2"))

  // In the middle of a resize, verify names the pictures on their way out, as its own tests check.
  if second == "verify s" { return }
  input = stream(dive[4..7])
  with_survey(() => {
    expect record(dive[..4]) == CommandResult {}
    check_concurrent(
      first,
      second,
      busy: ["another recorder"],
      first_input: input,
      second_input: input,
    )
  })
}

test "a reader sees the sample from before a replacement, or after it" with scenarios {
  with_survey(() => {
    expect record(dive[..3]) == CommandResult {}
    check_concurrent("record s", "list s", first_input: stream(dive[3..4]))
  })
}

test "a reader sees a full sample while a place changes bands" with scenarios {
  with_setup(filling, () => {
    expect record(ascent[..7]) == CommandResult {}
    if each(true, false) {
      check_concurrent("record s", "list s", first_input: stream(ascent[7..8]))
    } else {
      _ = simulate(() => record(ascent[7..8]))
      expect_verify_passes(ascent, filling)
    }
  })
}

// Another survey, in the folder `next`, whose survivors have the names of dive's frames.
fn prepare_next_survey() {
  expect run_command("init next --seed 9 --capacity 10") == CommandResult {}
  shots = dive.map(shot => Shot { ..shot, depth_mm: 0, contents: "kelp" })
  expect run_command("record next", input: stream(shots)) == CommandResult {}
}

fn swap_in_next_survey() {
  io.rename("s", "earlier", durable: false)
  io.rename("next", "s", durable: false)
}

test "a recorder whose folder was moved doesn't write over the survey that took its name"
    with scenarios {
  with_survey(() => {
    prepare_next_survey()
    running = start_command("record s")
    wait(1s)
    swap_in_next_survey()
    running.type_text(stream(dive))
    wait(1s)
    expect saved_sample().plan.seed == 9 and running.exit_code() == 1
    expect running.stderr() == stop_message(1, "the folder s was moved during the recording")
  })
}

test "whenever a folder is swapped for another during a recording, neither survey is harmed"
    with scenarios {
  syncs = each(0..50)  // This goes on until the last counts are due.
  with_survey(() => {
    prepare_next_survey()
    untouched = files_below("next")
    running = start_command("record s")
    send_until_sync(running, dive, syncs)
    swap_in_next_survey()
    running.close_input()
    exit_code = running.wait_for_exit(1s)
    expect files_below("s") == untouched

    set_disk_fault(:ok)
    io.rename("s", "next")
    io.rename("earlier", "s")
    expect exit_code == if saved_sample().seen() == dive.size { 0 } else { 1 }
    expect_fair_so_far(dive)
    expect record(dive) == CommandResult {} and stored_files() == fair_sample(dive)
  })
}
