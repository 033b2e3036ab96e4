// When counts are saved, and what `--acknowledge` tells the feeder.
import server/scenarios {
  CommandResult, power_loss, run_command, set_disk_fault, start_command, wait,
}
import ../tows { fair_list, fair_sample, stream, tow }
import ./helpers {
  dive, expect_fair_so_far, record, saved_sample, stop_message, stored_files, with_survey,
}

test "counts are saved and acknowledged within a second when the camera pauses" with scenarios {
  with_survey(() => {
    running = start_command("record s --acknowledge")
    running.type_text(stream(dive[..6]))
    wait(900ms)
    expect running.stdout() == "saved 0\nsaved 1\nsaved 2\nsaved 3\nsaved 4\n"
    wait(600ms)
    expect running.stdout().ends_with("saved 4\nsaved 6\n")

    running.type_text(stream(dive[6..]))
    wait(2s)
    power_loss()
    expect run_command("record s --acknowledge") == CommandResult { stdout: "saved 10\n" }
  })
}

test "a steady stream doesn't put off saving the counts" with scenarios {
  // The first four frames each open a band, and none of the rest outranks frame 4 in its own.
  shots = tow([5, 10, 15] + List.filled(13, 0))
  with_survey(() => {
    expect record(shots[..4]) == CommandResult {}
    running = start_command("record s --acknowledge")
    for shot in shots[4..] {
      running.type_text(stream([shot]))
      wait(300ms)
    }

    expect running.stdout() == "saved 4\nsaved 8\nsaved 12\nsaved 16\n"
  })
}

test "counts that can't be saved stop intake, and their frames are asked for again" with scenarios {
  with_survey(() => {
    running = start_command("record s --acknowledge")
    running.type_text(stream(dive[..6]))
    wait(500ms)
    set_disk_fault(:full)
    expect running.wait_for_exit(1s) == 3 and running.stdout().ends_with("saved 4\n")
    expect running.stderr().ends_with(stop_message(5, `"s/manifest": the disk is full`))

    set_disk_fault(:ok)
    expect record(dive[4..]) == CommandResult {}
    expect run_command("list s").stdout == fair_list(dive)
  })
}

test "whatever fails, a feeder needn't replay what was acknowledged" with scenarios {
  with_survey(() => {
    first_try = simulate(() => run_command("record s --acknowledge", input: stream(dive)))
    power_loss()
    last_line = first_try.stdout.lines().last() else "saved 0"
    saved = last_line.trim_prefix("saved ").to_int() else panic("that's no acknowledgment")
    expect record(dive[saved..]) == CommandResult {}
    expect stored_files() == fair_sample(dive)
  })
}

test "intake stops when nobody reads the acknowledgments any more" with scenarios {
  with_survey(() => {
    running = start_command("record s --acknowledge")
    wait(1s)
    running.close_output()
    running.type_text(stream(dive))
    expect running.wait_for_exit(1s) == 3 and saved_sample().seen() == 1
    expect_fair_so_far(dive)
  })
}
