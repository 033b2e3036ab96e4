// What `record` and `resize` remove from pictures/ as they start, and what they leave.
import server/scenarios { CommandResult, power_loss, run_command, write_file }
import ../tows { Setup, fair_sample }
import ./helpers {
  Wreck, cleared_up, dive, expect_fair_so_far, expect_slope_recovers, leave, narrow, record, resize,
  saved_sample, slope, stored_files, with_setup, with_survey,
}

test "other people's files are left alone" with scenarios {
  name = each("00000001.txt", "1.jpg", "000000001.jpg", "00000000.jpg", ".00000001.jpg.labels.swp")
  with_survey(() => {
    write_file("s/pictures/{name}", "staghorn")
    expect record(dive) == CommandResult {}
    expect stored_files().get(name) == "staghorn"
  })
}

test "whatever fails while record clears up after a kill, no picture is lost" with scenarios {
  set_time_limit(120s)
  wreck = each(Wreck.all)
  with_setup(narrow, () => {
    leave(wreck)
    staying = cleared_up(slope, narrow)
    attempt = simulate(() => run_command("record s --acknowledge"))
    expect_fair_so_far(slope, narrow)
    if each(true, false) { power_loss() }
    expect saved_sample().seen() >= 14

    // The killed run's last save may not have been durable, but it is once it's acknowledged.
    if attempt.stdout.contains("saved 15") { expect saved_sample().seen() == 15 }
    if attempt.exit_code == 0 {
      expect attempt.stdout == "saved {wreck.counted}\n"
      expect stored_files() == staying
    }

    expect_slope_recovers()
  })
}

test "a resize clears up after a recording that was killed, which can then go on" with scenarios {
  wreck = each(Wreck.all)
  resized = Setup { ..narrow, capacity: each(8, 4) }
  with_setup(narrow, () => {
    leave(wreck)
    staying = cleared_up(slope, resized)
    expect resize(resized.capacity) == CommandResult {}
    power_loss()
    expect stored_files() == staying
    expect record(slope) == CommandResult {} and stored_files() == fair_sample(slope, resized)
  })
}

test "an unfinished picture that can't be removed at first isn't left to take up room"
    with scenarios {
  with_setup(narrow, () => {
    leave(:picture)
    attempt = simulate(replay: "error(Disk.unlink, 1, failed(other))", () => record([]))
    expect attempt == CommandResult {} and stored_files() == fair_sample(slope[..14], narrow)
  })
}

test "record doesn't start while an unfinished picture can't be removed" with scenarios {
  with_setup(narrow, () => {
    leave(:picture)
    faults = "error(Disk.unlink, 1, failed(other)), error(Fs.remove, 1, failed(other))"
    attempt = simulate(replay: faults, () => record(slope))
    expect attempt.exit_code == 3 and attempt.stderr.contains("s/pictures/.00000015.png.")
    expect saved_sample().seen() == 14
  })
}
