// Stopping a recording with SIGINT, SIGTERM or SIGHUP.
import unix
import server/scenarios { CommandResult, main_host, power_loss, start_command, wait }
import ../tows { fair_sample, stream }
import ./helpers {
  Wreck, dive, expect_fair_so_far, narrow, record, run_into, saved_sample, send_until_sync, slope,
  stop_message, stored_files, with_setup, with_survey,
}

test "a signal saves the counts, and drops a picture that's half read" with scenarios {
  (signal, exit_code) = each((unix.SignalKind.term, 143), (:int, 130), (:hup, 129))
  partial = each("", "7 1", "7 1 3\n<")
  with_survey(() => {
    running = start_command("record s")
    running.type_text(stream(dive[..6]) + partial)
    wait(500ms)
    running.signal(signal)
    expect running.wait_for_exit(1s) == exit_code
    expect running.stderr() == stop_message(7, "interrupted by a signal")

    power_loss()
    expect saved_sample().seen() == 6
    expect_fair_so_far(dive)
  })
}

test "a signal stops intake even if the next pictures have been read already" with scenarios {
  with_survey(() => {
    expect record(dive[..3]) == CommandResult {}
    running = start_command("record s")
    wait(1s)
    send_until_sync(running, dive[3..6], Int(Wreck.manifest_name))
    running.signal(:term)
    expect running.wait_for_exit(1s) == 143
    expect running.stderr() == stop_message(5, "interrupted by a signal")
  })
}

test "Ctrl-C just before an eviction doesn't leave the losers among the survivors" with scenarios {
  with_setup(narrow, () => {
    running = run_into(:manifest_name)
    running.signal(:int)
    expect running.wait_for_exit(1s) == 130
    expect stored_files().keys().sorted() == fair_sample(slope[..15], narrow).keys().sorted()
  })
}

test "whenever a signal comes, the folder is left with just the sample, for good" with scenarios {
  syncs = each(0..100)  // The whole tow takes fewer.
  with_setup(narrow, () => {
    running = start_command("record s")
    send_until_sync(running, slope, syncs)
    running.signal(:term)
    expect running.wait_for_exit(1s) == 143

    power_loss()
    expect_fair_so_far(slope, narrow)
    expect stored_files() == fair_sample(slope[..saved_sample().seen()], narrow)
    if syncs == 99 { expect saved_sample().seen() == slope.size }
  })
}

test "Ctrl-C at a disk that stalls doesn't hide that the write then failed" with scenarios {
  with_setup(narrow, () => {
    running = run_into(:picture_name)
    running.signal(:int)
    main_host().edit_disk(disk => { disk.failing_syncs = 1 })
    expect running.wait_for_exit(1s) == 130
    expect running.stderr()
      == stop_message(15, `"s/pictures/00000015.png": the system reported an error`)
  })
}

test "after a signal, the disk is blamed if it failed, and only then" with scenarios {
  syncs = each(0..15)  // the start, and two pictures
  failures = each(1, 0)
  with_survey(() => {
    running = start_command("record s")
    send_until_sync(running, dive, syncs)
    running.signal(:term)
    main_host().edit_disk(disk => { disk.failing_syncs = failures })
    expect running.wait_for_exit(1s) == 143

    has_failed = main_host().edit_disk(disk => disk.failing_syncs < failures)
    expect running.stderr().contains("the system reported an error") == has_failed
    expect has_failed or running.stderr().ends_with("reef: interrupted by a signal\n")
  })
}
