// Recording through kills, power cuts, and disks that fail or fill up.
import server/scenarios { CommandResult, main_host, power_loss, start_command }
import ../tows { Shot, fair_sample }
import ./helpers {
  ascent, cleared_up, dive, expect_fair_so_far, expect_slope_recovers, filling, kill_slowed, narrow,
  record, saved_sample, send_until_sync, slope, stop_message, stored_files, with_setup, with_survey,
}

test "whatever fails, the sample stays fair, and a replay gives the same one" with scenarios {
  with_survey(() => {
    first_try = simulate(() => record(dive))
    expect_fair_so_far(dive)
    if each(true, false) { power_loss() }
    expect_fair_so_far(dive)
    if first_try.exit_code == 0 { expect saved_sample().seen() == dive.size }

    expect record(dive) == CommandResult {}
    power_loss()
    expect saved_sample().seen() == dive.size and stored_files() == fair_sample(dive)
    expect_fair_so_far(dive)
  })
}

// A long simulation only tries each fault at a few of its calls, so these take one frame each.
test "whatever fails, a replacement or a new band loses no picture" with scenarios {
  frame = each(4, 8)
  with_survey(() => {
    expect record(dive[..frame - 1]) == CommandResult {}
    _ = simulate(() => record(dive[frame - 1..frame]))
    expect_fair_so_far(dive)
    staying = cleared_up(dive)
    expect record([]) == CommandResult {}
    power_loss()
    expect_fair_so_far(dive)
    expect stored_files() == staying
  })
}

test "whatever fails, a new band that evicts several pictures loses no other" with scenarios {
  frame = each(10, 15)
  with_setup(narrow, () => {
    expect record(slope[..frame - 1]) == CommandResult {}
    staying = fair_sample(slope[..frame], narrow)
    expect stored_files().count((name, _) => not staying.has(name)) == 4

    attempt = simulate(() => record(slope[frame - 1..frame]))
    expect_fair_so_far(slope, narrow)
    if each(true, false) { power_loss() }
    expect saved_sample().seen() >= frame - 1
    if attempt.exit_code == 0 { expect stored_files() == staying }
    expect_slope_recovers()
  })
}

test "whatever fails, a band that grows costs another only its worst picture" with scenarios {
  set_time_limit(120s)
  frame = each(6, 8)
  with_setup(filling, () => {
    expect record(ascent[..frame - 1]) == CommandResult {}
    attempt = simulate(() => record(ascent[frame - 1..frame + 1]))
    expect_fair_so_far(ascent, filling)
    if each(true, false) { power_loss() }
    expect_fair_so_far(ascent, filling)
    if attempt.exit_code == 0 { expect saved_sample().seen() == frame + 1 }

    expect record(ascent) == CommandResult {} and stored_files() == fair_sample(ascent, filling)
    expect saved_sample().seen() == ascent.size
    expect_fair_so_far(ascent, filling)
  })
}

test "a large picture that doesn't fit stops the small ones behind it" with scenarios {
  var shots = copy dive
  shots[6].contents = "large".repeat(100_000)
  with_survey(() => {
    main_host().edit_disk(disk => { disk.free_bytes = 100_000 })
    stderr = stop_message(7, `"s/pictures/00000007.jpg": the disk is full`)
    expect record(shots) == CommandResult { exit_code: 3, stderr }
    expect record(shots[7..]).exit_code == 1
    expect stored_files() == fair_sample(shots[..6])

    main_host().edit_disk(disk => { disk.free_bytes = 1_000_000 })
    expect record(shots[6..7]) == CommandResult {}
    expect stored_files().has("00000007.jpg") and stored_files() == fair_sample(shots[..7])
  })
}

test "after any kill, a replay needs room for only one picture more than the capacity"
    with scenarios {
  size = 100_000
  shots = slope.map(shot => Shot { ..shot, contents: shot.contents.pad_end(size) })
  syncs = each(0..10)  // the start, and frame 15
  with_setup(narrow, () => {
    expect record(shots[..14]) == CommandResult {}
    main_host().edit_disk(disk => { disk.free_bytes = size + size / 2 })
    running = start_command("record s")
    send_until_sync(running, shots[14..15], syncs)
    kill_slowed(running)
    expect record(shots[14..]) == CommandResult {} and stored_files() == fair_sample(shots, narrow)
  })
}
