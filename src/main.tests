// These tests run the real main on a simulated machine.
import file_details
import server/scenarios {
  CommandResult, check_all_or_nothing, check_concurrent, power_loss, run_command, set_disk_fault,
  start_command, wait, write_file,
}
import ./tows { Setup, Shot, fair_list, fair_sample, stream, tow, tow_of_readings }
import ./scenes/helpers {
  RoomForAll, ShotDepth, ascent, dive, expect_fair_beside_spares, expect_fair_so_far,
  expect_verify_passes, files_below, filling, init, move_pictures, narrow, plan_refusal, record,
  refusal, resize, saved_sample, send_until_sync, slope, stop_message, stored_files, with_machine,
  with_setup, with_survey,
}

test "of two plans at once, only one is taken" with scenarios {
  with_machine(() => check_concurrent(init, "init s --seed 8 --capacity 4", busy: [
    "another recorder",
  ]))
}

test "a reader sees a full sample while a place changes bands" with scenarios {
  with_setup(filling, () => {
    expect record(ascent[..7]) == CommandResult {}
    if each(true, false) {
      check_concurrent("record s", "list s", first_input: stream(ascent[7..8]))
    } else {
      _ = simulate(() => record(ascent[7..8]))
      expect_verify_passes(ascent, filling)
    }
  })
}

test "whatever fails, no command blames a good stream or a sound survey" with scenarios {
  command = each(init, "record s", "resize s --capacity 2", "report s", "list s", "verify s")
  with_survey(() => {
    expect record(dive[..3]) == CommandResult {}
    attempt = simulate(() => run_command(command, input: stream(dive[2..5])))
    expect attempt.exit_code is 0 | 3 | 137 | 143  // The faults include SIGKILL and SIGTERM.
  })
}

test "two recorders never work on one survey at once" with scenarios {
  with_survey(() => {
    check_concurrent(
      "record s",
      "record s",
      busy: ["another recorder"],
      first_input: stream(dive[..1]),
      second_input: stream(dive[..4]),
    )
  })
}

test "during a recording, another record, a resize or an init is refused at once" with scenarios {
  with_survey(() => {
    start_command("record s").type_text(stream(dive[..4]))
    wait(2s)
    second = start_command(each("record s", "resize s --capacity 3", init))
    expect second.wait_for_exit(100ms) == 1
    expect second.stderr() == "reef: another recorder is using s\n"
    expect run_command("list s") == CommandResult { stdout: fair_list(dive[..4]) }
  })
}

// Another survey, in the folder `next`, whose survivors have the names of dive's frames.
fn prepare_next_survey() {
  expect run_command("init next --seed 9 --capacity 10") == CommandResult {}
  shots = dive.map(shot => Shot { ..shot, depth_mm: 0, contents: "kelp" })
  expect run_command("record next", input: stream(shots)) == CommandResult {}
}

fn swap_in_next_survey() {
  io.rename("s", "earlier", durable: false)
  io.rename("next", "s", durable: false)
}

test "a recorder whose folder was moved doesn't write over the survey that took its name"
    with scenarios {
  with_survey(() => {
    prepare_next_survey()
    running = start_command("record s")
    wait(1s)
    swap_in_next_survey()
    running.type_text(stream(dive))
    wait(1s)
    expect saved_sample().plan.seed == 9 and running.exit_code() == 1
    expect running.stderr() == stop_message(1, "the folder s was moved during the recording")
  })
}

test "whenever a folder is swapped for another during a recording, neither survey is harmed"
    with scenarios {
  syncs = each(0..50)  // This goes on until the last counts are due.
  with_survey(() => {
    prepare_next_survey()
    untouched = files_below("next")
    running = start_command("record s")
    send_until_sync(running, dive, syncs)
    swap_in_next_survey()
    running.close_input()
    exit_code = running.wait_for_exit(1s)
    expect files_below("s") == untouched

    set_disk_fault(:ok)
    io.rename("s", "next")
    io.rename("earlier", "s")
    expect exit_code == if saved_sample().seen() == dive.size { 0 } else { 1 }
    expect_fair_so_far(dive)
    expect record(dive) == CommandResult {} and stored_files() == fair_sample(dive)
  })
}

test "a reader sees the sample from before a replacement, or after it" with scenarios {
  with_survey(() => {
    expect record(dive[..3]) == CommandResult {}
    check_concurrent("record s", "list s", first_input: stream(dive[3..4]))
  })
}

test "a survey can be given more places, and then fewer" with scenarios {
  first = "1 2 3\nAAA2 3 3\nBBB3 7 3\nCCC"
  rest = "4 1 3\nDDD5 ? 3\nEEE6 8 3\nFFF7 4 3\nGGG8 6 3\nHHH9 2.5 3\nIII10 12 3\nJJJ11 9 3\nKKK"
    + "12 3.5 3\nLLL"
  with_setup(Setup { capacity: 3, fills: true }, () => {
    expect run_command("record s", input: first) == CommandResult {}
    expect resize(8) == CommandResult {}
    expect run_command("record s", input: first + rest) == CommandResult {}
    expect stored_files().size == 8
    expect resize(5) == CommandResult {}
    expect run_command("list s").stdout == """
      file,frame,depth_m,band_from_m,band_to_m,band_seen,band_kept,represents
      00000004.jpg,4,1,0,5,6,2,3
      00000007.jpg,7,4,0,5,6,2,3
      00000003.jpg,3,7,5,10,4,2,2
      00000008.jpg,8,6,5,10,4,2,2
      00000010.jpg,10,12,10,15,1,1,1

      """
    expect stored_files().values().sorted() == ["CCC", "DDD", "GGG", "HHH", "JJJ"]

    expect resize(2) == refusal("the survey has 3 bands, and each needs a place")
    expect run_command("report s").stdout == """
      seed 7, capacity 5: 12 seen, 5 kept
      depth (m)  seen  kept  each represents
      0 to 5        6     2                3
      5 to 10       4     2                2
      10 to 15      1     1                1
      set aside: 1 with no depth

      """
  })
}

test "init takes the new capacity, and refuses the old one" with scenarios {
  capacity = each(3, 5)
  with_survey(() => {
    if each(true, false) { expect record(dive) == CommandResult {} }
    expect resize(capacity) == CommandResult {}
    expect run_command(init) == plan_refusal()
    expect run_command("init s --seed 7 --capacity {capacity}") == CommandResult {}
  })
}

test "resize reads a capacity as init does, and takes no other option" with scenarios {
  capacity =
    each("6", "+6", "06", "9223372036854775807", "9223372036854775808", "0", "-1", "6.0", "x")
  with_survey(() => {
    expect run_command("resize s --capacity {capacity}").exit_code
      == run_command("init t --seed 7 --capacity {capacity}").exit_code
    for wrong in ["resize s", "resize --capacity 6", "resize s --capacity 6 --fill"] {
      expect run_command(wrong).exit_code == 2
    }
  })
}

test "a resize that's refused says why, and doesn't even clear up" with scenarios {
  // Each of three bands has one place, and the limits reach into a fourth.
  (capacity, cause) = each(
    (2, "the survey has 3 bands, and each needs a place"),
    (3, "the depth limits reach into 4 bands, and each needs a place"),
    (
      6,
      "the capacity can't go above 5, since the pictures that would deserve the new places have been dropped",
    ),
  )
  with_setup(Setup { min_mm: 0, max_mm: 15_001 }, () => {
    expect record(dive) == CommandResult {}
    write_file("s/pictures/00000001.jpg", "a spare")
    untouched = files_below("s")
    expect resize(capacity) == refusal(cause) and files_below("s") == untouched
  })
}

test "a higher capacity lets intake go on past a band too many" with scenarios {
  shots = tow([0, 0, 5, 10, 15, 20, 0])
  with_survey(() => {
    expect record(shots).exit_code == 1
    expect resize(5) == CommandResult {} and record(shots[5..]) == CommandResult {}
    expect stored_files() == fair_sample(shots, Setup { capacity: 5 })
  })
}

// Some more pictures, and then another capacity.
data Leg { depths: List<ShotDepth?>, capacity: RoomForAll }
type Legs = List<Leg> where it.size <= 5

test "however a survey is resized, it matches the model of one that always had that capacity" (
  seed: u64,
  capacity: RoomForAll,
  fills: Bool,
  is_limited: Bool,
  legs: Legs,
) with scenarios {
  shots = tow_of_readings(
    legs.flat_map(leg => leg.depths).map(depth => depth.map(meters => meters * 1000))
  )
  var setup = Setup { seed, capacity, fills }, counted = 0
  if is_limited { setup = Setup { ..setup, min_mm: -2000, max_mm: 12_000 } }
  with_setup(copy setup, () => {
    for leg in legs {
      counted += leg.depths.size
      expect record(shots[..counted]) == CommandResult {}

      // It's refused exactly if that survey would have a picture that this one has dropped.
      wanted = Setup { ..setup, capacity: leg.capacity }
      is_possible = fair_sample(shots[..counted], wanted).all((name, _) => stored_files().has(name))
      expect resize(leg.capacity).exit_code == if is_possible { 0 } else { 1 }
      if is_possible { setup = wanted }

      power_loss()
      expect saved_sample().seen() == counted
      expect stored_files() == fair_sample(shots[..counted], setup)
      expect_fair_so_far(shots, setup)
    }
  })
}

test "whatever fails, a resize leaves the old sample or the new, and the same one finishes it"
    with scenarios {
  set_time_limit(120s)
  (setup, shots, capacity) =
    each((narrow, slope, 3), (filling, ascent[..9], 3), (narrow, slope[..2], 20))
  resized = Setup { ..setup, capacity }
  with_setup(setup, () => {
    expect record(shots) == CommandResult {}
    attempt = simulate(() => resize(capacity))
    if each(true, false) { power_loss() }
    now = if saved_sample().plan.capacity == capacity { resized } else { setup }
    expect saved_sample().seen() == shots.size
    expect_fair_beside_spares(shots, now)
    expect_verify_passes(shots, now)
    if attempt.exit_code == 0 {
      expect now == resized and stored_files() == fair_sample(shots, now)
    }

    expect resize(capacity) == CommandResult {}
    power_loss()
    expect saved_sample().seen() == shots.size and stored_files() == fair_sample(shots, resized)
    expect_fair_so_far(shots, resized)
  })
}

test "a resize happens completely or not at all, even if the one that finishes it is cut short"
    with scenarios {
  set_time_limit(120s)
  with_survey(() => {
    expect record(dive[..4]) == CommandResult {}
    check_all_or_nothing("resize s --capacity 2", reads: ["report s", "list s"])
  })
}

test "a resize that can't save the manifest says so, and gives up no picture" with scenarios {
  with_survey(() => {
    expect record(dive[..4]) == CommandResult {}
    untouched = files_below("s")
    set_disk_fault(:full)
    expect resize(2)
      == CommandResult { exit_code: 3, stderr: "reef: \"s/manifest\": the disk is full\n" }
    expect files_below("s") == untouched
  })
}

test "a resize and another command at once do what they would in turn" with scenarios {
  other = each("resize s --capacity 3", "record s", init, "list s", "verify s")
  (first, second) = each(("resize s --capacity 2", other), (other, "resize s --capacity 2"))

  // In the middle of a resize, verify names the pictures on their way out, as its own tests check.
  if second == "verify s" { return }
  input = stream(dive[4..7])
  with_survey(() => {
    expect record(dive[..4]) == CommandResult {}
    check_concurrent(
      first,
      second,
      busy: ["another recorder"],
      first_input: input,
      second_input: input,
    )
  })
}

test "init, record and resize take a folder that's written with a final dot" with scenarios {
  folder = each("s/.", "s/./.")
  with_machine(() => {
    expect run_command("init {folder} --seed 7 --capacity 4") == CommandResult {}
    expect run_command("record {folder}", input: stream(dive)) == CommandResult {}
    expect run_command("resize {folder} --capacity 3") == CommandResult {}
    expect stored_files() == fair_sample(dive, Setup { capacity: 3 })
  })
}

test "however its folder is spelled, each command does the same to a survey" with scenarios {
  ending = each("", "/", "/.", "/./", "/./.", "//.", "/.//.", "/././.")
  folder = each("s", "./s", "/here/s", "/here/./s", "/tmp/../here/s", "alias") + ending
  with_machine(() => {
    if folder.starts_with("alias") {
      io.make_folders("s")
      file_details.make_symlink("s", "alias")
    }

    for _ in 0..2 {
      expect run_command("init {folder} --seed 7 --capacity 4") == CommandResult {}
    }

    expect run_command("record {folder}", input: stream(dive[..4])) == CommandResult {}
    move_pictures(:by_full_path)
    expect run_command("record {folder}", input: stream(dive)) == CommandResult {}
    expect run_command("resize {folder} --capacity 3") == CommandResult {}
    expect files_below("s/moved") == fair_sample(dive, Setup { capacity: 3 })
    for command in ["report", "list", "verify"] {
      expect run_command("{command} {folder}") == run_command("{command} s")
    }
  })
}

test "final dots don't change what any command says" with scenarios {
  command = each(init, "record s", "resize s --capacity 3", "report s", "list s", "verify s")
  dotted = command.replace(" s", " s{each("/.", "/./.")}")
  with_survey(() => {
    expect record(dive) == CommandResult {}
    write_file("s/pictures/00000099.jpg", "mine")
    if each(true, false) { move_pictures(:another_disk) } else { write_file("s/manifest", "") }
    expect run_command(dotted) == run_command(command)
  })
}
