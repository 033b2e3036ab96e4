// Changing a survey's capacity.
import server/scenarios {
  CommandResult, check_all_or_nothing, power_loss, run_command, set_disk_fault, write_file,
}
import ../tows { Setup, fair_sample, tow, tow_of_readings }
import ./helpers {
  RoomForAll, ShotDepth, ascent, dive, expect_fair_beside_spares, expect_fair_so_far,
  expect_verify_passes, files_below, filling, init, narrow, plan_refusal, record, refusal, resize,
  saved_sample, slope, stored_files, with_setup, with_survey,
}

test "a survey can be given more places, and then fewer" with scenarios {
  first = "1 2 3\nAAA2 3 3\nBBB3 7 3\nCCC"
  rest = "4 1 3\nDDD5 ? 3\nEEE6 8 3\nFFF7 4 3\nGGG8 6 3\nHHH9 2.5 3\nIII10 12 3\nJJJ11 9 3\nKKK"
    + "12 3.5 3\nLLL"
  with_setup(Setup { capacity: 3, fills: true }, () => {
    expect run_command("record s", input: first) == CommandResult {}
    expect resize(8) == CommandResult {}
    expect run_command("record s", input: first + rest) == CommandResult {}
    expect stored_files().size == 8
    expect resize(5) == CommandResult {}
    expect run_command("list s").stdout == """
      file,frame,depth_m,band_from_m,band_to_m,band_seen,band_kept,represents
      00000004.jpg,4,1,0,5,6,2,3
      00000007.jpg,7,4,0,5,6,2,3
      00000003.jpg,3,7,5,10,4,2,2
      00000008.jpg,8,6,5,10,4,2,2
      00000010.jpg,10,12,10,15,1,1,1

      """
    expect stored_files().values().sorted() == ["CCC", "DDD", "GGG", "HHH", "JJJ"]

    expect resize(2) == refusal("the survey has 3 bands, and each needs a place")
    expect run_command("report s").stdout == """
      seed 7, capacity 5: 12 seen, 5 kept
      depth (m)  seen  kept  each represents
      0 to 5        6     2                3
      5 to 10       4     2                2
      10 to 15      1     1                1
      set aside: 1 with no depth

      """
  })
}

test "init takes the new capacity, and refuses the old one" with scenarios {
  capacity = each(3, 5)
  with_survey(() => {
    if each(true, false) { expect record(dive) == CommandResult {} }
    expect resize(capacity) == CommandResult {}
    expect run_command(init) == plan_refusal()
    expect run_command("init s --seed 7 --capacity {capacity}") == CommandResult {}
  })
}

test "resize reads a capacity as init does, and takes no other option" with scenarios {
  capacity =
    each("6", "+6", "06", "9223372036854775807", "9223372036854775808", "0", "-1", "6.0", "x")
  with_survey(() => {
    expect run_command("resize s --capacity {capacity}").exit_code
      == run_command("init t --seed 7 --capacity {capacity}").exit_code
    for wrong in ["resize s", "resize --capacity 6", "resize s --capacity 6 --fill"] {
      expect run_command(wrong).exit_code == 2
    }
  })
}

test "a resize that's refused says why, and doesn't even clear up" with scenarios {
  // Each of three bands has one place, and the limits reach into a fourth.
  (capacity, cause) = each(
    (2, "the survey has 3 bands, and each needs a place"),
    (3, "the depth limits reach into 4 bands, and each needs a place"),
    (
      6,
      "the capacity can't go above 5, since the pictures that would deserve the new places have been dropped",
    ),
  )
  with_setup(Setup { min_mm: 0, max_mm: 15_001 }, () => {
    expect record(dive) == CommandResult {}
    write_file("s/pictures/00000001.jpg", "a spare")
    untouched = files_below("s")
    expect resize(capacity) == refusal(cause) and files_below("s") == untouched
  })
}

test "a higher capacity lets intake go on past a band too many" with scenarios {
  shots = tow([0, 0, 5, 10, 15, 20, 0])
  with_survey(() => {
    expect record(shots).exit_code == 1
    expect resize(5) == CommandResult {} and record(shots[5..]) == CommandResult {}
    expect stored_files() == fair_sample(shots, Setup { capacity: 5 })
  })
}

// Some more pictures, and then another capacity.
data Leg { depths: List<ShotDepth?>, capacity: RoomForAll }
type Legs = List<Leg> where it.size <= 5

test "however a survey is resized, it matches the model of one that always had that capacity" (
  seed: u64,
  capacity: RoomForAll,
  fills: Bool,
  is_limited: Bool,
  legs: Legs,
) with scenarios {
  shots = tow_of_readings(
    legs.flat_map(leg => leg.depths).map(depth => depth.map(meters => meters * 1000))
  )
  var setup = Setup { seed, capacity, fills }, counted = 0
  if is_limited { setup = Setup { ..setup, min_mm: -2000, max_mm: 12_000 } }
  with_setup(copy setup, () => {
    for leg in legs {
      counted += leg.depths.size
      expect record(shots[..counted]) == CommandResult {}

      // It's refused exactly if that survey would have a picture that this one has dropped.
      wanted = Setup { ..setup, capacity: leg.capacity }
      is_possible = fair_sample(shots[..counted], wanted).all((name, _) => stored_files().has(name))
      expect resize(leg.capacity).exit_code == if is_possible { 0 } else { 1 }
      if is_possible { setup = wanted }

      power_loss()
      expect saved_sample().seen() == counted
      expect stored_files() == fair_sample(shots[..counted], setup)
      expect_fair_so_far(shots, setup)
    }
  })
}

test "a resize that can't save the manifest says so, and gives up no picture" with scenarios {
  with_survey(() => {
    expect record(dive[..4]) == CommandResult {}
    untouched = files_below("s")
    set_disk_fault(:full)
    expect resize(2)
      == CommandResult { exit_code: 3, stderr: "reef: \"s/manifest\": the disk is full\n" }
    expect files_below("s") == untouched
  })
}

test "whatever fails, a resize leaves the old sample or the new, and the same one finishes it"
    with scenarios {
  set_time_limit(120s)
  (setup, shots, capacity) =
    each((narrow, slope, 3), (filling, ascent[..9], 3), (narrow, slope[..2], 20))
  resized = Setup { ..setup, capacity }
  with_setup(setup, () => {
    expect record(shots) == CommandResult {}
    attempt = simulate(() => resize(capacity))
    if each(true, false) { power_loss() }
    now = if saved_sample().plan.capacity == capacity { resized } else { setup }
    expect saved_sample().seen() == shots.size
    expect_fair_beside_spares(shots, now)
    expect_verify_passes(shots, now)
    if attempt.exit_code == 0 {
      expect now == resized and stored_files() == fair_sample(shots, now)
    }

    expect resize(capacity) == CommandResult {}
    power_loss()
    expect saved_sample().seen() == shots.size and stored_files() == fair_sample(shots, resized)
    expect_fair_so_far(shots, resized)
  })
}

test "a resize happens completely or not at all, even if the one that finishes it is cut short"
    with scenarios {
  set_time_limit(120s)
  with_survey(() => {
    expect record(dive[..4]) == CommandResult {}
    check_all_or_nothing("resize s --capacity 2", reads: ["report s", "list s"])
  })
}
