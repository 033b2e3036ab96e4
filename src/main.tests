// These tests run the real main on a simulated machine.
import file_details
import system
import server/scenarios {
  CommandResult, check_all_or_nothing, check_concurrent, main_host, power_loss, read_file_bytes,
  run_command, set_disk_fault, start_command, wait, write_file,
}
import ./tows {
  Setup, Shot, fair_list, fair_sample, file_name, stream, tow, tow_of_readings, without_depths,
}
import ./scenes/helpers {
  Mishap, Move, RoomForAll, ShotDepth, StandIn, Wreck, all_intact, ascent, cleared_up, dive,
  expect_fair_beside_spares, expect_fair_so_far, expect_slope_recovers, expect_verify_passes,
  files_below, filling, garbled, init, leave, link, move_pictures, narrow, one_changed,
  plan_refusal, put, record, refusal, resize, saved_manifest, saved_sample, send_until_sync, slope,
  stop_message, stored_files, sum_a, sum_c, with_machine, with_setup, with_survey,
}

test "of two plans at once, only one is taken" with scenarios {
  with_machine(() => check_concurrent(init, "init s --seed 8 --capacity 4", busy: [
    "another recorder",
  ]))
}

test "record needs a survey, with all of its pictures" with scenarios {
  with_survey(() => {
    expect run_command("record elsewhere") == refusal("there's no survey in elsewhere")
    expect record(dive[..2]) == CommandResult {}
    io.remove("s/pictures/00000002.jpg")
    expect record(dive) == refusal("the sample has lost s/pictures/00000002.jpg")

    write_file("s/pictures/00000002.jpg", dive[1].contents)
    expect record(dive) == CommandResult {} and stored_files() == fair_sample(dive)
  })
}

test "recording doesn't go on over an emptied survivor, but does over a labeled one"
    with scenarios {
  left = each("", "BBBB")
  with_setup(Setup { seed: 8, capacity: 1 }, () => {
    expect run_command("record s", input: "1 2 5\nAAAAA2 3 5\nBBBBB") == CommandResult {}
    write_file("s/pictures/00000002.jpg", left)
    expect run_command("record s --acknowledge", input: "3 4 5\nCCCCC")
      == refusal("the survivor s/pictures/00000002.jpg has only {left.size} of its 5 bytes")

    write_file("s/pictures/00000002.jpg", "BBBBB coral")
    whole = "1 2 5 {sum_a}\nAAAAA2 3 5\nBBBBB3 4 5 {sum_c}\nCCCCC"
    expect run_command("record s --acknowledge", input: whole)
      == CommandResult { stdout: "saved 2\nsaved 3\n" }
    expect run_command("list s").stdout.ends_with("represents\n00000002.jpg,2,3,0,5,3,1,3\n")
    expect stored_files().values() == ["BBBBB coral"]
  })
}

test "record starts only if each survivor is, or leads to, a file of at least its size"
    with scenarios {
  stand_in = each(StandIn.all)
  (name, original) =
    each(fair_sample(dive[..4]).map((name, contents) => (copy name, copy contents)))
  with_survey(() => {
    expect record(dive[..4]) == CommandResult {}
    path: Path = system.any_path("/here/s/pictures/{name}")
    io.remove(path)
    is_linked = each(false, true)
    target = if is_linked {
      system.any_path(each("/here/s/pictures/moved", "/here/s/moved", "/tmp/moved"))
    } else {
      path
    }

    put(stand_in, target, original)
    if is_linked { file_details.make_symlink(target, path) }

    if not stand_in.is_accepted {
      write_file("s/pictures/00000001.jpg", "a spare, which a run that starts would remove")
      untouched = files_below("s")
      attempt = run_command("record s --acknowledge", input: stream(dive[4..]))
      expect attempt.exit_code == 1 and attempt.stdout == ""
      expect attempt.stderr.contains("s/pictures/{name}") and files_below("s") == untouched

      io.remove(path)
      io.save(path, original)
    }

    expect record(dive[4..]) == CommandResult {}
    expect run_command("list s").stdout == fair_list(dive)
    expect io.list_names("s/pictures").filter(found => found != "moved")
      == fair_sample(dive).keys().sorted()

    // An eviction removes only the link.
    if is_linked and stand_in.is_accepted { expect io.exists(target) }
  })
}

test "even an empty picture needs a file" with scenarios {
  stand_in = each(StandIn.original, :absent, :folder, :pipe)
  with_survey(() => {
    expect run_command("record s", input: "1 2 0\n") == CommandResult {}
    io.remove("s/pictures/00000001.jpg")
    put(stand_in, "s/pictures/00000001.jpg", "")
    expect record([]).exit_code == if stand_in.is_accepted { 0 } else { 1 }
    expect run_command("verify s").exit_code == if stand_in.is_accepted { 0 } else { 1 }
  })
}

test "a survivor that can't be looked up stops record, but isn't called lost" with scenarios {
  with_survey(() => {
    expect record(dive[..4]) == CommandResult {}
    main_host().edit_disk(disk => { disk.denied = ["s/pictures/00000004.jpg"] })
    stderr = "reef: \"s/pictures/00000004.jpg\": access is denied\n"
    expect run_command("record s --acknowledge", input: stream(dive))
      == CommandResult { exit_code: 3, stderr }
  })
}

test "nothing that a kill left is removed while a survivor is lost" with scenarios {
  with_setup(narrow, () => {
    leave(each(Wreck.all))
    lost = fair_sample(slope[..15], narrow).keys().sorted()[0]
    if each(true, false) {
      write_file("s/pictures/{lost}", "")
    } else {
      io.remove("s/pictures/{lost}")
    }

    untouched = files_below("s")
    expect record(slope).exit_code == 1 and files_below("s") == untouched
  })
}

test "a damaged manifest is refused, and costs no picture" with scenarios {
  command = each("record s", "resize s --capacity 3", "report s", "list s", "verify s")
  with_survey(() => {
    expect record(dive) == CommandResult {}
    var damaged = saved_manifest()
    damaged[damaged.size / 2] ^= 1
    write_file("s/manifest", damaged)
    expect run_command(command) == refusal("the manifest in s is damaged")
    expect stored_files() == fair_sample(dive) and read_file_bytes("s/manifest") == damaged
  })
}

test "other people's files are left alone" with scenarios {
  name = each("00000001.txt", "1.jpg", "000000001.jpg", "00000000.jpg", ".00000001.jpg.labels.swp")
  with_survey(() => {
    write_file("s/pictures/{name}", "staghorn")
    expect record(dive) == CommandResult {}
    expect stored_files().get(name) == "staghorn"
  })
}

test "a reader sees a full sample while a place changes bands" with scenarios {
  with_setup(filling, () => {
    expect record(ascent[..7]) == CommandResult {}
    if each(true, false) {
      check_concurrent("record s", "list s", first_input: stream(ascent[7..8]))
    } else {
      _ = simulate(() => record(ascent[7..8]))
      expect_verify_passes(ascent, filling)
    }
  })
}

test "whatever fails while record clears up after a kill, no picture is lost" with scenarios {
  set_time_limit(120s)
  wreck = each(Wreck.all)
  with_setup(narrow, () => {
    leave(wreck)
    staying = cleared_up(slope, narrow)
    attempt = simulate(() => run_command("record s --acknowledge"))
    expect_fair_so_far(slope, narrow)
    if each(true, false) { power_loss() }
    expect saved_sample().seen() >= 14

    // The killed run's last save may not have been durable, but it is once it's acknowledged.
    if attempt.stdout.contains("saved 15") { expect saved_sample().seen() == 15 }
    if attempt.exit_code == 0 {
      expect attempt.stdout == "saved {wreck.counted}\n"
      expect stored_files() == staying
    }

    expect_slope_recovers()
  })
}

test "an unfinished picture that can't be removed at first isn't left to take up room"
    with scenarios {
  with_setup(narrow, () => {
    leave(:picture)
    attempt = simulate(replay: "error(Disk.unlink, 1, failed(other))", () => record([]))
    expect attempt == CommandResult {} and stored_files() == fair_sample(slope[..14], narrow)
  })
}

test "record doesn't start while an unfinished picture can't be removed" with scenarios {
  with_setup(narrow, () => {
    leave(:picture)
    faults = "error(Disk.unlink, 1, failed(other)), error(Fs.remove, 1, failed(other))"
    attempt = simulate(replay: faults, () => record(slope))
    expect attempt.exit_code == 3 and attempt.stderr.contains("s/pictures/.00000015.png.")
    expect saved_sample().seen() == 14
  })
}

test "whatever fails, no command blames a good stream or a sound survey" with scenarios {
  command = each(init, "record s", "resize s --capacity 2", "report s", "list s", "verify s")
  with_survey(() => {
    expect record(dive[..3]) == CommandResult {}
    attempt = simulate(() => run_command(command, input: stream(dive[2..5])))
    expect attempt.exit_code is 0 | 3 | 137 | 143  // The faults include SIGKILL and SIGTERM.
  })
}

test "two recorders never work on one survey at once" with scenarios {
  with_survey(() => {
    check_concurrent(
      "record s",
      "record s",
      busy: ["another recorder"],
      first_input: stream(dive[..1]),
      second_input: stream(dive[..4]),
    )
  })
}

test "during a recording, another record, a resize or an init is refused at once" with scenarios {
  with_survey(() => {
    start_command("record s").type_text(stream(dive[..4]))
    wait(2s)
    second = start_command(each("record s", "resize s --capacity 3", init))
    expect second.wait_for_exit(100ms) == 1
    expect second.stderr() == "reef: another recorder is using s\n"
    expect run_command("list s") == CommandResult { stdout: fair_list(dive[..4]) }
  })
}

// Another survey, in the folder `next`, whose survivors have the names of dive's frames.
fn prepare_next_survey() {
  expect run_command("init next --seed 9 --capacity 10") == CommandResult {}
  shots = dive.map(shot => Shot { ..shot, depth_mm: 0, contents: "kelp" })
  expect run_command("record next", input: stream(shots)) == CommandResult {}
}

fn swap_in_next_survey() {
  io.rename("s", "earlier", durable: false)
  io.rename("next", "s", durable: false)
}

test "a recorder whose folder was moved doesn't write over the survey that took its name"
    with scenarios {
  with_survey(() => {
    prepare_next_survey()
    running = start_command("record s")
    wait(1s)
    swap_in_next_survey()
    running.type_text(stream(dive))
    wait(1s)
    expect saved_sample().plan.seed == 9 and running.exit_code() == 1
    expect running.stderr() == stop_message(1, "the folder s was moved during the recording")
  })
}

test "whenever a folder is swapped for another during a recording, neither survey is harmed"
    with scenarios {
  syncs = each(0..50)  // This goes on until the last counts are due.
  with_survey(() => {
    prepare_next_survey()
    untouched = files_below("next")
    running = start_command("record s")
    send_until_sync(running, dive, syncs)
    swap_in_next_survey()
    running.close_input()
    exit_code = running.wait_for_exit(1s)
    expect files_below("s") == untouched

    set_disk_fault(:ok)
    io.rename("s", "next")
    io.rename("earlier", "s")
    expect exit_code == if saved_sample().seen() == dive.size { 0 } else { 1 }
    expect_fair_so_far(dive)
    expect record(dive) == CommandResult {} and stored_files() == fair_sample(dive)
  })
}

test "a reader sees the sample from before a replacement, or after it" with scenarios {
  with_survey(() => {
    expect record(dive[..3]) == CommandResult {}
    check_concurrent("record s", "list s", first_input: stream(dive[3..4]))
  })
}

test "verify names each survivor that's missing or changed" with scenarios {
  with_survey(() => {
    expect record(dive) == CommandResult {}
    expect run_command("verify s") == all_intact()

    write_file("s/pictures/00000004.jpg", "<5>")
    io.remove("s/pictures/00000008.jpg")
    stdout = """
      s/pictures/00000004.jpg: it differs from what was recorded
      s/pictures/00000008.jpg: no such file or folder

      """
    expect run_command("verify s")
      == CommandResult { ..refusal("the check failed for 2 of the survivors"), stdout }
  })
}

test "verify notices a change at either end of a large picture" with scenarios {
  middle = "reef".repeat(100_000)
  damaged: List<Text> = ["({middle}>", "<{middle})", "<{middle}", "<{middle}>>"]
  with_survey(() => {
    expect record([Shot { frame: 1, depth_mm: 0, contents: "<{middle}>" }]) == CommandResult {}
    expect run_command("verify s").exit_code == 0
    write_file("s/pictures/00000001.jpg", damaged[each(0..4)])
    expect run_command("verify s") == one_changed("00000001.jpg")
  })
}

test "verify doesn't pass a survivor that it can't read" with scenarios {
  with_survey(() => {
    expect record(dive) == CommandResult {}
    main_host().edit_disk(disk => { disk.denied = ["s/pictures/00000004.jpg"] })
    stdout = "s/pictures/00000004.jpg: access is denied\n"
    stderr = "reef: 1 of the survivors couldn't be read\n"
    expect run_command("verify s") == CommandResult { exit_code: 3, stdout, stderr }
  })
}

test "verify reports damage even beside a survivor that it can't read" with scenarios {
  damaged = "s/pictures/00000008.jpg"
  with_survey(() => {
    expect record(dive) == CommandResult {}
    io.remove("s/pictures/00000008.jpg")
    if each(true, false) { write_file(each(damaged, "{damaged}/now a folder"), "") }
    main_host().edit_disk(disk => { disk.denied = ["s/pictures/00000004.jpg"] })
    check = run_command("verify s")
    expect check.exit_code == 1 and check.stdout.lines().size == 2
  })
}

test "verify judges a link by what it leads to, wherever that is" with scenarios {
  stand_in = each(StandIn.all)
  with_survey(() => {
    expect record(dive) == CommandResult {}
    target = each("/here/s/pictures/moved", "/here/s/moved", "/tmp/moved")
    put(stand_in, system.any_path(target), dive[3].contents)
    link(4, target)

    check = run_command("verify s")
    if stand_in is :original {
      expect check == all_intact()
    } else {
      expect check.exit_code == 1 and check.stdout.starts_with("s/pictures/00000004.jpg: ")
    }
  })
}

test "a survivor that links to another frame's file is intact, but record refuses it"
    with scenarios {
  with_survey(() => {
    expect run_command("record s", input: "1 2 4\nreef2 2 4\nreef") == CommandResult {}
    link(2, "00000001.jpg")
    expect record([]) == link_refusal(2, "00000001.jpg") and run_command("verify s").exit_code == 0
  })
}

test "verify doesn't take an eviction for a loss" with scenarios {
  with_survey(() => {
    expect record(dive[..3]) == CommandResult {}
    check_concurrent("verify s", "record s", second_input: stream(dive[3..]))
  })
}

test "a survey can be given more places, and then fewer" with scenarios {
  first = "1 2 3\nAAA2 3 3\nBBB3 7 3\nCCC"
  rest = "4 1 3\nDDD5 ? 3\nEEE6 8 3\nFFF7 4 3\nGGG8 6 3\nHHH9 2.5 3\nIII10 12 3\nJJJ11 9 3\nKKK"
    + "12 3.5 3\nLLL"
  with_setup(Setup { capacity: 3, fills: true }, () => {
    expect run_command("record s", input: first) == CommandResult {}
    expect resize(8) == CommandResult {}
    expect run_command("record s", input: first + rest) == CommandResult {}
    expect stored_files().size == 8
    expect resize(5) == CommandResult {}
    expect run_command("list s").stdout == """
      file,frame,depth_m,band_from_m,band_to_m,band_seen,band_kept,represents
      00000004.jpg,4,1,0,5,6,2,3
      00000007.jpg,7,4,0,5,6,2,3
      00000003.jpg,3,7,5,10,4,2,2
      00000008.jpg,8,6,5,10,4,2,2
      00000010.jpg,10,12,10,15,1,1,1

      """
    expect stored_files().values().sorted() == ["CCC", "DDD", "GGG", "HHH", "JJJ"]

    expect resize(2) == refusal("the survey has 3 bands, and each needs a place")
    expect run_command("report s").stdout == """
      seed 7, capacity 5: 12 seen, 5 kept
      depth (m)  seen  kept  each represents
      0 to 5        6     2                3
      5 to 10       4     2                2
      10 to 15      1     1                1
      set aside: 1 with no depth

      """
  })
}

test "init takes the new capacity, and refuses the old one" with scenarios {
  capacity = each(3, 5)
  with_survey(() => {
    if each(true, false) { expect record(dive) == CommandResult {} }
    expect resize(capacity) == CommandResult {}
    expect run_command(init) == plan_refusal()
    expect run_command("init s --seed 7 --capacity {capacity}") == CommandResult {}
  })
}

test "resize reads a capacity as init does, and takes no other option" with scenarios {
  capacity =
    each("6", "+6", "06", "9223372036854775807", "9223372036854775808", "0", "-1", "6.0", "x")
  with_survey(() => {
    expect run_command("resize s --capacity {capacity}").exit_code
      == run_command("init t --seed 7 --capacity {capacity}").exit_code
    for wrong in ["resize s", "resize --capacity 6", "resize s --capacity 6 --fill"] {
      expect run_command(wrong).exit_code == 2
    }
  })
}

test "a resize that's refused says why, and doesn't even clear up" with scenarios {
  // Each of three bands has one place, and the limits reach into a fourth.
  (capacity, cause) = each(
    (2, "the survey has 3 bands, and each needs a place"),
    (3, "the depth limits reach into 4 bands, and each needs a place"),
    (
      6,
      "the capacity can't go above 5, since the pictures that would deserve the new places have been dropped",
    ),
  )
  with_setup(Setup { min_mm: 0, max_mm: 15_001 }, () => {
    expect record(dive) == CommandResult {}
    write_file("s/pictures/00000001.jpg", "a spare")
    untouched = files_below("s")
    expect resize(capacity) == refusal(cause) and files_below("s") == untouched
  })
}

test "resize needs a survey, and even the survivors that it would give up" with scenarios {
  stand_in = each(StandIn.all)
  (name, original) =
    each(fair_sample(dive[..4]).map((name, contents) => (copy name, copy contents)))
  with_survey(() => {
    expect run_command("resize elsewhere --capacity 2") == refusal("there's no survey in elsewhere")
    expect record(dive[..4]) == CommandResult {}
    path: Path = system.any_path("/here/s/pictures/{name}")
    io.remove(path)
    put(stand_in, path, original)
    write_file("s/pictures/notes.txt", "staghorn")

    untouched = files_below("s")
    attempt = resize(2)
    if stand_in.is_accepted {
      staying = fair_sample(dive[..4], Setup { capacity: 2 }).keys() + ["notes.txt"]
      expect attempt == CommandResult {} and stored_files().keys().sorted() == staying.sorted()
      for kept, contents in stored_files() { expect untouched["pictures/{kept}"] == contents }
    } else {
      expect attempt.exit_code == 1 and attempt.stderr.contains("s/pictures/{name}")
      expect files_below("s") == untouched
    }
  })
}

test "a higher capacity lets intake go on past a band too many" with scenarios {
  shots = tow([0, 0, 5, 10, 15, 20, 0])
  with_survey(() => {
    expect record(shots).exit_code == 1
    expect resize(5) == CommandResult {} and record(shots[5..]) == CommandResult {}
    expect stored_files() == fair_sample(shots, Setup { capacity: 5 })
  })
}

// Some more pictures, and then another capacity.
data Leg { depths: List<ShotDepth?>, capacity: RoomForAll }
type Legs = List<Leg> where it.size <= 5

test "however a survey is resized, it matches the model of one that always had that capacity" (
  seed: u64,
  capacity: RoomForAll,
  fills: Bool,
  is_limited: Bool,
  legs: Legs,
) with scenarios {
  shots = tow_of_readings(
    legs.flat_map(leg => leg.depths).map(depth => depth.map(meters => meters * 1000))
  )
  var setup = Setup { seed, capacity, fills }, counted = 0
  if is_limited { setup = Setup { ..setup, min_mm: -2000, max_mm: 12_000 } }
  with_setup(copy setup, () => {
    for leg in legs {
      counted += leg.depths.size
      expect record(shots[..counted]) == CommandResult {}

      // It's refused exactly if that survey would have a picture that this one has dropped.
      wanted = Setup { ..setup, capacity: leg.capacity }
      is_possible = fair_sample(shots[..counted], wanted).all((name, _) => stored_files().has(name))
      expect resize(leg.capacity).exit_code == if is_possible { 0 } else { 1 }
      if is_possible { setup = wanted }

      power_loss()
      expect saved_sample().seen() == counted
      expect stored_files() == fair_sample(shots[..counted], setup)
      expect_fair_so_far(shots, setup)
    }
  })
}

test "whatever fails, a resize leaves the old sample or the new, and the same one finishes it"
    with scenarios {
  set_time_limit(120s)
  (setup, shots, capacity) =
    each((narrow, slope, 3), (filling, ascent[..9], 3), (narrow, slope[..2], 20))
  resized = Setup { ..setup, capacity }
  with_setup(setup, () => {
    expect record(shots) == CommandResult {}
    attempt = simulate(() => resize(capacity))
    if each(true, false) { power_loss() }
    now = if saved_sample().plan.capacity == capacity { resized } else { setup }
    expect saved_sample().seen() == shots.size
    expect_fair_beside_spares(shots, now)
    expect_verify_passes(shots, now)
    if attempt.exit_code == 0 {
      expect now == resized and stored_files() == fair_sample(shots, now)
    }

    expect resize(capacity) == CommandResult {}
    power_loss()
    expect saved_sample().seen() == shots.size and stored_files() == fair_sample(shots, resized)
    expect_fair_so_far(shots, resized)
  })
}

test "a resize happens completely or not at all, even if the one that finishes it is cut short"
    with scenarios {
  set_time_limit(120s)
  with_survey(() => {
    expect record(dive[..4]) == CommandResult {}
    check_all_or_nothing("resize s --capacity 2", reads: ["report s", "list s"])
  })
}

test "a resize clears up after a recording that was killed, which can then go on" with scenarios {
  wreck = each(Wreck.all)
  resized = Setup { ..narrow, capacity: each(8, 4) }
  with_setup(narrow, () => {
    leave(wreck)
    staying = cleared_up(slope, resized)
    expect resize(resized.capacity) == CommandResult {}
    power_loss()
    expect stored_files() == staying
    expect record(slope) == CommandResult {} and stored_files() == fair_sample(slope, resized)
  })
}

test "a resize that can't save the manifest says so, and gives up no picture" with scenarios {
  with_survey(() => {
    expect record(dive[..4]) == CommandResult {}
    untouched = files_below("s")
    set_disk_fault(:full)
    expect resize(2)
      == CommandResult { exit_code: 3, stderr: "reef: \"s/manifest\": the disk is full\n" }
    expect files_below("s") == untouched
  })
}

test "a resize and another command at once do what they would in turn" with scenarios {
  other = each("resize s --capacity 3", "record s", init, "list s", "verify s")
  (first, second) = each(("resize s --capacity 2", other), (other, "resize s --capacity 2"))

  // In the middle of a resize, verify names the pictures on their way out, as its own tests check.
  if second == "verify s" { return }
  input = stream(dive[4..7])
  with_survey(() => {
    expect record(dive[..4]) == CommandResult {}
    check_concurrent(
      first,
      second,
      busy: ["another recorder"],
      first_input: input,
      second_input: input,
    )
  })
}

test "during a recording or a resize, verify names just the pictures on their way in or out"
    with scenarios {
  command = each("record s", "resize s --capacity 3")
  syncs = each(0..10)
  with_setup(filling, () => {
    expect record(ascent[..7]) == CommandResult {}

    // These syncs are long enough for the other command to stand still while verify runs.
    send_until_sync(start_command(command), ascent[7..8], syncs, time_per_sync: 1s)
    expect_verify_passes(ascent, Setup { ..filling, capacity: saved_sample().plan.capacity })
  })
}

// At capacity 2, frames 3 and 4 stay, and frame 2 goes. Frame 1 is a spare, and frame 99 is still
// to come.
fn with_duplicates(scene: fn()) {
  with_survey(() => {
    expect record(dive[..4].map(shot => Shot { ..shot, contents: "reef" })) == CommandResult {}
    write_file("s/pictures/00000001.jpg", "reef")
    write_file("s/pictures/00000099.jpg", "reef")
    write_file("elsewhere", "reef")
    scene()
  })
}

test "resize doesn't remove a picture that a survivor's link leads to, or through" with scenarios {
  needed = each(2, 99)
  name = file_name(needed)
  with_duplicates(() => {
    if each(false, true) { link(needed, "/here/elsewhere") }
    link(4, each(name, "/here/s/pictures/{name}"))
    untouched = files_below("s")
    expect resize(2) == link_refusal(4, name)
    expect files_below("s") == untouched and run_command("verify s").exit_code == 0
    io.remove("s/pictures/00000004.jpg")
    write_file("s/pictures/00000004.jpg", "reef")
    expect resize(2) == CommandResult {} and run_command("verify s").exit_code == 0
  })
}

test "links that can't cost a survivor don't stop a resize, which removes only the link"
    with scenarios {
  with_duplicates(() => {
    link(4, "/here/elsewhere")
    for frame in [1, 99] {
      link(frame, each("00000003.jpg", file_name(frame), "nowhere"))
    }

    io.remove("s/pictures/00000002.jpg")
    file_details.make_hard_link("s/pictures/00000003.jpg", "s/pictures/00000002.jpg")
    expect resize(2) == CommandResult {} and run_command("verify s").exit_code == 0
    expect io.list_names("s/pictures") == ["00000003.jpg", "00000004.jpg", "00000099.jpg"]
  })
}

test "putting back an older manifest doesn't cost the newer pictures" with scenarios {
  command = each("resize s --capacity 8", "record s")
  with_setup(Setup { capacity: 8 }, () => {
    expect record(dive[..1]) == CommandResult {}
    older = saved_manifest()
    expect record(dive[..4]) == CommandResult {}
    write_file("s/manifest", older)
    expect run_command(command) == CommandResult {}
    expect stored_files() == fair_sample(dive[..4], Setup { capacity: 8 })
  })
}

test "a picture that's named for a date isn't taken for one that lost" with scenarios {
  command = each("resize s --capacity 4", "record s")
  with_survey(() => {
    expect record(dive) == CommandResult {}
    write_file("s/pictures/20270108.jpg", "mine")
    expect run_command(command) == CommandResult {}
    expect stored_files().get("20270108.jpg") == "mine"
  })
}

// Something that happens to a survey, which has counted some of a tow.
type Turn =
  | plant(ahead: FewFrames, is_link: Bool)  // a file gets the name of a frame that's still to come
  | send(FewFrames)
  | send_garbled(Mishap)
  | send_cut_short
  | resize
  | power_loss

type FewFrames = Int where 1 <= it <= 3
type Turns = List<Turn> where it.size <= 12

test "a file with a frame's name stays until that frame has arrived whole, and no longer" (
  seed: u64,
  fills: Bool,
  turns: Turns,
) with scenarios {
  setup = Setup { seed, fills, max_mm: 12_000 }
  shots = without_depths(tow(List.filled_by(40, index => index * 4 % 15)), [2, 9])
  with_setup(setup, () => {
    var counted = 0, planted = Set<Int>()
    expect record([]) == CommandResult {}
    write_file("elsewhere", "mine")
    for turn in turns {
      match turn {
        :plant(ahead, is_link) => {
          path: Path = "s/pictures/{file_name(counted + ahead)}"
          io.remove(path)
          if is_link { link(counted + ahead, "/here/elsewhere") } else { io.save(path, "mine") }
          io.sync("s/pictures")
          planted.add(counted + ahead)
        }
        :send(count) => {
          counted += count
          expect record(shots[..counted]) == CommandResult {}
        }
        :send_garbled(mishap) => {
          expect run_command("record s", input: garbled(shots[counted], mishap)).exit_code == 1
        }
        :send_cut_short => {
          expect run_command("record s", input: shots[counted].header() + "<").exit_code == 1
        }
        :resize => { expect resize(setup.capacity) == CommandResult {} }
        :power_loss => power_loss()
      }

      var expected = fair_sample(shots[..counted], setup)
      for frame in planted {
        if frame > counted { expected[file_name(frame)] = "mine" }
      }

      expect io.list_names("s/pictures") == expected.keys().sorted()
      for name, contents in expected {
        path: Path = "s/pictures/{name}"
        expect io.read_text(path.any_links()) == contents
      }

      expect io.read_text("elsewhere") == "mine"
    }
  })
}

test "whatever fails while frames take their names from other files, a replay ends the same"
    with scenarios {
  set_time_limit(120s)
  frame = each(4, 5)  // One is kept, and one loses.
  with_survey(() => {
    expect record(dive[..frame - 1]) == CommandResult {}
    for planted in [frame, 99] { io.save("s/pictures/{file_name(planted)}", "mine") }
    attempt = simulate(() => record(dive[frame - 1..frame]))
    if each(true, false) { power_loss() }
    expect_fair_beside_spares(dive, Setup {})

    var expected = fair_sample(dive[..frame])
    expected["00000099.jpg"] = "mine"
    if attempt.exit_code == 0 { expect stored_files() == expected }
    expect record(dive[..frame]) == CommandResult {}
    power_loss()
    expect stored_files() == expected
  })
}

test "a frame that loses frees its name at once, and isn't acknowledged any sooner" with scenarios {
  with_survey(() => {
    expect record(dive[..4]) == CommandResult {}
    write_file("s/pictures/00000005.jpg", "mine")
    running = start_command("record s --acknowledge")
    running.type_text(stream(dive[4..6]))
    wait(500ms)
    expect running.stdout() == "saved 4\n" and stored_files() == fair_sample(dive[..6])
  })
}

test "record doesn't evict a picture that a survivor links to" with scenarios {
  with_setup(Setup { capacity: 2 }, () => {
    expect run_command("record s", input: "1 1 4\nreef2 6 4\nreef") == CommandResult {}
    link(2, "00000001.jpg")
    attempt = run_command("record s --acknowledge", input: "3 1 4\nkelp")
    expect run_command("verify s") == all_intact()
    expect attempt == link_refusal(2, "00000001.jpg")
  })
}

fn link_refusal(survivor: Int, needed: Str) -> CommandResult {
  path = "s/pictures/{file_name(survivor)}"
  refusal("the survivor {path} is a link that may need s/pictures/{needed}, so make it a copy")
}

// The names that with_duplicates gives equal files, and one for frame 7, which is still to come.
table Name  | path: Str                       | frame: Int? {
  spare     | "/here/s/pictures/00000001.jpg" | 1
  second    | "/here/s/pictures/00000002.jpg" | 2
  third     | "/here/s/pictures/00000003.jpg" | 3
  fourth    | "/here/s/pictures/00000004.jpg" | 4
  uncounted | "/here/s/pictures/00000007.jpg" | 7
  mine      | "/here/s/pictures/mine.jpg"     | none
  outside   | "/here/elsewhere"               | none
}

data Merge { at: Name, to: Name, is_hard: Bool }
type Merges = List<Merge> where it.size <= 5

// A file goes by the name that it had at first.
type Entry = file(Name) | link(Name)

fn file_behind(entries: [Entry], name: Name) -> Name? {
  var at = name
  for _ in entries {
    match entries[Int(at)] {
      :file(first) => return first
      :link(next) => at = next
    }
  }

  none
}

test "however duplicates were merged, no survivor is lost, and only the links that matter are refused" (
  merges: Merges,
) with scenarios {
  command = each("record s --acknowledge", "resize s --capacity 2", "resize s --capacity 4")
  with_duplicates(() => {
    for name in [Name.uncounted, :mine] { io.save(system.any_path(name.path), "reef") }
    var entries = List.filled_by(Name.all.size, index => Entry.file(Name.all[index]))
    for Merge { at, to, is_hard } in merges {
      if at == to or (is_hard and entries[Int(to)] is :link(_)) { continue }
      (path, target) = (system.any_path(at.path), system.any_path(to.path))
      io.remove(path)
      if is_hard {
        file_details.make_hard_link(target, path)
      } else {
        file_details.make_symlink(target, path)
      }

      entries[Int(at)] = if is_hard { entries[Int(to)] } else { :link(to) }
    }

    survivors = [Name.second, :third, :fourth]
    is_whole = survivors.all(name => file_behind(entries, name) is not none)
    pairs = survivors.filter(name => entries[Int(name)] is :link(_)).flat_map(name => {
      Name.all
        .filter(other => other != name and other.frame is not none)
        .filter(other => file_behind(entries, other) == file_behind(entries, name))
        .map(other => [name, other].map(named => named.path.trim_prefix("/here/")))
    })

    untouched = files_below("s")
    attempt = run_command(command, input: stream(dive[4..]))
    expect (run_command("verify s").exit_code == 0) == is_whole
    if is_whole and pairs.is_empty() {
      expect attempt.exit_code == 0
    } else {
      expect attempt.exit_code == 1 and attempt.stdout == "" and files_below("s") == untouched
    }

    if is_whole and not pairs.is_empty() {
      expect attempt.stderr.contains("link")
      expect pairs.any(pair => pair.all(path => attempt.stderr.contains(path)))
    }
  })
}

test "a survivor that links through a folder, or to an unfinished picture, is refused"
    with scenarios {
  command = each("record s --acknowledge", "resize s --capacity 8")
  with_setup(narrow, () => {
    leave(:picture)
    target = if each(true, false) {
      copy io.list_names("s/pictures")[0]
    } else {
      write_file("elsewhere", slope[9].contents)
      file_details.make_symlink(system.any_path("/here"), "s/pictures/00000003.png")
      "00000003.png/elsewhere"
    }

    (needed, _) = target.cut('/')
    io.remove("s/pictures/00000010.png")
    file_details.make_symlink(system.any_path(target), "s/pictures/00000010.png")

    untouched = io.list_names("s/pictures")
    attempt = run_command(command)
    expect attempt.exit_code == 1 and attempt.stdout == "" and attempt.stderr.contains("link")
    expect attempt.stderr.contains("00000010.png") and attempt.stderr.contains(needed)
    expect io.list_names("s/pictures") == untouched
  })
}

test "resize doesn't cut the sample when the pictures are on another disk" with scenarios {
  with_setup(Setup { capacity: 2 }, () => {
    expect run_command("record s", input: "1 1 1\nA2 1 1\nB") == CommandResult {}
    io.rename("s/pictures", "elsewhere")
    file_details.make_symlink(system.any_path("/here/elsewhere"), "s/pictures")
    attempt = resize(1)
    expect saved_sample().plan.capacity == 2 and files_below("elsewhere").size == 2
    expect attempt == pictures_refusal()
  })
}

fn pictures_refusal() -> CommandResult {
  refusal(
    "the link s/pictures dangles or leads out of s, so undo it and move the whole folder instead"
  )
}

test "wherever pictures/ leads, a command does its whole job, or refuses and changes nothing"
    with scenarios {
  move = each(Move.all)
  counted = each(4, 0)
  (command, shots, setup) = each(
    ("record s --acknowledge", copy dive, Setup {}),
    ("resize s --capacity 2", copy dive[..counted], Setup { capacity: 2 }),
  )
  with_survey(() => {
    expect record(dive[..counted]) == CommandResult {}
    move_pictures(move)
    expect run_command("list s") == CommandResult { stdout: fair_list(dive[..counted]) }
    expect run_command("verify s").exit_code == if move.can_read or counted == 0 { 0 } else { 1 }

    untouched = main_host().edit_disk(disk => copy disk.files)
    attempt = run_command(command, input: stream(dive))
    if move.can_write {
      expect attempt.exit_code == 0 and files_below(move.folder) == fair_sample(shots, setup)
    } else {
      expect attempt == pictures_refusal()
      expect main_host().edit_disk(disk => copy disk.files) == untouched
    }
  })
}

test "verify names the losers that a run had no time to evict" with scenarios {
  with_setup(narrow, () => {
    leave(:manifest_name)
    staying = fair_sample(slope[..15], narrow)
    losers = stored_files().keys().filter(name => not staying.has(name)).sorted()
    expect losers.size == 4
    expect run_command("verify s") == all_intact(losers)
  })
}

// Dive's frames, a few more, and some on either side of where names get a ninth digit.
type OddFrame = Int where 1 <= it <= 14 or 99_999_998 <= it <= 100_000_001

test "verify accounts for everything that's named like a frame's picture, in order" (
  added: List<(OddFrame, StandIn)>,
  is_damaged: Bool,
  is_moved: Bool,
) with scenarios {
  with_survey(() => {
    expect record(dive) == CommandResult {}
    for other in ["5.jpg", "00000005.png", "00000005.jpg.xmp", "00000000.jpg", ".00000005.jpg"] {
      write_file("s/pictures/{other}", "staghorn")
    }

    if is_damaged { write_file("s/pictures/00000008.jpg", "") }
    if is_moved { move_pictures(:another_disk) }
    var frames = List<Int>()
    for (frame, stand_in) in added {
      name = file_name(frame)
      if fair_sample(dive).has(name) or frames.has(frame) or stand_in is :absent { continue }
      put(stand_in, system.any_path("/here/s/pictures/{name}"), "kelp")
      frames.push(frame)
    }

    extras = frames.sorted().map(frame => file_name(frame))
    expect run_command("verify s")
      == if is_damaged { one_changed("00000008.jpg", extras) } else { all_intact(extras) }
  })
}

test "verify doesn't pass a folder that it can't list, but damage still comes first"
    with scenarios {
  with_survey(() => {
    expect record(dive) == CommandResult {}
    stderr = "reef: \"s/pictures\": the system reported an error\n"
    is_damaged = each(false, true)
    if is_damaged { write_file("s/pictures/00000008.jpg", "") }
    check = simulate(replay: "error(Fs.list, 1, failed(other))", () => run_command("verify s"))
    expect check
      == if is_damaged {
        CommandResult {
          exit_code: 1,
          stdout: "s/pictures/00000008.jpg: it differs from what was recorded\n",
          stderr: stderr + "reef: the check failed for 1 of the survivors\n",
        }
      } else {
        CommandResult { exit_code: 3, stderr }
      }
  })
}

test "init, record and resize take a folder that's written with a final dot" with scenarios {
  folder = each("s/.", "s/./.")
  with_machine(() => {
    expect run_command("init {folder} --seed 7 --capacity 4") == CommandResult {}
    expect run_command("record {folder}", input: stream(dive)) == CommandResult {}
    expect run_command("resize {folder} --capacity 3") == CommandResult {}
    expect stored_files() == fair_sample(dive, Setup { capacity: 3 })
  })
}

test "however its folder is spelled, each command does the same to a survey" with scenarios {
  ending = each("", "/", "/.", "/./", "/./.", "//.", "/.//.", "/././.")
  folder = each("s", "./s", "/here/s", "/here/./s", "/tmp/../here/s", "alias") + ending
  with_machine(() => {
    if folder.starts_with("alias") {
      io.make_folders("s")
      file_details.make_symlink("s", "alias")
    }

    for _ in 0..2 {
      expect run_command("init {folder} --seed 7 --capacity 4") == CommandResult {}
    }

    expect run_command("record {folder}", input: stream(dive[..4])) == CommandResult {}
    move_pictures(:by_full_path)
    expect run_command("record {folder}", input: stream(dive)) == CommandResult {}
    expect run_command("resize {folder} --capacity 3") == CommandResult {}
    expect files_below("s/moved") == fair_sample(dive, Setup { capacity: 3 })
    for command in ["report", "list", "verify"] {
      expect run_command("{command} {folder}") == run_command("{command} s")
    }
  })
}

test "final dots don't change what any command says" with scenarios {
  command = each(init, "record s", "resize s --capacity 3", "report s", "list s", "verify s")
  dotted = command.replace(" s", " s{each("/.", "/./.")}")
  with_survey(() => {
    expect record(dive) == CommandResult {}
    write_file("s/pictures/00000099.jpg", "mine")
    if each(true, false) { move_pictures(:another_disk) } else { write_file("s/manifest", "") }
    expect run_command(dotted) == run_command(command)
  })
}

test "files for later frames wait through a recording and a resize, and verify names them"
    with scenarios {
  later: List<Text> = ["00000006.jpg", "20270108.jpg", "100000000.jpg"]
  with_machine(() => {
    expect run_command("init s/. --seed 7 --capacity 2") == CommandResult {}
    write_file("s/pictures/20270108.jpg", "mine")
    expect run_command("record s/. --acknowledge", input: "1 1 3\nAAA2 1 3\nBBB")
      == CommandResult { stdout: "saved 0\nsaved 1\nsaved 2\n" }

    for frame in [3, 5, 6] { write_file("s/pictures/{file_name(frame)}", "stale") }
    write_file("s/pictures/100000000.jpg", "mine")
    write_file("s/pictures/00000001.txt", "labels")
    expect run_command("resize s/./. --capacity 2") == CommandResult {}
    expect run_command("verify s") == all_intact([file_name(3), file_name(5)] + later)

    expect run_command("record s --acknowledge", input: "3 1 3\nCCC4 1 3\nDDD5 1 3\nEEE")
      == CommandResult { stdout: "saved 2\nsaved 3\nsaved 4\nsaved 5\n" }

    write_file("s/pictures/00000001.jpg", "AAA")
    write_file("s/pictures/00000004.jpg", "DDX")
    expect run_command("verify s") == one_changed(file_name(4), [file_name(1)] + later)

    write_file("s/pictures/00000004.jpg", "DDD")
    expect resize(1) == CommandResult {}
    expect run_command("verify s") == all_intact(later)
  })
}
