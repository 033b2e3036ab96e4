// Depths that are missing, outside the limits, or in a band too many.
import server/scenarios { CommandResult, main_host, power_loss, run_command, start_command, wait }
import ../tows { Setup, Shot, fair_sample, stream, tow }
import ./helpers {
  mismatch, not_a_replay, plan_refusal, record, saved_sample, stop_message, stored_files,
  with_machine, with_setup, with_survey,
}

test "intake stops at a band that the capacity has no place for" with scenarios {
  shots = tow([0, 5, 10, 15, 20, 0])
  with_setup(Setup { fills: each(false, true) }, () => {
    stderr =
      stop_message(5, "frame 5, at 20.000 m, would open more bands than the capacity has places")
    expect record(shots) == CommandResult { exit_code: 1, stderr }
    expect stored_files() == fair_sample(shots[..4])
  })
}

test "a picture with no depth is counted and acknowledged, but never written" with scenarios {
  // The first four frames take every place, and a band more would stop intake.
  shots = tow([0, 5, 10, 15]) + [Shot { frame: 5, depth_mm: none, contents: "big".repeat(100_000) }]
  with_survey(() => {
    expect record(shots[..4]) == CommandResult {}
    main_host().edit_disk(disk => { disk.free_bytes = 100_000 })
    running = start_command("record s --acknowledge")
    running.type_text(stream(shots))
    wait(2s)
    expect running.stdout() == "saved 4\nsaved 5\n"

    power_loss()
    expect record(shots) == CommandResult {} and stored_files() == fair_sample(shots[..4])
    expect run_command("report s").stdout == """
      seed 7, capacity 4: 5 seen, 4 kept
      depth (m)  seen  kept  each represents
      0 to 5        1     1                1
      5 to 10       1     1                1
      10 to 15      1     1                1
      15 to 20      1     1                1
      set aside: 1 with no depth

      """
  })
}

test "a depth beyond the sea makes a bad header, even outside the limits" with scenarios {
  with_setup(Setup { min_mm: 3000, max_mm: 12_000 }, () => {
    attempt = run_command("record s", input: "1 {each("11000.001", "-11000.001")} 0\n")
    expect attempt.exit_code == 1 and attempt.stderr.contains("expected FRAME DEPTH SIZE")
    expect saved_sample().seen() == 0
  })
}

// What sha256sum gives for AAA and MMM.
const sum_aaa = "cb1ad2119d8fafb69566510ee712661f9f14b83385006ef92aec47f523a38358"
const sum_mmm = "e850e8dee292beeaf2c81d10985825dff13bb57786964eee183fc68a522810d3"

test "a survey with limits and filling spends its capacity between them" with scenarios {
  limited = "init s --seed 7 --capacity 5 --min-depth 3 --max-depth 12"
  middle = "2 2.999 3\nBBB3 3 3\nCCC4 12 3\nDDD5 6 3\nEEE6 5 3\nFFF7 9.999 3\nGGG8 7 3\nHHH"
    + "9 11.999 3\nIII10 655.35 3\nJJJ"
  with_machine(() => {
    expect run_command("{limited} --fill") == CommandResult {}
    expect run_command("record s", input: "1 ? 3 {sum_aaa}\nAAA{middle}") == CommandResult {}
    expect run_command("report s").stdout == """
      seed 7, capacity 5: 10 seen, 5 kept
      depth (m)  seen  kept  each represents
      3 to 5        1     1                1
      5 to 10       4     3         1.333333
      10 to 12      1     1                1
      set aside: 1 shallower than 3 m
      set aside: 2 at 12 m or deeper
      set aside: 1 with no depth

      """

    longer = "1 ? 3\nAAA{middle}11 10 3\nKKK12 4.5 3\nLLL13 ? 3 {sum_mmm}\nMMX"
    expect run_command("record s --acknowledge", input: longer) == CommandResult {
      exit_code: 1,
      stdout: "saved 10\nsaved 11\nsaved 12\n",
      stderr: stop_message(13, mismatch(13)),
    }

    expect run_command("list s").stdout == """
      file,frame,depth_m,band_from_m,band_to_m,band_seen,band_kept,represents
      00000003.jpg,3,3,3,5,2,2,1
      00000012.jpg,12,4.5,3,5,2,2,1
      00000007.jpg,7,9.999,5,10,4,2,2
      00000008.jpg,8,7,5,10,4,2,2
      00000011.jpg,11,10,10,12,2,1,2

      """

    expect run_command("record s", input: "1 0 3\nAAA")
      == CommandResult { exit_code: 1, stderr: stop_message(13, not_a_replay(1)) }
    expect run_command(limited) == plan_refusal()
  })
}
