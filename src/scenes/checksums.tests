// Pictures that don't match the checksums in their headers.
import server/scenarios { CommandResult, power_loss, run_command }
import ../tows { Setup, Shot, fair_list, fair_sample, stream, without_depths }
import ./helpers {
  Mishap, dive, expect_slope_recovers, garbled, mismatch, narrow, record, saved_sample, slope,
  stop_message, stored_files, sum_a, sum_b, sum_c, with_setup, with_survey,
}

test "a frame that the feeder began twice is refused, and taken when it comes whole"
    with scenarios {
  columns = "file,frame,depth_m,band_from_m,band_to_m,band_seen,band_kept,represents\n"
  with_setup(Setup { seed: 8, capacity: 1 }, () => {
    restarted = "1 2 5 {sum_a}\nAAAAA2 3 5 {sum_b}\nBB2 3 5 {sum_b}\nBBBBB3 4 5 {sum_c}\nCCCCC"
    expect run_command("record s --acknowledge", input: restarted) == CommandResult {
      exit_code: 1,
      stdout: "saved 0\nsaved 1\n",
      stderr: stop_message(2, mismatch(2)),
    }

    expect run_command("list s")
      == CommandResult { stdout: "{columns}00000001.jpg,1,2,0,5,1,1,1\n" }

    garbled_loser = "1 2 5\nAAAAA2 3 5 {sum_b.upper_ascii()}\nBBBBB3 4 5 {sum_c}\nCCCCX"
    expect run_command("record s --acknowledge", input: garbled_loser) == CommandResult {
      exit_code: 1,
      stdout: "saved 1\nsaved 2\n",
      stderr: stop_message(3, mismatch(3)),
    }

    whole = "1 2 5 {sum_a}\nAAAAA2 3 5\nBBBBB3 4 5 {sum_c}\nCCCCC"
    expect run_command("record s --acknowledge", input: whole)
      == CommandResult { stdout: "saved 2\nsaved 3\n" }
    expect run_command("list s")
      == CommandResult { stdout: "{columns}00000002.jpg,2,3,0,5,3,1,3\n" }
    expect stored_files().values() == ["BBBBB"]
  })
}

// Sends `shots[from..]` with one frame garbled, and checks that intake stops just there.
fn expect_garbling_is_refused(shots: [Shot], from: Int, frame: Int, mishap: Mishap, setup: Setup) {
  counted = max(saved_sample().seen(), frame - 1)
  input =
    stream(shots[from..frame - 1]) + garbled(shots[frame - 1], mishap) + stream(shots[frame..])
  attempt = run_command("record s --acknowledge", input)
  expect attempt.exit_code == 1 and attempt.stderr == stop_message(counted + 1, mismatch(frame))
  expect attempt.stdout.ends_with("saved {counted}\n")
  expect stored_files() == fair_sample(shots[..counted], setup)
  expect run_command("list s").stdout == fair_list(shots[..counted], setup)
}

test "a garbled picture changes nothing, whether it would be kept, lose, open a band or repeat"
    with scenarios {
  frame = each(1..dive.size)
  with_survey(() => {
    if each(true, false) { expect record(dive) == CommandResult {} }
    expect_garbling_is_refused(dive, 0, frame, each(Mishap.all), Setup {})
  })
}

test "a picture with no depth has to match its checksum" with scenarios {
  frame = each(1, 4)
  with_survey(() => {
    expect_garbling_is_refused(without_depths(dive, [1, 4]), 0, frame, each(Mishap.all), Setup {})
  })
}

// `checked` has a bit for each frame, which says whether its header has a checksum.
data GarbledTry { at: u8, overlap: u8, mishap: Mishap, checked: u32 }

fn slope_with_checksums(checked: u32) -> List<Shot> {
  slope.map(shot => if ((checked >> (shot.frame - 1)) & 1) == 1 {
    shot.with_checksum()
  } else {
    shot
  })
}

test "any mix of checksums gives the same sample, after any number of garbled tries" (
  tries: List<GarbledTry>,
  last_checked: u32,
) with scenarios {
  with_setup(narrow, () => {
    for GarbledTry { at, overlap, mishap, checked } in tries {
      frame = 1 + Int(at) % (slope.size - 1)
      from = Int(overlap) % min(frame, saved_sample().seen() + 1)
      expect_garbling_is_refused(slope_with_checksums(checked), from, frame, mishap, narrow)
    }

    expect record(slope_with_checksums(last_checked)) == CommandResult {}
    expect stored_files() == fair_sample(slope, narrow)
    expect run_command("list s").stdout == fair_list(slope, narrow)
    expect run_command("verify s").exit_code == 0
  })
}

test "whatever else fails, a garbled picture never gets a picture's name or place" with scenarios {
  with_setup(narrow, () => {
    expect record(slope[..14]) == CommandResult {}
    attempt = simulate(() => run_command("record s", input: garbled(slope[14], :other_bytes)))
    if each(true, false) { power_loss() }
    expect attempt.exit_code != 0 and saved_sample().seen() == 14
    expect not stored_files().has("00000015.png")
    expect_slope_recovers()
  })
}
