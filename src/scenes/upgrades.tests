// Surveys that an earlier version of the program began.
import codec
import io
import server/scenarios { CommandResult, run_command, write_file }
import ../tows { Setup, fair_list, fair_sample }
import ./helpers {
  all_intact, dive, record, refusal, resize, saved_manifest, stop_message, stored_files,
  with_machine, with_setup,
}

fn from_hex(digits: Str) -> List<u8> { codec.from_hex(digits) else panic("that isn't hex") }

// An earlier version's `init` wrote this, with seed 7, capacity 4 and an extension of 40 letters.
const long_extension_manifest =
  "84d355d970c090f8bb6084164591a545b8e9ec19881304582861616161616161616161616161616161616161"
    + "61616161616161616161616161616161616161616107e0e07f9f6fa9"

test "a survey that already has an extension of more than 32 characters still works"
    with scenarios {
  setup = Setup { extension: "a".repeat(40) }
  with_machine(() => {
    write_file("s/manifest", from_hex(long_extension_manifest))
    expect record(dive) == CommandResult {} and stored_files() == fair_sample(dive, setup)
    expect run_command("init s {setup.options()}").exit_code == 2
    expect run_command("list s") == CommandResult { stdout: fair_list(dive, setup) }
    expect run_command("report s").exit_code == 0 and run_command("verify s").exit_code == 0
  })
}

test "a survey that an earlier version started can be resized" with scenarios {
  with_machine(() => {
    write_file("s/manifest", from_hex(long_extension_manifest))
    expect resize(9) == CommandResult {} and record(dive) == CommandResult {}
    expect stored_files() == fair_sample(dive, Setup { capacity: 9, extension: "a".repeat(40) })
  })
}

// An earlier version wrote this after the first six frames below. It pins the saved format.
const six_frames_manifest =
  "850707d355d970c090f8bb83a721645fcec30000006600822f9638af04a105bc329f60aca387abfcfa1fb7d2"
    + "cfc09f301c110003000020822f9638af01a105bc329f60aca387abfcfa1f8b3dc7360710cc0220041bc2aaa3"
    + "0e0301822f9638af01a105bc329f60aca387abfcfa1fb35d1a9d169c7eda19c409051bc8232b4a0387973016"
    + "4578a491a545b819ece9ece019c409e00343706e67000785bc329f60aca387abfcfa1fe3b01eb6e7cea0d719"
    + "e803011b1171e55d0385bc329f60aca387abfcfa1fe277f93e0fbfd8f519e803061bd6b8b28703aaa7343b"

test "a survey is saved byte for byte as an earlier version saved it, and goes on from there"
    with scenarios {
  with_setup(Setup { capacity: 3, band_mm: 2500, extension: "png" }, () => {
    input = "1 1 3\nAAA2 2.499 3\nBBB3 0 0\n4 -0.001 3\nDDD5 2.5 3\nEEE6 1 3\nFFF7 5 3\nGGG"
    stderr =
      stop_message(7, "frame 7, at 5.000 m, would open more bands than the capacity has places")
    expect run_command("record s", input) == CommandResult { exit_code: 1, stderr }
    expect saved_manifest() == from_hex(six_frames_manifest)

    expect resize(6) == refusal(
      "the capacity can't go above 5, since the pictures that would deserve the new places have been dropped"
    )
    expect resize(5) == CommandResult {}
    expect run_command("record s --acknowledge", input: "8 3 3\nHHH") == CommandResult {
      exit_code: 1,
      stdout: "saved 6\n",
      stderr: stop_message(7, "skipping from frame 7 to frame 8 could bias the sample"),
    }

    write_file("s/pictures/00000008.png", "mine")
    expect run_command("record s --acknowledge", input: "7 5 3\nGGG8 3 3\nHH") == CommandResult {
      exit_code: 1,
      stdout: "saved 6\nsaved 7\n",
      stderr: stop_message(8, "the input ends inside frame 8"),
    }

    expect run_command("verify s") == all_intact(["00000008.png"])
    expect run_command("list s").stdout == """
      file,frame,depth_m,band_from_m,band_to_m,band_seen,band_kept,represents
      00000004.png,4,-0.001,-2.5,0,1,1,1
      00000003.png,3,0,0,2.5,4,1,4
      00000005.png,5,2.5,2.5,5,1,1,1
      00000007.png,7,5,5,7.5,1,1,1

      """
    expect io.list_names("s/pictures")
      == ["00000003.png", "00000004.png", "00000005.png", "00000007.png", "00000008.png"]
    expect stored_files()["00000008.png"] == "mine"
  })
}
