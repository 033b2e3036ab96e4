// Resuming a stream, and telling a replay from a gap or another tow.
import server/scenarios { CommandResult, run_command }
import ../tows { Setup, Shot, fair_list, fair_sample, stream, tow, without_depths }
import ./helpers {
  ShotDepth, dive, not_a_replay, record, stop_message, stored_files, with_setup, with_survey,
}

test "a tow that's recorded in two overlapping parts matches the model" (
  depths: List<ShotDepth>,
  cut: u8,
  overlap: u8,
) with scenarios {
  shots = tow(depths)
  stop = Int(cut) % (shots.size + 1)
  resume = Int(overlap) % (stop + 1)
  with_survey(() => {
    expect record(shots[..stop]) == CommandResult {}
    expect stored_files() == fair_sample(shots[..stop])
    expect record(shots[resume..]) == CommandResult {}
    expect stored_files() == fair_sample(shots)
  })
}

test "a stream can't resume past a frame that was never counted" with scenarios {
  with_survey(() => {
    expect record(dive[..3]) == CommandResult {}
    stderr = stop_message(4, "skipping from frame 4 to frame 5 could bias the sample")
    expect record(dive[4..]) == CommandResult { exit_code: 1, stderr }
    expect stored_files() == fair_sample(dive[..3])
  })
}

test "a stream that breaks off keeps what came before, and nothing after" with scenarios {
  offset = stream(dive[..6]).size
  endings: List<(Text, Text)> = [
    ("7 1 3\n<7", "the input ends inside frame 7"),
    (
      "7 1 three\n{stream(dive[6..])}",
      "expected FRAME DEPTH SIZE, as in `1 12.345 80000`, at byte {offset}; only a SHA-256 may follow",
    ),
    (stream(dive[5..]), "frame 6 can't follow frame 6"),
    (stream(dive[7..]), "frame 8 can't follow frame 6"),
  ]
  (ending, cause) = each(endings)
  with_survey(() => {
    expect run_command("record s", input: stream(dive[..6]) + ending)
      == CommandResult { exit_code: 1, stderr: stop_message(7, cause) }
    expect run_command("list s").stdout == fair_list(dive[..6])
    expect stored_files() == fair_sample(dive[..6])
  })
}

test "a replay that differs in the first frame, a survivor or the last is refused" with scenarios {
  frame = each(1, 4, 6)
  var other = copy dive
  edit changed = other[frame - 1]
  if each(true, false) {
    offset = each(1, 1000)
    changed.depth_mm = changed.depth_mm.map(depth_mm => depth_mm + offset)
  } else {
    changed.contents = changed.contents.replace("<", "(")
  }

  with_survey(() => {
    expect record(dive[..6]) == CommandResult {}
    expect record(other)
      == CommandResult { exit_code: 1, stderr: stop_message(7, not_a_replay(frame)) }
    expect stored_files() == fair_sample(dive[..6])
  })
}

test "a replay may differ in a frame that isn't remembered, which is still counted once"
    with scenarios {
  var other = copy dive
  other[4] = Shot { frame: 5, depth_mm: 99_000, contents: "something else" }
  with_survey(() => {
    expect record(dive[..6]) == CommandResult {}
    expect record(other) == CommandResult {}
    expect run_command("list s").stdout == fair_list(dive) and stored_files() == fair_sample(dive)
  })
}

test "in a replay, no depth differs from every number" with scenarios {
  frame = each(1, 3)
  read = tow([0, 0, 0])
  unread = without_depths(read, [frame])
  (original, other) = each((read, unread), (unread, read))
  with_survey(() => {
    expect record(original) == CommandResult {}
    expect record(other)
      == CommandResult { exit_code: 1, stderr: stop_message(4, not_a_replay(frame)) }
    expect record(original) == CommandResult {}
  })
}

test "a replay has to have the depth that a picture was set aside for" with scenarios {
  with_setup(Setup { min_mm: 3000 }, () => {
    expect run_command("record s", input: "1 2 0\n") == CommandResult {}
    attempt = run_command("record s", input: "1 {each("1", "?")} 0\n")
    expect attempt.exit_code == 1 and attempt.stderr.contains("isn't a replay")
  })
}

test "a short second tow isn't thrown away as a replay" with scenarios {
  with_survey(() => {
    expect record(dive) == CommandResult {}
    expect run_command("record s", input: "1 30 4\nkelp2 31 4\nsand")
      == CommandResult { exit_code: 1, stderr: stop_message(11, not_a_replay(1)) }
  })
}

type TowDepths = List<ShotDepth> where not it.is_empty()

test "a tow of other pictures is refused however long it is, but a part of a replay isn't" (
  depths: TowDepths,
  other_depths: TowDepths,
) with scenarios {
  shots = tow(depths)
  other = tow(other_depths).map(shot => Shot { ..shot, contents: shot.contents.replace("<", "(") })
  with_survey(() => {
    expect record(shots) == CommandResult {}
    expect record(other).exit_code == 1
    expect record(shots.first_items(other.size)) == CommandResult {}
    expect run_command("list s").stdout == fair_list(shots) and stored_files() == fair_sample(shots)
  })
}
