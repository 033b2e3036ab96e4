// What `verify` says of the survivors, and of the pictures that aren't in the sample.
import io
import system
import server/scenarios {
  CommandResult, check_concurrent, main_host, run_command, start_command, write_file,
}
import ../tows { Setup, Shot, fair_sample, file_name, stream }
import ./helpers {
  StandIn, all_intact, ascent, dive, expect_verify_passes, filling, leave, link, move_pictures,
  narrow, one_changed, put, record, refusal, saved_sample, send_until_sync, slope, stored_files,
  with_setup, with_survey,
}

test "verify names each survivor that's missing or changed" with scenarios {
  with_survey(() => {
    expect record(dive) == CommandResult {}
    expect run_command("verify s") == all_intact()

    write_file("s/pictures/00000004.jpg", "<5>")
    io.remove("s/pictures/00000008.jpg")
    stdout = """
      s/pictures/00000004.jpg: it differs from what was recorded
      s/pictures/00000008.jpg: no such file or folder

      """
    expect run_command("verify s")
      == CommandResult { ..refusal("the check failed for 2 of the survivors"), stdout }
  })
}

test "verify notices a change at either end of a large picture" with scenarios {
  middle = "reef".repeat(100_000)
  damaged: List<Text> = ["({middle}>", "<{middle})", "<{middle}", "<{middle}>>"]
  with_survey(() => {
    expect record([Shot { frame: 1, depth_mm: 0, contents: "<{middle}>" }]) == CommandResult {}
    expect run_command("verify s").exit_code == 0
    write_file("s/pictures/00000001.jpg", damaged[each(0..4)])
    expect run_command("verify s") == one_changed("00000001.jpg")
  })
}

test "verify doesn't pass a survivor that it can't read" with scenarios {
  with_survey(() => {
    expect record(dive) == CommandResult {}
    main_host().edit_disk(disk => { disk.denied = ["s/pictures/00000004.jpg"] })
    stdout = "s/pictures/00000004.jpg: access is denied\n"
    stderr = "reef: 1 of the survivors couldn't be read\n"
    expect run_command("verify s") == CommandResult { exit_code: 3, stdout, stderr }
  })
}

test "verify reports damage even beside a survivor that it can't read" with scenarios {
  damaged = "s/pictures/00000008.jpg"
  with_survey(() => {
    expect record(dive) == CommandResult {}
    io.remove("s/pictures/00000008.jpg")
    if each(true, false) { write_file(each(damaged, "{damaged}/now a folder"), "") }
    main_host().edit_disk(disk => { disk.denied = ["s/pictures/00000004.jpg"] })
    check = run_command("verify s")
    expect check.exit_code == 1 and check.stdout.lines().size == 2
  })
}

test "verify judges a link by what it leads to, wherever that is" with scenarios {
  stand_in = each(StandIn.all)
  with_survey(() => {
    expect record(dive) == CommandResult {}
    target = each("/here/s/pictures/moved", "/here/s/moved", "/tmp/moved")
    put(stand_in, system.any_path(target), dive[3].contents)
    link(4, target)

    check = run_command("verify s")
    if stand_in is :original {
      expect check == all_intact()
    } else {
      expect check.exit_code == 1 and check.stdout.starts_with("s/pictures/00000004.jpg: ")
    }
  })
}

test "verify names the losers that a run had no time to evict" with scenarios {
  with_setup(narrow, () => {
    leave(:manifest_name)
    staying = fair_sample(slope[..15], narrow)
    losers = stored_files().keys().filter(name => not staying.has(name)).sorted()
    expect losers.size == 4
    expect run_command("verify s") == all_intact(losers)
  })
}

// Dive's frames, a few more, and some on either side of where names get a ninth digit.
type OddFrame = Int where 1 <= it <= 14 or 99_999_998 <= it <= 100_000_001

test "verify accounts for everything that's named like a frame's picture, in order" (
  added: List<(OddFrame, StandIn)>,
  is_damaged: Bool,
  is_moved: Bool,
) with scenarios {
  with_survey(() => {
    expect record(dive) == CommandResult {}
    for other in ["5.jpg", "00000005.png", "00000005.jpg.xmp", "00000000.jpg", ".00000005.jpg"] {
      write_file("s/pictures/{other}", "staghorn")
    }

    if is_damaged { write_file("s/pictures/00000008.jpg", "") }
    if is_moved { move_pictures(:another_disk) }
    var frames = List<Int>()
    for (frame, stand_in) in added {
      name = file_name(frame)
      if fair_sample(dive).has(name) or frames.has(frame) or stand_in is :absent { continue }
      put(stand_in, system.any_path("/here/s/pictures/{name}"), "kelp")
      frames.push(frame)
    }

    extras = frames.sorted().map(frame => file_name(frame))
    expect run_command("verify s")
      == if is_damaged { one_changed("00000008.jpg", extras) } else { all_intact(extras) }
  })
}

test "verify doesn't pass a folder that it can't list, but damage still comes first"
    with scenarios {
  with_survey(() => {
    expect record(dive) == CommandResult {}
    stderr = "reef: \"s/pictures\": the system reported an error\n"
    is_damaged = each(false, true)
    if is_damaged { write_file("s/pictures/00000008.jpg", "") }
    check = simulate(replay: "error(Fs.list, 1, failed(other))", () => run_command("verify s"))
    expect check
      == if is_damaged {
        CommandResult {
          exit_code: 1,
          stdout: "s/pictures/00000008.jpg: it differs from what was recorded\n",
          stderr: stderr + "reef: the check failed for 1 of the survivors\n",
        }
      } else {
        CommandResult { exit_code: 3, stderr }
      }
  })
}

test "verify doesn't take an eviction for a loss" with scenarios {
  with_survey(() => {
    expect record(dive[..3]) == CommandResult {}
    check_concurrent("verify s", "record s", second_input: stream(dive[3..]))
  })
}

test "during a recording or a resize, verify names just the pictures on their way in or out"
    with scenarios {
  command = each("record s", "resize s --capacity 3")
  syncs = each(0..10)
  with_setup(filling, () => {
    expect record(ascent[..7]) == CommandResult {}

    // These syncs are long enough for the other command to stand still while verify runs.
    send_until_sync(start_command(command), ascent[7..8], syncs, time_per_sync: 1s)
    expect_verify_passes(ascent, Setup { ..filling, capacity: saved_sample().plan.capacity })
  })
}
