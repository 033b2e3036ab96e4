// Files in pictures/ that are named for frames which are still to come.
import io
import server/scenarios { CommandResult, power_loss, run_command, start_command, wait, write_file }
import ../tows { Setup, fair_sample, file_name, stream, tow, without_depths }
import ./helpers {
  Mishap, all_intact, dive, expect_fair_beside_spares, garbled, link, one_changed, record, resize,
  saved_manifest, stored_files, with_machine, with_setup, with_survey,
}

test "putting back an older manifest doesn't cost the newer pictures" with scenarios {
  command = each("resize s --capacity 8", "record s")
  with_setup(Setup { capacity: 8 }, () => {
    expect record(dive[..1]) == CommandResult {}
    older = saved_manifest()
    expect record(dive[..4]) == CommandResult {}
    write_file("s/manifest", older)
    expect run_command(command) == CommandResult {}
    expect stored_files() == fair_sample(dive[..4], Setup { capacity: 8 })
  })
}

test "a picture that's named for a date isn't taken for one that lost" with scenarios {
  command = each("resize s --capacity 4", "record s")
  with_survey(() => {
    expect record(dive) == CommandResult {}
    write_file("s/pictures/20270108.jpg", "mine")
    expect run_command(command) == CommandResult {}
    expect stored_files().get("20270108.jpg") == "mine"
  })
}

test "a frame that loses frees its name at once, and isn't acknowledged any sooner" with scenarios {
  with_survey(() => {
    expect record(dive[..4]) == CommandResult {}
    write_file("s/pictures/00000005.jpg", "mine")
    running = start_command("record s --acknowledge")
    running.type_text(stream(dive[4..6]))
    wait(500ms)
    expect running.stdout() == "saved 4\n" and stored_files() == fair_sample(dive[..6])
  })
}

test "files for later frames wait through a recording and a resize, and verify names them"
    with scenarios {
  later: List<Text> = ["00000006.jpg", "20270108.jpg", "100000000.jpg"]
  with_machine(() => {
    expect run_command("init s/. --seed 7 --capacity 2") == CommandResult {}
    write_file("s/pictures/20270108.jpg", "mine")
    expect run_command("record s/. --acknowledge", input: "1 1 3\nAAA2 1 3\nBBB")
      == CommandResult { stdout: "saved 0\nsaved 1\nsaved 2\n" }

    for frame in [3, 5, 6] { write_file("s/pictures/{file_name(frame)}", "stale") }
    write_file("s/pictures/100000000.jpg", "mine")
    write_file("s/pictures/00000001.txt", "labels")
    expect run_command("resize s/./. --capacity 2") == CommandResult {}
    expect run_command("verify s") == all_intact([file_name(3), file_name(5)] + later)

    expect run_command("record s --acknowledge", input: "3 1 3\nCCC4 1 3\nDDD5 1 3\nEEE")
      == CommandResult { stdout: "saved 2\nsaved 3\nsaved 4\nsaved 5\n" }

    write_file("s/pictures/00000001.jpg", "AAA")
    write_file("s/pictures/00000004.jpg", "DDX")
    expect run_command("verify s") == one_changed(file_name(4), [file_name(1)] + later)

    write_file("s/pictures/00000004.jpg", "DDD")
    expect resize(1) == CommandResult {}
    expect run_command("verify s") == all_intact(later)
  })
}

// Something that happens to a survey, which has counted some of a tow.
type Turn =
  | plant(ahead: FewFrames, is_link: Bool)  // a file gets the name of a frame that's still to come
  | send(FewFrames)
  | send_garbled(Mishap)
  | send_cut_short
  | resize
  | power_loss

type FewFrames = Int where 1 <= it <= 3
type Turns = List<Turn> where it.size <= 12

test "a file with a frame's name stays until that frame has arrived whole, and no longer" (
  seed: u64,
  fills: Bool,
  turns: Turns,
) with scenarios {
  setup = Setup { seed, fills, max_mm: 12_000 }
  shots = without_depths(tow(List.filled_by(40, index => index * 4 % 15)), [2, 9])
  with_setup(setup, () => {
    var counted = 0, planted = Set<Int>()
    expect record([]) == CommandResult {}
    write_file("elsewhere", "mine")
    for turn in turns {
      match turn {
        :plant(ahead, is_link) => {
          path: Path = "s/pictures/{file_name(counted + ahead)}"
          io.remove(path)
          if is_link { link(counted + ahead, "/here/elsewhere") } else { io.save(path, "mine") }
          io.sync("s/pictures")
          planted.add(counted + ahead)
        }
        :send(count) => {
          counted += count
          expect record(shots[..counted]) == CommandResult {}
        }
        :send_garbled(mishap) => {
          expect run_command("record s", input: garbled(shots[counted], mishap)).exit_code == 1
        }
        :send_cut_short => {
          expect run_command("record s", input: shots[counted].header() + "<").exit_code == 1
        }
        :resize => { expect resize(setup.capacity) == CommandResult {} }
        :power_loss => power_loss()
      }

      var expected = fair_sample(shots[..counted], setup)
      for frame in planted {
        if frame > counted { expected[file_name(frame)] = "mine" }
      }

      expect io.list_names("s/pictures") == expected.keys().sorted()
      for name, contents in expected {
        path: Path = "s/pictures/{name}"
        expect io.read_text(path.any_links()) == contents
      }

      expect io.read_text("elsewhere") == "mine"
    }
  })
}

test "whatever fails while frames take their names from other files, a replay ends the same"
    with scenarios {
  set_time_limit(120s)
  frame = each(4, 5)  // One is kept, and one loses.
  with_survey(() => {
    expect record(dive[..frame - 1]) == CommandResult {}
    for planted in [frame, 99] { io.save("s/pictures/{file_name(planted)}", "mine") }
    attempt = simulate(() => record(dive[frame - 1..frame]))
    if each(true, false) { power_loss() }
    expect_fair_beside_spares(dive, Setup {})

    var expected = fair_sample(dive[..frame])
    expected["00000099.jpg"] = "mine"
    if attempt.exit_code == 0 { expect stored_files() == expected }
    expect record(dive[..frame]) == CommandResult {}
    power_loss()
    expect stored_files() == expected
  })
}
