// A survey whose manifest is damaged, or whose survivors are missing or cut short.
import file_details
import io
import system
import server/scenarios { CommandResult, main_host, read_file_bytes, run_command, write_file }
import ../tows { Setup, fair_list, fair_sample, stream }
import ./helpers {
  StandIn, Wreck, dive, files_below, leave, narrow, put, record, refusal, resize, saved_manifest,
  slope, stored_files, sum_a, sum_c, with_setup, with_survey,
}

test "a damaged manifest is refused, and costs no picture" with scenarios {
  command = each("record s", "resize s --capacity 3", "report s", "list s", "verify s")
  with_survey(() => {
    expect record(dive) == CommandResult {}
    var damaged = saved_manifest()
    damaged[damaged.size / 2] ^= 1
    write_file("s/manifest", damaged)
    expect run_command(command) == refusal("the manifest in s is damaged")
    expect stored_files() == fair_sample(dive) and read_file_bytes("s/manifest") == damaged
  })
}

test "record needs a survey, with all of its pictures" with scenarios {
  with_survey(() => {
    expect run_command("record elsewhere") == refusal("there's no survey in elsewhere")
    expect record(dive[..2]) == CommandResult {}
    io.remove("s/pictures/00000002.jpg")
    expect record(dive) == refusal("the sample has lost s/pictures/00000002.jpg")

    write_file("s/pictures/00000002.jpg", dive[1].contents)
    expect record(dive) == CommandResult {} and stored_files() == fair_sample(dive)
  })
}

test "recording doesn't go on over an emptied survivor, but does over a labeled one"
    with scenarios {
  left = each("", "BBBB")
  with_setup(Setup { seed: 8, capacity: 1 }, () => {
    expect run_command("record s", input: "1 2 5\nAAAAA2 3 5\nBBBBB") == CommandResult {}
    write_file("s/pictures/00000002.jpg", left)
    expect run_command("record s --acknowledge", input: "3 4 5\nCCCCC")
      == refusal("the survivor s/pictures/00000002.jpg has only {left.size} of its 5 bytes")

    write_file("s/pictures/00000002.jpg", "BBBBB coral")
    whole = "1 2 5 {sum_a}\nAAAAA2 3 5\nBBBBB3 4 5 {sum_c}\nCCCCC"
    expect run_command("record s --acknowledge", input: whole)
      == CommandResult { stdout: "saved 2\nsaved 3\n" }
    expect run_command("list s").stdout.ends_with("represents\n00000002.jpg,2,3,0,5,3,1,3\n")
    expect stored_files().values() == ["BBBBB coral"]
  })
}

test "record starts only if each survivor is, or leads to, a file of at least its size"
    with scenarios {
  stand_in = each(StandIn.all)
  (name, original) =
    each(fair_sample(dive[..4]).map((name, contents) => (copy name, copy contents)))
  with_survey(() => {
    expect record(dive[..4]) == CommandResult {}
    path: Path = system.any_path("/here/s/pictures/{name}")
    io.remove(path)
    is_linked = each(false, true)
    target = if is_linked {
      system.any_path(each("/here/s/pictures/moved", "/here/s/moved", "/tmp/moved"))
    } else {
      path
    }

    put(stand_in, target, original)
    if is_linked { file_details.make_symlink(target, path) }

    if not stand_in.is_accepted {
      write_file("s/pictures/00000001.jpg", "a spare, which a run that starts would remove")
      untouched = files_below("s")
      attempt = run_command("record s --acknowledge", input: stream(dive[4..]))
      expect attempt.exit_code == 1 and attempt.stdout == ""
      expect attempt.stderr.contains("s/pictures/{name}") and files_below("s") == untouched

      io.remove(path)
      io.save(path, original)
    }

    expect record(dive[4..]) == CommandResult {}
    expect run_command("list s").stdout == fair_list(dive)
    expect io.list_names("s/pictures").filter(found => found != "moved")
      == fair_sample(dive).keys().sorted()

    // An eviction removes only the link.
    if is_linked and stand_in.is_accepted { expect io.exists(target) }
  })
}

test "even an empty picture needs a file" with scenarios {
  stand_in = each(StandIn.original, :absent, :folder, :pipe)
  with_survey(() => {
    expect run_command("record s", input: "1 2 0\n") == CommandResult {}
    io.remove("s/pictures/00000001.jpg")
    put(stand_in, "s/pictures/00000001.jpg", "")
    expect record([]).exit_code == if stand_in.is_accepted { 0 } else { 1 }
    expect run_command("verify s").exit_code == if stand_in.is_accepted { 0 } else { 1 }
  })
}

test "a survivor that can't be looked up stops record, but isn't called lost" with scenarios {
  with_survey(() => {
    expect record(dive[..4]) == CommandResult {}
    main_host().edit_disk(disk => { disk.denied = ["s/pictures/00000004.jpg"] })
    stderr = "reef: \"s/pictures/00000004.jpg\": access is denied\n"
    expect run_command("record s --acknowledge", input: stream(dive))
      == CommandResult { exit_code: 3, stderr }
  })
}

test "nothing that a kill left is removed while a survivor is lost" with scenarios {
  with_setup(narrow, () => {
    leave(each(Wreck.all))
    lost = fair_sample(slope[..15], narrow).keys().sorted()[0]
    if each(true, false) {
      write_file("s/pictures/{lost}", "")
    } else {
      io.remove("s/pictures/{lost}")
    }

    untouched = files_below("s")
    expect record(slope).exit_code == 1 and files_below("s") == untouched
  })
}

test "resize needs a survey, and even the survivors that it would give up" with scenarios {
  stand_in = each(StandIn.all)
  (name, original) =
    each(fair_sample(dive[..4]).map((name, contents) => (copy name, copy contents)))
  with_survey(() => {
    expect run_command("resize elsewhere --capacity 2") == refusal("there's no survey in elsewhere")
    expect record(dive[..4]) == CommandResult {}
    path: Path = system.any_path("/here/s/pictures/{name}")
    io.remove(path)
    put(stand_in, path, original)
    write_file("s/pictures/notes.txt", "staghorn")

    untouched = files_below("s")
    attempt = resize(2)
    if stand_in.is_accepted {
      staying = fair_sample(dive[..4], Setup { capacity: 2 }).keys() + ["notes.txt"]
      expect attempt == CommandResult {} and stored_files().keys().sorted() == staying.sorted()
      for kept, contents in stored_files() { expect untouched["pictures/{kept}"] == contents }
    } else {
      expect attempt.exit_code == 1 and attempt.stderr.contains("s/pictures/{name}")
      expect files_below("s") == untouched
    }
  })
}
