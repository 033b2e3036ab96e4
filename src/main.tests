// The command line itself: how a folder is spelled, and what an exit code blames. The tests of what
// the commands do are in scenes/.
import file_details
import server/scenarios { CommandResult, run_command, write_file }
import ./tows { Setup, fair_sample, stream }
import ./scenes/helpers {
  dive, files_below, init, move_pictures, record, refusal, stored_files, with_machine, with_survey,
}

test "whatever fails, no command blames a good stream or a sound survey" with scenarios {
  command = each(init, "record s", "resize s --capacity 2", "report s", "list s", "verify s")
  with_survey(() => {
    expect record(dive[..3]) == CommandResult {}
    attempt = simulate(() => run_command(command, input: stream(dive[2..5])))
    expect attempt.exit_code is 0 | 3 | 137 | 143  // The faults include SIGKILL and SIGTERM.
  })
}

test "init, record and resize take a folder that's written with a final dot" with scenarios {
  folder = each("s/.", "s/./.")
  with_machine(() => {
    expect run_command("init {folder} --seed 7 --capacity 4") == CommandResult {}
    expect run_command("record {folder}", input: stream(dive)) == CommandResult {}
    expect run_command("resize {folder} --capacity 3") == CommandResult {}
    expect stored_files() == fair_sample(dive, Setup { capacity: 3 })
  })
}

test "however its folder is spelled, each command does the same to a survey" with scenarios {
  ending = each("", "/", "/.", "/./", "/./.", "//.", "/.//.", "/././.")
  folder = each("s", "./s", "/here/s", "/here/./s", "/tmp/../here/s", "alias") + ending
  with_machine(() => {
    if folder.starts_with("alias") {
      io.make_folders("s")
      file_details.make_symlink("s", "alias")
    }

    for _ in 0..2 {
      expect run_command("init {folder} --seed 7 --capacity 4") == CommandResult {}
    }

    expect run_command("record {folder}", input: stream(dive[..4])) == CommandResult {}
    move_pictures(:by_full_path)
    expect run_command("record {folder}", input: stream(dive)) == CommandResult {}
    expect run_command("resize {folder} --capacity 3") == CommandResult {}
    expect files_below("s/moved") == fair_sample(dive, Setup { capacity: 3 })
    for command in ["report", "list", "verify"] {
      expect run_command("{command} {folder}") == run_command("{command} s")
    }
  })
}

test "final dots don't change what any command says" with scenarios {
  command = each(init, "record s", "resize s --capacity 3", "report s", "list s", "verify s")
  dotted = command.replace(" s", " s{each("/.", "/./.")}")
  with_survey(() => {
    expect record(dive) == CommandResult {}
    write_file("s/pictures/00000099.jpg", "mine")
    if each(true, false) { move_pictures(:another_disk) } else { write_file("s/manifest", "") }
    expect run_command(dotted) == run_command(command)
  })
}

test "the root is no survey, and with a final dot it isn't even a valid path" with scenarios {
  with_machine(() => {
    expect run_command("report /") == refusal("there's no survey in /")
    dotted = run_command("report /.")
    expect dotted.exit_code == 3 and dotted.stderr.contains("an invalid path")
  })
}
