// Surveys that an earlier version of the program began.
import codec
import server/scenarios { CommandResult, run_command, write_file }
import ../tows { Setup, fair_list, fair_sample }
import ./helpers { dive, record, resize, stored_files, with_machine }

// An earlier version's `init` wrote this, with seed 7, capacity 4 and an extension of 40 letters.
const long_extension_manifest =
  "84d355d970c090f8bb6084164591a545b8e9ec19881304582861616161616161616161616161616161616161"
    + "61616161616161616161616161616161616161616107e0e07f9f6fa9"

test "a survey that already has an extension of more than 32 characters still works"
    with scenarios {
  setup = Setup { extension: "a".repeat(40) }
  with_machine(() => {
    write_file("s/manifest", codec.from_hex(long_extension_manifest) else panic("that isn't hex"))
    expect record(dive) == CommandResult {} and stored_files() == fair_sample(dive, setup)
    expect run_command("init s {setup.options()}").exit_code == 2
    expect run_command("list s") == CommandResult { stdout: fair_list(dive, setup) }
    expect run_command("report s").exit_code == 0 and run_command("verify s").exit_code == 0
  })
}

test "a survey that an earlier version started can be resized" with scenarios {
  old_manifest = codec.from_hex(long_extension_manifest) else panic("that isn't hex")
  with_machine(() => {
    write_file("s/manifest", old_manifest)
    expect resize(9) == CommandResult {} and record(dive) == CommandResult {}
    expect stored_files() == fair_sample(dive, Setup { capacity: 9, extension: "a".repeat(40) })
  })
}
