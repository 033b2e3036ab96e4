// What the tests in this folder share. Each file here has one subject's tests, which run the real
// main on a simulated machine, with a survey in the folder s.
import file_details
import io
import system
import server/scenarios {
  CommandResult, HostProcess, main_host, power_loss, read_file_bytes, run_command, set_disk_fault,
  start_command, wait,
}
import ../main
import ../manifest
import ../reports
import ../samples { Sample }
import ../tows {
  Setup, Shot, fair_list, fair_report, fair_sample, file_name, stream, tow, tow_in_mm,
  without_depths,
}

// Plans and tows

pub const init = "init s --seed 7 --capacity 4"

// With the plan of `init`, frames 4 and 7 replace a picture, frame 8 opens a band that evicts
// one, and frames 5, 6, 9 and 10 are only counted.
pub const dive: List<Shot> = tow([1, 2, 7, 3, 4, 2, 1, 12, 8, 3])

pub const narrow = Setup { seed: 11, capacity: 8, band_mm: 750, extension: "png" }

// With that plan, frames 1 to 9 fill the sample. Frame 10 opens a band, and evicts four pictures
// from the first. Frame 15 opens a third, and evicts two from each of the others.
pub const slope: List<Shot> =
  tow_in_mm([0, 80, 749, 310, 5, 620, 444, 199, 700, 750, 1499, 903, 1200, 811, -1, 20, -750])

pub const filling = Setup { min_mm: 3000, max_mm: 15_000, fills: true }

// With that plan, frames 1, 7 and 10 are set aside, and frames 2 to 5 take every place. Frame 6
// opens a shallower band, which takes one of them. Frame 8 takes another, and frame 9 earns none.
pub const ascent: List<Shot> = without_depths(tow([0, 7, 7, 7, 7, 4, 15, 3, 4, 2, 12]), [1])

pub type ShotDepth = Int where -5 <= it < 15   // in meters, over four bands
pub type RoomForAll = Int where 4 <= it <= 15  // a capacity with a place for four bands

// What sha256sum gives for AAAAA, BBBBB and CCCCC.
pub const sum_a = "11770b3ea657fe68cba19675143e4715c8de9d763d3c21a85af6b7513d43997d"
pub const sum_b = "0fad32b1e81a318bb7ec37b8b6cd180d1b86cb279240142348a3ecd435cd0742"
pub const sum_c = "17b80bc751e1f35c75d6ada07267a5fd9981b7b3655cffcaf94a636e93eb27ba"

// Running commands

pub fn with_machine(scene: fn()) { scenarios.run(main.main, autostart: false, scene) }

pub fn with_survey(scene: fn()) {
  with_machine(() => {
    expect run_command(init) == CommandResult {}
    scene()
  })
}

pub fn with_setup(setup: Setup, scene: fn()) {
  with_machine(() => {
    expect run_command("init s {setup.options()}") == CommandResult {}
    scene()
  })
}

pub fn record(shots: [Shot]) -> CommandResult { run_command("record s", input: stream(shots)) }

pub fn resize(capacity: Int) -> CommandResult { run_command("resize s --capacity {capacity}") }

// What commands answer

pub fn refusal(message: Str) -> CommandResult {
  CommandResult { exit_code: 1, stderr: "reef: {message}\n" }
}

pub fn plan_refusal() -> CommandResult { refusal("the folder s has a survey with another plan") }

pub fn stop_message(resume_at: Int, cause: Str) -> Text {
  "reef: intake has stopped, and has to resume at frame {resume_at} or earlier\nreef: {cause}\n"
}

pub fn mismatch(frame: Int) -> Text { "frame {frame} doesn't match the checksum in its header" }

pub fn not_a_replay(frame: Int) -> Text {
  "this isn't a replay, since frame {frame} differs from the recorded one"
}

// What `verify` gives when it passes, and names these pictures as not in the sample.
pub fn all_intact(extras: [Text] = []) -> CommandResult {
  CommandResult { stdout: not_in_sample(extras) + "every survivor is intact\n" }
}

// What it gives when just this survivor has changed.
pub fn one_changed(survivor: Str, extras: [Text] = []) -> CommandResult {
  stdout = "s/pictures/{survivor}: it differs from what was recorded\n" + not_in_sample(extras)
  CommandResult { ..refusal("the check failed for 1 of the survivors"), stdout }
}

fn not_in_sample(names: [Text]) -> Text {
  names.map(name => "s/pictures/{name}: not in the sample\n").join("")
}

pub fn single_spaced(report: Str) -> List<Text> {
  report.lines().map(line => line.words().list().join(" "))
}

// What's on the disk

pub fn files_below(folder: Str) -> Map<Text, Text> {
  var files = Map<Text, Text>()
  for path, contents in main_host().edit_disk(disk => copy disk.files) {
    if path.strip_prefix("{folder}/") is some(name) { files[name] = contents.utf8_lossy() }
  }

  files
}

// Every file in the survey's pictures folder, including hidden ones, with its contents.
pub fn stored_files() -> Map<Text, Text> { files_below("s/pictures") }

pub fn saved_manifest() -> List<u8> {
  read_file_bytes("s/manifest") else panic("the manifest is missing")
}

pub fn saved_sample() -> Sample {
  manifest.decode(saved_manifest()) else panic("the manifest is damaged")
}

// Comparing the disk with the model

// Checks, without any recovery, that the disk has a fair sample of the frames that were counted.
pub fn expect_fair_so_far(shots: [Shot], setup: Setup = Setup {}) {
  expect_fair_beside_spares(shots, setup)
  expect stored_files().size <= setup.capacity + 1
}

// The same, but with any number of files that have yet to be evicted.
pub fn expect_fair_beside_spares(shots: [Shot], setup: Setup) {
  sample = saved_sample()
  expected = fair_sample(shots[..sample.seen()], setup)
  selected = sample.survivors().map(picture => sample.plan.file_name(picture.frame))
  expect selected.sorted() == expected.keys().sorted()
  expect sample.bands.values().sum(band => Int(band.seen)) + sample.aside.total() == sample.seen()
  expect single_spaced(reports.summary(sample)) == fair_report(shots[..sample.seen()], setup)
  expect reports.survivors_csv(sample) == fair_list(shots[..sample.seen()], setup)

  files = stored_files()
  for name, contents in expected { expect files.get(name) == contents }
}

// Checks that `verify` finds the sample so far intact, and names just the other pictures.
pub fn expect_verify_passes(shots: [Shot], setup: Setup) {
  sample = fair_sample(shots[..saved_sample().seen()], setup)
  extras = stored_files().keys().filter(name => not name.starts_with(".") and not sample.has(name))
  expect run_command("verify s") == all_intact(extras.sorted())
}

// What clearing up should leave of the files that are there now. That's the sample, and the next
// frame's picture if a run stored it but didn't count it.
pub fn cleared_up(shots: [Shot], setup: Setup = Setup {}) -> Map<Text, Text> {
  counted = saved_sample().seen()
  var files = fair_sample(shots[..counted], setup)
  next = file_name(counted + 1, setup)
  if stored_files().has(next) { files[next] = shots[counted].contents }
  files
}

// Checks that a run with no input clears up for good, and that the rest of the tow then goes in.
pub fn expect_slope_recovers() {
  expect_fair_so_far(slope, narrow)
  counted = saved_sample().seen()
  staying = cleared_up(slope, narrow)
  expect record([]) == CommandResult {}
  power_loss()
  expect saved_sample().seen() == counted
  expect stored_files() == staying

  expect record(slope[counted..]) == CommandResult {}
  expect stored_files() == fair_sample(slope, narrow)
  expect run_command("list s").stdout == fair_list(slope, narrow)
}

// Stopping a run partway

// Slows the disk, sends these pictures, and returns in the middle of that sync, counting from 0.
pub fn send_until_sync(
  running: HostProcess,
  shots: [Shot],
  sync: Int,
  time_per_sync: Duration = 100ms,
) {
  set_disk_fault(:slow(time_per_sync))
  running.type_text(stream(shots))
  wait(time_per_sync * sync + time_per_sync / 2)
}

// Kills a run that was slowed, and gives the disk its speed back.
pub fn kill_slowed(running: HostProcess) {
  running.signal(:kill)
  expect running.wait_for_exit(1s) == 137
  set_disk_fault(:ok)
}

// The syncs that a kept picture takes, in order, and what a kill in each leaves of frame 15.
pub table Wreck | files: Int | counted: Int {
  picture       | 9          | 14
  picture_name  | 9          | 14
  manifest      | 9          | 14
  manifest_name | 9          | 15
  evictions     | 5          | 15
}

// Starts a run, and returns while it's in the middle of that sync.
pub fn run_into(wreck: Wreck) -> HostProcess {
  expect record(slope[..14]) == CommandResult {}
  running = start_command("record s")
  wait(1s)
  send_until_sync(running, slope[14..15], Int(wreck))
  running
}

// Kills a real run, so that what it leaves is no more durable than it would be.
pub fn leave(wreck: Wreck) {
  kill_slowed(run_into(wreck))
  expect (stored_files().size, saved_sample().seen()) == (wreck.files, wreck.counted)
}

// Garbling a picture

pub type Mishap = begun_twice | other_bytes | size_too_small | size_too_large | other_checksum

// What arrives of a picture that was sent with its checksum.
pub fn garbled(shot: Shot, mishap: Mishap) -> Text {
  sent = shot.with_checksum()
  match mishap {
    :begun_twice => sent.header() + shot.contents[..1] + stream([sent])
    :other_bytes => sent.header() + shot.contents.replace(">", ")")
    :size_too_small => Shot { ..sent, contents: shot.contents[1..] }.header() + shot.contents
    :size_too_large => Shot { ..sent, contents: shot.contents + " " }.header() + shot.contents
    :other_checksum => stream([Shot { ..shot, checksum: sum_a }])
  }
}

// Tampering with a survey's files

// What may be found in a survivor's place, and whether recording can go on.
pub table StandIn | is_accepted: Bool {
  original        | true
  same_size       | true
  labeled         | true
  a_byte_less     | false
  emptied         | false
  absent          | false
  folder          | false
  pipe            | false
  link_loop       | false
}

pub fn put(stand_in: StandIn, at: Path, original: Str) {
  match stand_in {
    :original => io.save(at, original)
    :same_size => io.save(at, "x".repeat(original.size))
    :labeled => io.save(at, "{original} coral")
    :a_byte_less => io.save(at, original[1..])
    :emptied => io.save(at, "")
    :absent => {}
    :folder => io.make_folders(at)
    :pipe => file_details.make_pipe(at, 0o600)
    :link_loop => file_details.make_symlink(at, at)
  }
}

// Replaces whatever has that frame's name with a symbolic link.
pub fn link(frame: Int, target: Str) {
  path: Path = system.any_path("/here/s/pictures/{file_name(frame)}")
  io.remove(path)
  file_details.make_symlink(system.any_path(target), path)
}

// Where the pictures were moved, what pictures/ links to, and what can be done with the survey
// then.
pub table Move | folder: Str  | target: Str      | can_read: Bool | can_write: Bool {
  inside       | "s/moved"    | "moved"          | true           | true
  by_full_path | "s/moved"    | "/here/s/moved"  | true           | true
  out_and_back | "s/moved"    | "../s/moved"     | true           | true
  beside       | "moved"      | "../moved"       | true           | false
  similar_name | "s2"         | "/here/s2"       | true           | false
  another_disk | "/tmp/moved" | "/tmp/moved"     | true           | false
  by_two_links | "/tmp/moved" | "hop"            | true           | false
  unplugged    | "/tmp/moved" | "/tmp/unplugged" | false          | false
  mistyped     | "s/moved"    | "mowed"          | false          | false
  circular     | "s/moved"    | "pictures"       | false          | false
}

pub fn move_pictures(move: Move) {
  folder = system.any_path(move.folder)
  io.make_folders(folder)
  for name, contents in stored_files() { io.save("{folder}/{name}", contents) }
  io.remove_tree("s/pictures")
  file_details.make_symlink(folder, "s/hop")
  file_details.make_symlink(system.any_path(move.target), "s/pictures")
}
