// The command line of reef, and its exit codes.
import cli
import io
import sockets
import ./audits
import ./leftovers
import ./manifest
import ./plans { BandWidth, Capacity, Depth, Extension, Plan }
import ./recorder
import ./reports
import ./surveys

// Keeps a fair, bounded sample of a survey's pictures for each depth band.
type Command =
  | init(folder: cli.File, InitOptions)      // start a survey in an empty folder
  | record(folder: cli.File, RecordOptions)  // take in pictures from standard input
  | resize(folder: cli.File, ResizeOptions)  // change the capacity between recordings
  | report(folder: cli.File)                 // show what each band has seen and kept
  | list(folder: cli.File)                   // list the survivors and their weights as CSV
  | verify(folder: cli.File)                 // check the survivors' files against their checksums

data InitOptions {
  seed: u64,                        // the same seed gives the same sample
  capacity: Capacity,               // how many pictures to keep in all
  band_width: BandWidth = 5,        // the height of a depth band
  extension: NewExtension = "jpg",  // what the pictures' names end with
  min_depth: Depth?,                // set aside the pictures that are shallower than this
  max_depth: Depth?,                // set aside the pictures that are this deep or deeper
  fill: Bool,                       // give the places that sparse bands leave to the others
}
  where if min_depth is some(minimum) and max_depth is some(maximum) { minimum < maximum },
    "--min-depth must be less than --max-depth",
    if min_depth is some(minimum) and max_depth is some(maximum) {
      plans.bands_reached(minimum, maximum, band_width) <= capacity
    }, "those depths reach into more bands than the capacity has places"

// The limit isn't on Extension, since a manifest that has a longer one still has to load.
type NewExtension = Extension where it.size <= 32, "must be at most 32 characters"

data RecordOptions {
  acknowledge: Bool,  // print "saved N" once the first N frames need no replay
}

data ResizeOptions {
  capacity: Capacity,  // how many pictures to keep in all
}

Command is cli.Cli
RecordOptions is cli.Cli
ResizeOptions is cli.Cli

InitOptions is cli.Cli {
  band_width as "--band-width METERS",
  min_depth as "--min-depth METERS",
  max_depth as "--max-depth METERS"
}

// The claims in surveys.stet say when a picture may be removed. These rule out other ways to do it.
claim never uses files except [
  files.read,
  io.lock,
  io.make_folders,
  io.sync,
  manifest.save,
  leftovers.remove_unfinished,
  surveys.Survey.store,
  surveys.Survey.evict,
  surveys.Survey.displace,
]

claim never uses surveys.Survey.evict except [surveys.Survey.commit]
claim never uses surveys.Survey.displace except [surveys.Survey.take_over_name]
claim never uses surveys.Survey.take_over_name except [surveys.Survey.take_in]

// These two have claims about which sample they save.
claim never uses manifest.save except [surveys.create, surveys.Survey.commit]

const refused: u8 = 1
const disk_failed: u8 = 3

const shutdown_grace = 5s

fn InitOptions.plan(self) -> Plan {
  InitOptions { seed, capacity, band_width, extension, min_depth, max_depth, fill } = self
  Plan { seed, capacity, band_width, extension, min_depth, max_depth, fills: fill }
}

fn Command.folder(self) -> cli.File {
  match self {
    :init(folder, _) | :record(folder, _) | :resize(folder, _) => folder
    :report(folder) | :list(folder) | :verify(folder) => folder
  }
}

// Drops any final `/.`, which a Path would take for a marker once a name or a slash is added to it.
// That leaves nothing of the root's `/.`, which is then refused as an invalid path.
fn without_final_dots(folder: cli.File) -> Path {
  var names = folder.setting().split_settings("/")
  while names.size > 1 and names[names.size - 1] == "." { _ = names.pop() }

  var path = names[0]
  for name in names[1..] { path = "{path}/{name}" }
  "{path}"
}

fn run(command: Command) {
  folder = without_final_dots(command.folder())
  match command {
    :init(_, options) => surveys.create(folder, options.plan())
    :record(_, options) => record_until_signal(folder, options)
    :resize(_, options) => surveys.resize(folder, options.capacity)
    :report(_) => print(reports.summary(manifest.load(folder)))
    :list(_) => print(reports.survivors_csv(manifest.load(folder)))
    :verify(_) => verify(folder)
  }
}

// A signal cancels the recording, which then saves its counts. Shells and service managers expect
// the program to end by that signal.
fn record_until_signal(folder: Path, options: RecordOptions) {
  (_, received) = sockets.until_signal([:int, :term, :hup], shutdown_grace, () => {
    recorder.record(folder, options.acknowledge) catch io.Error { reason: :canceled, .. } {
      fail recorder.Interrupted {}
    }
  })

  if received is some(signal) { Signals.exit_with_signal(signal) }
}

fn verify(folder: Path) {
  audit = audits.audit(folder)
  for line in audit.lines() { print("{line}\n") }
  audit.judge()
}

fn print(text: Str) { io.with_stdout(add => add(text)) }

fn main() -> u8 {
  command = cli.read<Command>("reef") catch e { return cli.report(e) }
  run(command) catch e {
    return io.report(
      if e is io.Error(_) | audits.Unreadable(_) { disk_failed } else { refused },
      "reef: {e}",
    )
  }

  0
}
