// The intake loop, which takes pictures from standard input into a survey.
import error
import io
import tasks
import ./feeds { Feed, Header }
import ./replays { Replay }
import ./surveys { Survey }

// Most pictures are only counted, and saving after each would wear the disk and slow the intake.
// Counts that a crash loses in this time come back with the replay.
const save_delay = 1s

type Recorder {
  survey: Survey,
  feed: Feed,
  replay: Replay,
  acknowledges: Bool,
  acknowledged: Size? = none,
  save_due: MonotonicTime? = none,
}
  claim every method except [stop_early] { fails or no_write_has_failed() }

pub data Interrupted {}

pub Interrupted is Shown {
  fn text(self) -> LogLine { "interrupted by a signal" }
}

// Records until the input ends, something fails or the task is canceled.
pub fn record(folder: Path, acknowledges: Bool) {
  // A write that fails ends the intake, and the run fails too.
  claim before Survey.take_in(_, _, _) { no_write_has_failed() }
  claim if succeeds { no_write_has_failed() }

  // So does a picture that doesn't match its header.
  claim before Survey.take_in(_, _, _) { Feed.read_body never failed }
  claim if succeeds { Feed.read_body never failed }

  claim never uses io.write_stdout except [Recorder.acknowledge]

  survey = Survey.open(folder)
  replay = Replay.of(survey.sample)
  var recorder = Recorder { survey, feed: Feed(io.stdin()), replay, acknowledges }
  recorder.take_all() catch cause {
    as_cleanup(() => recorder.stop_early())
    fail cause
  }
}

spec fn no_write_has_failed() -> Bool { io.save_with never failed and Survey.commit never failed }

fn Recorder.take_all(edit self) {
  // No picture is taken in after one that failed, and the failure isn't swallowed.
  claim before Survey.take_in(_, _, _) { Survey.take_in never failed and no_write_has_failed() }
  claim if succeeds {
    Survey.take_in never failed and @survey.saved == @survey.sample.seen()
  }

  loop {
    if not tasks.yield_now() { fail Interrupted {} }
    @acknowledge()
    @save_counts_when_due()
    header = @feed.read_header() else break
    @take_one(header)
  }

  @save_counts()
}

fn Recorder.take_one(edit self, header: Header) {
  // Only the next frame is counted. A repeat changes nothing, and a gap is refused.
  claim if header.frame == (old @survey).sample.seen() + 1 {
    fails or @survey.sample.seen() == header.frame
  } else {
    identical(@survey.sample, (old @survey).sample)
  }

  claim if header.frame > (old @survey).sample.seen() + 1 { fails }

  // Every picture has to match its header, even one that loses or is a repeat.
  claim if succeeds { Feed.read_body(_, header) returned _ }

  expected = @survey.sample.seen() + 1
  if header.frame == expected {
    @survey.take_in(header, edit @feed)
  } else if header.frame < expected {
    @replay.skip(header, edit @feed)
  } else {
    // The frame that a full disk or a kill interrupts is likelier to be a large one.
    fail error.other("skipping from frame {expected} to frame {header.frame} could bias the sample")
  }
}

// While there are unsaved counts, this waits for the next picture only until they're due.
fn Recorder.save_counts_when_due(edit self) {
  if @survey.is_saved() {
    @save_due = none
    return
  }

  now = Clock.monotonic()
  due = @save_due.take() else (now + save_delay)
  if now < due and @feed.wait_for_input(due - now) { @save_due = due } else { @save_counts() }
}

fn Recorder.save_counts(edit self) {
  claim if succeeds { @survey.saved == @survey.sample.seen() }

  if not @survey.is_saved() { @survey.commit() }
  @acknowledge()
}

// Tells the feeder which frames it will never have to replay.
fn Recorder.acknowledge(edit self) {
  claim before io.write_stdout(line) { line == "saved {(old @survey).saved}\n".bytes }

  if not @acknowledges or @acknowledged == @survey.saved { return }
  @acknowledged = @survey.saved
  io.write_stdout("saved {@survey.saved}\n")
}

fn Recorder.stop_early(edit self) {
  @save_counts() catch e { Log.line("reef: while saving the latest counts: {e}") }
  Log.line("reef: intake has stopped, and has to resume at frame {@survey.saved + 1} or earlier")
}
