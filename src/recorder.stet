// The intake loop, which takes pictures from standard input into a survey.
import error
import io
import ./feeds { Feed }
import ./replays { Replay }
import ./surveys { Survey }

// Records until the input ends, or until the first failure.
pub fn record(top: Path) {
  var survey = Survey.open(top), feed = Feed(io.stdin())
  take_all(edit survey, edit feed) catch cause {
    save_counts(edit survey) catch e { Log.line("reef: the latest counts aren't saved: {e}") }
    Log.line("reef: intake has stopped, and has to resume at frame {survey.saved + 1} or earlier")
    fail cause
  }
}

fn take_all(edit survey: Survey, edit feed: Feed) {
  // No picture is taken in after one that failed, and the failure isn't swallowed.
  claim before Survey.take_in(_, _, _) { Survey.take_in never failed }
  claim if succeeds { Survey.take_in never failed }

  replay = Replay.of(survey.sample)
  while feed.read_header() is some(header) {
    expected = survey.sample.seen() + 1
    if header.frame == expected {
      survey.take_in(header, edit feed)
    } else if header.frame < expected {
      replay.skip(header, edit feed)
    } else {
      // The frame that a full disk or a kill interrupts is likelier to be a large one.
      fail error.other(
        "skipping from frame {expected} to frame {header.frame} could bias the sample"
      )
    }
  }

  save_counts(edit survey)
}

fn save_counts(edit survey: Survey) {
  if survey.saved < survey.sample.seen() { survey.commit() }
}
