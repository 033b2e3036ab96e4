// Where a survey's pictures are in its folder.
import io
import ./plans { Frame, Plan }

pub fn pictures_in(folder: Path) -> Path { "{folder}/pictures" }

pub fn file_in(pictures: Path, name: Str) -> Path { "{pictures}/{name}" }

pub fn picture_path(folder: Path, plan: Plan, frame: Frame) -> Path {
  file_in(pictures_in(folder), plan.file_name(frame))
}

// The frames that have a file. Any other kind of name, such as a picture's labels, is left out.
pub fn stored_frames(folder: Path, plan: Plan) -> Set<Frame> {
  // A survey that has only been started has no pictures/.
  names = io.list_names(pictures_in(folder)) catch io.Error { reason: :missing, .. } { [] }
  Set.of(names.filter_map(name => plan.frame_named(name)))
}
