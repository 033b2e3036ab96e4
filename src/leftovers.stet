// Clears up the unfinished files that a killed run leaves in pictures/.
import file_changes
import file_trees
import io
import ./layout { file_in }
import ./plans { Plan }

// Removes what a killed run had written of a picture. `remove_temps` keeps quiet about a file that
// it can't remove, which would take up a picture's room, so those are tried again.
pub fn remove_unfinished(pictures: Path, plan: Plan) {
  claim never uses files except [files.read, file_changes.remove_temps, io.remove]
  claim before io.remove(path, _) {
    last is_unfinished_picture(checked) returned true and path == file_in(pictures, checked)
  }

  _ = file_changes.remove_temps(pictures)
  for name in io.list_names(pictures) {
    if is_unfinished_picture(name, plan) { io.remove(file_in(pictures, name)) }
  }
}

// Such a name is .FRAME.EXTENSION.TOKEN.SUFFIX. Other unfinished files may be in somebody's use.
fn is_unfinished_picture(name: Str, plan: Plan) -> Bool {
  claim if result { file_trees.is_unfinished(name) }

  ["", digits, extension, _, _] = name.split('.').list() else return false
  file_trees.is_unfinished(name) and plan.frame_named("{digits}.{extension}") is not none
}
