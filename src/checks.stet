// What `record` and `resize` check of pictures/ before they change anything.
import error
import file_details
import file_trees
import io
import ./bands { Picture }
import ./layout { file_in, picture_path, pictures_in }
import ./plans { Frame, Plan }
import ./samples { Sample }

// The limits in package.stet deny every change outside the survey's folder, so a run would get
// stuck partway.
pub fn check_pictures_inside(folder: Path) {
  pictures = pictures_in(folder)
  if not is_link(pictures) { return }
  if stat_through_links(pictures) is none or not io.is_within(pictures, folder) {
    fail error.other(
      "the link {pictures.display()} dangles or leads out of {folder.display()}, so undo it and move the whole folder instead"
    )
  }
}

// Whoever makes room on a full disk may well delete or empty the largest pictures, which is a bias
// too. A longer file may only have had labels written into it, and a link may lead to another disk.
pub fn check_survivors(folder: Path, sample: Sample) {
  claim every picture: Picture {
    if succeeds and sample.keeps(picture) { has_found(folder, sample.plan, picture) }
  }

  for picture in sample.survivors() {
    path = picture_path(folder, sample.plan, picture.frame)
    found = stat_through_links(path) else fail lost(path)
    if found.kind is not :file {
      fail error.other("the survivor {path.display()} isn't a file")
    }

    if found.size < picture.size {
      fail error.other(
        "the survivor {path.display()} has only {found.size} of its {picture.size} bytes"
      )
    }
  }
}

// Whether this survivor has been found to be, or to lead to, a file of at least its size.
pub spec fn has_found(folder: Path, plan: Plan, picture: Picture) -> Bool {
  any io.stat(path) returned some(found) {
    path == picture_path(folder, plan, picture.frame).any_links()
      and found.kind is :file
      and found.size >= picture.size
  }
}

// Evictions go by the listing, so a survivor that isn't in it would never be removed.
pub fn check_listed(folder: Path, sample: Sample, stored: Set<Frame>) {
  if sample.survivors().first_where(picture => not stored.has(picture.frame)) is some(unlisted) {
    fail lost(picture_path(folder, sample.plan, unlisted.frame))
  }
}

// A file's device and inode.
type FileId = (Int, Int)

// A name in pictures/ that the program may remove, now or some day.
type Removable = picture(Frame) | unfinished

// A tool that merges duplicates may have made a survivor a symbolic link, and removing what that
// link needs would lose the survivor too.
pub fn check_links(folder: Path, sample: Sample) {
  linked = linked_survivors(folder, sample)
  if linked.is_empty() { return }

  for name in io.list_names(pictures_in(folder)) {
    removable = removable_named(name, sample.plan) else continue
    path = file_in(pictures_in(folder), name)
    target = stat_through_links(path) else continue
    frame = survivor_at_risk(linked, removable, target) else continue
    survivor = picture_path(folder, sample.plan, frame)
    fail error.other(
      "the survivor {survivor.display()} is a link that may need {path.display()}, so make it a copy"
    )
  }
}

// The survivors that are symbolic links, by the file that they lead to.
fn linked_survivors(folder: Path, sample: Sample) -> Map<FileId, Frame> {
  var linked = Map<FileId, Frame>()
  for picture in sample.survivors().sorted_by(picture => picture.frame) {
    path = picture_path(folder, sample.plan, picture.frame)
    if not is_link(path) { continue }
    target = stat_through_links(path) else fail lost(path)
    linked[file_id(target)] = picture.frame
  }

  linked
}

fn removable_named(name: Str, plan: Plan) -> Removable? {
  if plan.frame_named(name) is some(frame) { return :picture(frame) }
  if file_trees.is_unfinished(name) { :unfinished } else { none }
}

// A linked survivor that could be lost with this name, which is or leads to `target`. There are
// three ways for that to happen.
fn survivor_at_risk(linked: Map<FileId, Frame>, removable: Removable, target: io.Stat) -> Frame? {
  // The name leads to a folder. Any link might go through it, so the first is named.
  if target.kind is :folder { return linked.values().first() }

  survivor = try linked.get(file_id(target))
  match removable {
    // The survivor leads to an unfinished file, which clearing up removes.
    :unfinished => survivor

    // The survivor leads to the same file as another frame's picture, which may be evicted.
    :picture(frame) => if frame != survivor { survivor } else { none }
  }
}

fn file_id(stat: io.Stat) -> FileId { (stat.device, stat.inode) }

fn is_link(path: Path) -> Bool { file_details.metadata(path, follow: false)?.kind == :link }

// Links that form a loop are `invalid`, and lead to nothing.
fn stat_through_links(path: Path) -> io.Stat? {
  io.stat(path.any_links()) catch io.Error { reason: :invalid, .. } { none }
}

fn lost(path: Path) -> error.Error { error.other("the sample has lost {path.display()}") }
