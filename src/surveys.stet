// Starts, opens and resizes a survey, and puts the changes to its files in a safe order.
//
// A picture joins the sample in three steps, each of them durable before the next begins: its file
// is stored, the manifest is replaced, and the files that the manifest no longer names are removed.
// So a crash can leave spare files, but never a manifest that names a missing one.
part waiting_files

import error
import file_trees
import io
import ./bands { Picture }
import ./checks
import ./feeds { Feed, Header }
import ./layout { picture_path, pictures_in, stored_frames }
import ./leftovers
import ./locks { LockedFolder, lock_folder }
import ./manifest
import ./plans { Capacity, Frame, Plan }
import ./samples { Sample }

// A survey that's open for recording or resizing.
pub type Survey {
  folder: LockedFolder,
  pub readonly sample: Sample,
  pub readonly saved: Size,  // how many frames the manifest on the disk has counted
  stored: Set<Frame>,        // the frames that have a file
}
  // A picture is stored before it's selected, so no manifest can name one that isn't there.
  claim every picture: Picture {
    if @sample.keeps(picture) { @stored.has(picture.frame) }
  }

  claim @saved <= @sample.seen()

  claim every method { @folder.path == old @folder.path }
  claim every method except [take_in, take_over_name] { identical(@sample, old @sample) }
  claim every method { @saved == old @saved or has_saved(@saved) }

// Whether a manifest that counts this many frames has been made durable.
spec fn has_saved(count: Int) -> Bool {
  any manifest.save(_, durable) returned _ { durable.seen() == count }
}

// Starts a survey. If it already exists with this plan, it's kept, so a boot script can call this.
pub fn create(folder: Path, plan: Plan) {
  // It saves an empty sample only where there was no manifest, and otherwise the one that it read.
  claim before manifest.save(saved_in, sample) {
    saved_in == folder
      and sample.plan == plan
      and ((manifest.exists_in(folder) returned false and sample.is_sample_of([]))
        or (last manifest.load(folder) returned loaded and identical(sample, loaded)))
  }

  claim before manifest.exists_in(_) { lock_folder(folder) returned _ }

  io.make_folders(folder)
  _lock = lock_folder(folder)
  if manifest.exists_in(folder) {
    sample = manifest.load(folder)
    if sample.plan != plan {
      fail error.other("the folder {folder.display()} has a survey with another plan")
    }

    // The run that saved it may have been killed before it was durable.
    return manifest.save(folder, sample)
  }

  // Pictures that the manifest doesn't name get removed, so somebody else's folder won't do.
  if not io.list_names(folder).all(name => file_trees.is_unfinished(name)) {
    fail error.other("the folder {folder.display()} isn't empty")
  }

  manifest.save(folder, Sample(plan))
}

// Locks the survey, and finishes whatever a crash left undone.
pub fn Survey.open(folder: Path) -> Survey {
  // A manifest that was read sooner could be stale, and another run's pictures would be evicted.
  claim before manifest.load(_) { lock_folder(folder) returned _ }

  claim before Survey.commit(survey) { survey.is_loaded_from(folder) }
  claim if succeeds {
    result.is_loaded_from(folder) and has_saved(result.saved) and Survey.commit never failed
  }

  // Nothing is removed, and no survey is opened, until every survivor has been found at full size.
  claim before leftovers.remove_unfinished(_, _) { has_found_survivors(folder) }
  claim before Survey.commit(_) { has_found_survivors(folder) }
  claim if succeeds { has_found_survivors(folder) }

  // Nor until the survivors' links have been checked.
  claim before Survey.settle(_) { checks.check_links returned _ }
  claim if succeeds { checks.check_links returned _ }

  var survey = Survey.load(folder)
  survey.settle()
  survey
}

// The capacity and the selection change together, when the manifest is replaced. If only the
// evictions were left undone, the same capacity again finishes them.
pub fn resize(folder: Path, capacity: Capacity) {
  claim before manifest.load(_) { lock_folder(folder) returned _ }

  // Nothing changes until there's no reason left to refuse, and no picture is ever written.
  claim never uses files except [files.read, io.lock, Survey.settle]
  claim before Survey.settle(_) {
    has_found_survivors(folder) and checks.check_links returned _
  }

  claim Survey.store never called

  // One manifest is saved, which is the one that was read, resized.
  claim Survey.commit.calls.size <= 1
  claim before Survey.commit(survey) {
    survey.folder.path == folder
      and last manifest.load(folder) returned loaded
      and survey.sample.is_resized(loaded, capacity)
  }

  claim if succeeds { Survey.commit returned _ }

  var survey = Survey.load(folder)
  survey.sample.resize(capacity)
  survey.settle()
}

// Locks the survey and checks it, but changes nothing.
fn Survey.load(folder: Path) -> Survey {
  claim never uses files except [files.read, io.lock]

  manifest.check_exists(folder)
  locked = LockedFolder(folder)
  sample = manifest.load(folder)
  checks.check_pictures_inside(folder)
  checks.check_survivors(folder, sample)
  stored = stored_frames(folder, sample.plan)
  checks.check_listed(folder, sample, stored)
  checks.check_links(folder, sample)
  Survey { folder: locked, saved: sample.seen(), sample, stored }
}

// Leaves the folder with this sample, and no other picture of a frame that has been counted.
fn Survey.settle(edit self) {
  io.make_folders(pictures_in(@folder.path))
  @folder.check_in_place()
  leftovers.remove_unfinished(pictures_in(@folder.path), @sample.plan)

  // Even a manifest that hasn't changed is saved before any eviction, as it may not be durable yet.
  @commit()
}

spec fn Survey.is_loaded_from(self, folder: Path) -> Bool {
  @folder.path == folder
    and last manifest.load(folder) returned loaded
    and identical(@sample, loaded)
}

spec fn has_found_survivors(folder: Path) -> Bool {
  last manifest.load(folder) returned sample and every picture: Picture {
    if sample.keeps(picture) { checks.has_found(folder, sample.plan, picture) }
  }
}

// Counts the next picture, and keeps it if it ranks well enough. One that can't be read or stored
// isn't counted, so it remains the only picture that can come next.
pub fn Survey.take_in(edit self, header: Header, edit feed: Feed) {
  require header.frame == @sample.seen() + 1
  claim if succeeds {
    @sample.seen() == header.frame and manifest.save never failed and Survey.commit never failed
  }

  claim if io.save_with failed _ { fails and identical(@sample, old @sample) }
  claim before Sample.add(sample, picture) {
    picture.frame == header.frame
      and picture.depth == header.depth
      and picture.rank == sample.plan.rank_of(header.frame)
  }

  // A picture is counted, or costs another its place, only once it has matched its header.
  claim before Sample.add(_, _) { Feed.read_body(_, header) returned _ }
  claim before Survey.commit(_) { Feed.read_body(_, header) returned _ }
  claim if succeeds { Feed.read_body never failed }

  // Only then does a file that already had its name go, and it does even if the picture loses.
  claim before Survey.displace(_, displaced) {
    displaced == header.frame and Feed.read_body(_, header) returned _
  }

  claim if succeeds and (old @stored).has(header.frame) { Survey.displace returned _ }

  // One that's set aside is never written.
  claim if (old @sample).plan.destination_of(header.depth) is :aside(_) {
    io.save_with never called
  }

  // Whatever fails, the sample is as it was, or has fairly gained just this picture.
  claim identical(@sample, old @sample) or has_gained(old @sample, header, @sample)
  claim before Survey.commit(survey) { has_gained(old @sample, header, survey.sample) }

  rank = @sample.plan.rank_of(header.frame)
  if @has_waiting_file(header.frame) {
    @take_over_name(header, rank, edit feed)
  } else if @sample.would_keep(header.depth, rank) {
    var crc32c: u32 = 0
    @store(header.frame, add => { crc32c = feed.read_body(header, add) })
    @sample.add(picture_of(header, rank, crc32c))
    @commit()
  } else {
    crc32c = feed.read_body(header, _ => {})
    @sample.add(picture_of(header, rank, crc32c))
  }
}

fn picture_of(header: Header, rank: u64, crc32c: u32) -> Picture {
  Picture { frame: header.frame, depth: header.depth, rank, size: header.size, crc32c }
}

// Whether `now` is the sample of the stream that `was` is the sample of, and then of this picture.
spec fn has_gained(was: Sample, header: Header, now: Sample) -> Bool {
  picture = now.last else return false
  now.plan == was.plan
    and (picture.frame, picture.depth, picture.size) == (header.frame, header.depth, header.size)
    and picture.rank == was.plan.rank_of(header.frame)
    and every stream: [Picture] {
      if was.is_sample_of(stream) { now.is_sample_of(stream + [picture]) }
    }
}

pub fn Survey.is_saved(self) -> Bool { @saved == @sample.seen() }

// Saves the counts and the selection, and then evicts the pictures that have lost their places.
pub fn Survey.commit(edit self) {
  claim before manifest.save(saved_in, sample) {
    saved_in == old @folder.path and identical(sample, old @sample)
  }

  claim if succeeds {
    has_saved(@saved) and @saved == @sample.seen() and manifest.save never failed
  }

  claim before Survey.evict(_, frame) {
    last manifest.save(_, durable) returned _ and every picture: Picture {
      if durable.keeps(picture) { picture.frame != frame }
    }
  }

  @folder.check_in_place()
  manifest.save(@folder.path, @sample)
  @saved = @sample.seen()

  // A signal doesn't cancel this, since there may be no later run to finish it.
  as_cleanup(() => {
    for frame in @losers() { @evict(frame) }
    io.sync(pictures_in(@folder.path))
  })
}

// The frames that have been counted and have a file, but no place.
fn Survey.losers(self) -> Set<Frame> {
  @stored.difference(@sample.kept_frames()).filter(frame => frame <= @sample.seen())
}

// Gives a frame a durable file, with the bytes that `write` passes on. If that fails, it gets none.
fn Survey.store<E>(edit self, frame: Frame, write: fn(fn([u8]) fails io.Error) fails E | io.Error) {
  // No survivor's file is ever written over.
  proved require frame > @saved and not @selects(frame)

  claim identical(@sample, old @sample)
  claim if succeeds {
    io.save_with(durable: true) returned _ and @stored.has(frame)
  }

  claim if io.save_with failed _ { fails }
  claim every other: Frame {
    if other != frame or fails { @stored.has(other) == (old @stored).has(other) }
  }

  claim never uses files except [files.read, io.save_with]
  claim before io.save_with(path) {
    path == picture_path(old @folder.path, (old @sample).plan, frame)
  }

  @folder.check_in_place()
  io.save_with(picture_path(@folder.path, @sample.plan, frame), write)
  @stored.add(frame)
}

// Removes the picture of a frame that has lost its place.
fn Survey.evict(edit self, frame: Frame) {
  // A file that's named for a frame which is still to come may be somebody's only copy.
  proved require frame <= @sample.seen() and not @selects(frame)
  claim never uses files except [Survey.remove_picture]
  claim before Survey.remove_picture(_, removed) { removed == frame }

  @remove_picture(frame)
}

// Only `evict` and `displace` call this, and each has its own condition for when a file may go.
fn Survey.remove_picture(edit self, frame: Frame) {
  proved require not @selects(frame)
  claim never uses files except [files.read, io.remove]
  claim before io.remove(path, _) {
    path == picture_path(old @folder.path, (old @sample).plan, frame)
  }

  @folder.check_in_place()
  io.remove(picture_path(@folder.path, @sample.plan, frame), durable: false)
  _ = @stored.swap_remove(frame)
}

spec fn Survey.selects(self, frame: Frame) -> Bool {
  any picture: Picture { @sample.keeps(picture) and picture.frame == frame }
}
