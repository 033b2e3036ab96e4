// Links among the pictures, and a pictures/ that's a link. damage.tests and verify.tests try each
// kind of thing that a survivor may be, or lead to.
import file_details
import io
import system
import server/scenarios { CommandResult, main_host, run_command, write_file }
import ../tows { Setup, Shot, fair_list, fair_sample, file_name, stream }
import ./helpers {
  Move, all_intact, dive, files_below, leave, link, move_pictures, narrow, record, refusal, resize,
  saved_sample, slope, with_setup, with_survey,
}

fn link_refusal(survivor: Int, needed: Str) -> CommandResult {
  path = "s/pictures/{file_name(survivor)}"
  refusal("the survivor {path} is a link that may need s/pictures/{needed}, so make it a copy")
}

// At capacity 2, frames 3 and 4 stay, and frame 2 goes. Frame 1 is a spare, and frame 99 is still
// to come.
fn with_duplicates(scene: fn()) {
  with_survey(() => {
    expect record(dive[..4].map(shot => Shot { ..shot, contents: "reef" })) == CommandResult {}
    write_file("s/pictures/00000001.jpg", "reef")
    write_file("s/pictures/00000099.jpg", "reef")
    write_file("elsewhere", "reef")
    scene()
  })
}

test "a survivor that links to another frame's file is intact, but record refuses it"
    with scenarios {
  with_survey(() => {
    expect run_command("record s", input: "1 2 4\nreef2 2 4\nreef") == CommandResult {}
    link(2, "00000001.jpg")
    expect record([]) == link_refusal(2, "00000001.jpg") and run_command("verify s").exit_code == 0
  })
}

test "record doesn't evict a picture that a survivor links to" with scenarios {
  with_setup(Setup { capacity: 2 }, () => {
    expect run_command("record s", input: "1 1 4\nreef2 6 4\nreef") == CommandResult {}
    link(2, "00000001.jpg")
    attempt = run_command("record s --acknowledge", input: "3 1 4\nkelp")
    expect run_command("verify s") == all_intact()
    expect attempt == link_refusal(2, "00000001.jpg")
  })
}

test "resize doesn't remove a picture that a survivor's link leads to, or through" with scenarios {
  needed = each(2, 99)
  name = file_name(needed)
  with_duplicates(() => {
    if each(false, true) { link(needed, "/here/elsewhere") }
    link(4, each(name, "/here/s/pictures/{name}"))
    untouched = files_below("s")
    expect resize(2) == link_refusal(4, name)
    expect files_below("s") == untouched and run_command("verify s").exit_code == 0
    io.remove("s/pictures/00000004.jpg")
    write_file("s/pictures/00000004.jpg", "reef")
    expect resize(2) == CommandResult {} and run_command("verify s").exit_code == 0
  })
}

test "links that can't cost a survivor don't stop a resize, which removes only the link"
    with scenarios {
  with_duplicates(() => {
    link(4, "/here/elsewhere")
    for frame in [1, 99] {
      link(frame, each("00000003.jpg", file_name(frame), "nowhere"))
    }

    io.remove("s/pictures/00000002.jpg")
    file_details.make_hard_link("s/pictures/00000003.jpg", "s/pictures/00000002.jpg")
    expect resize(2) == CommandResult {} and run_command("verify s").exit_code == 0
    expect io.list_names("s/pictures") == ["00000003.jpg", "00000004.jpg", "00000099.jpg"]
  })
}

test "a survivor that links through a folder, or to an unfinished picture, is refused"
    with scenarios {
  command = each("record s --acknowledge", "resize s --capacity 8")
  with_setup(narrow, () => {
    leave(:picture)
    target = if each(true, false) {
      copy io.list_names("s/pictures")[0]
    } else {
      write_file("elsewhere", slope[9].contents)
      file_details.make_symlink(system.any_path("/here"), "s/pictures/00000003.png")
      "00000003.png/elsewhere"
    }

    (needed, _) = target.cut('/')
    io.remove("s/pictures/00000010.png")
    file_details.make_symlink(system.any_path(target), "s/pictures/00000010.png")

    untouched = io.list_names("s/pictures")
    attempt = run_command(command)
    expect attempt.exit_code == 1 and attempt.stdout == "" and attempt.stderr.contains("link")
    expect attempt.stderr.contains("00000010.png") and attempt.stderr.contains(needed)
    expect io.list_names("s/pictures") == untouched
  })
}

// The names that with_duplicates gives equal files, and one for frame 7, which is still to come.
table Name  | path: Str                       | frame: Int? {
  spare     | "/here/s/pictures/00000001.jpg" | 1
  second    | "/here/s/pictures/00000002.jpg" | 2
  third     | "/here/s/pictures/00000003.jpg" | 3
  fourth    | "/here/s/pictures/00000004.jpg" | 4
  uncounted | "/here/s/pictures/00000007.jpg" | 7
  mine      | "/here/s/pictures/mine.jpg"     | none
  outside   | "/here/elsewhere"               | none
}

data Merge { at: Name, to: Name, is_hard: Bool }
type Merges = List<Merge> where it.size <= 5

// A file goes by the name that it had at first.
type Entry = file(Name) | link(Name)

fn file_behind(entries: [Entry], name: Name) -> Name? {
  var at = name
  for _ in entries {
    match entries[Int(at)] {
      :file(first) => return first
      :link(next) => at = next
    }
  }

  none
}

test "however duplicates were merged, no survivor is lost, and only the links that matter are refused" (
  merges: Merges,
) with scenarios {
  command = each("record s --acknowledge", "resize s --capacity 2", "resize s --capacity 4")
  with_duplicates(() => {
    for name in [Name.uncounted, :mine] { io.save(system.any_path(name.path), "reef") }
    var entries = List.filled_by(Name.all.size, index => Entry.file(Name.all[index]))
    for Merge { at, to, is_hard } in merges {
      if at == to or (is_hard and entries[Int(to)] is :link(_)) { continue }
      (path, target) = (system.any_path(at.path), system.any_path(to.path))
      io.remove(path)
      if is_hard {
        file_details.make_hard_link(target, path)
      } else {
        file_details.make_symlink(target, path)
      }

      entries[Int(at)] = if is_hard { entries[Int(to)] } else { :link(to) }
    }

    survivors = [Name.second, :third, :fourth]
    is_whole = survivors.all(name => file_behind(entries, name) is not none)
    pairs = survivors.filter(name => entries[Int(name)] is :link(_)).flat_map(name => {
      Name.all
        .filter(other => other != name and other.frame is not none)
        .filter(other => file_behind(entries, other) == file_behind(entries, name))
        .map(other => [name, other].map(named => named.path.trim_prefix("/here/")))
    })

    untouched = files_below("s")
    attempt = run_command(command, input: stream(dive[4..]))
    expect (run_command("verify s").exit_code == 0) == is_whole
    if is_whole and pairs.is_empty() {
      expect attempt.exit_code == 0
    } else {
      expect attempt.exit_code == 1 and attempt.stdout == "" and files_below("s") == untouched
    }

    if is_whole and not pairs.is_empty() {
      expect attempt.stderr.contains("link")
      expect pairs.any(pair => pair.all(path => attempt.stderr.contains(path)))
    }
  })
}

fn pictures_refusal() -> CommandResult {
  refusal(
    "the link s/pictures dangles or leads out of s, so undo it and move the whole folder instead"
  )
}

test "resize doesn't cut the sample when the pictures are on another disk" with scenarios {
  with_setup(Setup { capacity: 2 }, () => {
    expect run_command("record s", input: "1 1 1\nA2 1 1\nB") == CommandResult {}
    io.rename("s/pictures", "elsewhere")
    file_details.make_symlink(system.any_path("/here/elsewhere"), "s/pictures")
    attempt = resize(1)
    expect saved_sample().plan.capacity == 2 and files_below("elsewhere").size == 2
    expect attempt == pictures_refusal()
  })
}

test "wherever pictures/ leads, a command does its whole job, or refuses and changes nothing"
    with scenarios {
  move = each(Move.all)
  counted = each(4, 0)
  (command, shots, setup) = each(
    ("record s --acknowledge", copy dive, Setup {}),
    ("resize s --capacity 2", copy dive[..counted], Setup { capacity: 2 }),
  )
  with_survey(() => {
    expect record(dive[..counted]) == CommandResult {}
    move_pictures(move)
    expect run_command("list s") == CommandResult { stdout: fair_list(dive[..counted]) }
    expect run_command("verify s").exit_code == if move.can_read or counted == 0 { 0 } else { 1 }

    untouched = main_host().edit_disk(disk => copy disk.files)
    attempt = run_command(command, input: stream(dive))
    if move.can_write {
      expect attempt.exit_code == 0 and files_below(move.folder) == fair_sample(shots, setup)
    } else {
      expect attempt == pictures_refusal()
      expect main_host().edit_disk(disk => copy disk.files) == untouched
    }
  })
}
