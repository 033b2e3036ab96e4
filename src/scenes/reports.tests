// What `report` and `list` print.
import server/scenarios { CommandResult, power_loss, run_command }
import ../tows { Setup, Shot, fair_list, fair_report, fair_sample, tow, tow_in_mm, tow_of_readings }
import ./helpers {
  RoomForAll, record, single_spaced, stored_files, with_machine, with_setup, with_survey,
}

test "a survey that has seen nothing has an empty report" with scenarios {
  with_survey(() => {
    stdout = "seed 7, capacity 4: 0 seen, 0 kept\ndepth (m)  seen  kept  each represents\n"
    expect run_command("report s") == CommandResult { stdout }
  })
}

test "report and list say how many pictures each survivor represents, after a restart"
    with scenarios {
  shots = tow([7, 2, 1, 3, 4, -1])
  with_machine(() => {
    expect run_command("init s --seed 7 --capacity 10 --extension png") == CommandResult {}
    expect record(shots[..4]) == CommandResult {}
    power_loss()
    expect record(shots) == CommandResult {}
    expect run_command("report s").stdout == """
      seed 7, capacity 10: 6 seen, 5 kept
      depth (m)  seen  kept  each represents
      -5 to 0       1     1                1
      0 to 5        4     3         1.333333
      5 to 10       1     1                1

      """
    expect run_command("list s").stdout == """
      file,frame,depth_m,band_from_m,band_to_m,band_seen,band_kept,represents
      00000006.png,6,-1,-5,0,1,1,1
      00000002.png,2,2,0,5,4,3,1.333333
      00000003.png,3,1,0,5,4,3,1.333333
      00000004.png,4,3,0,5,4,3,1.333333
      00000001.png,1,7,5,10,1,1,1

      """
  })
}

test "borders and depths are printed to the millimeter" with scenarios {
  with_machine(() => {
    expect run_command("init s --seed 7 --capacity 10 --band-width 0.375") == CommandResult {}
    input = "1 0.374 0\n2 0.375 0\n3 -0.001 0\n4 11000 0\n5 -11000 0\n6 0.050 0\n"
    expect run_command("record s", input) == CommandResult {}
    expect run_command("report s").stdout == """
      seed 7, capacity 10: 6 seen, 6 kept
      depth (m)                seen  kept  each represents
      -11000.25 to -10999.875     1     1                1
      -0.375 to 0                 1     1                1
      0 to 0.375                  2     2                1
      0.375 to 0.75               1     1                1
      10999.875 to 11000.25       1     1                1

      """
    expect run_command("list s").stdout == """
      file,frame,depth_m,band_from_m,band_to_m,band_seen,band_kept,represents
      00000005.jpg,5,-11000,-11000.25,-10999.875,1,1,1
      00000003.jpg,3,-0.001,-0.375,0,1,1,1
      00000001.jpg,1,0.374,0,0.375,2,2,1
      00000006.jpg,6,0.05,0,0.375,2,2,1
      00000002.jpg,2,0.375,0.375,0.75,1,1,1
      00000004.jpg,4,11000,10999.875,11000.25,1,1,1

      """
  })
}

// A depth is drawn by its place in one of four bands, so that bands of any height fill up, and
// their borders are hit.
data Spot { band: NearBand, place: Place }
type NearBand = Int where -1 <= it <= 2
type Place = top | bottom | inside(u32)
type BandHeight = Int where 1 <= it <= 11_000_000 / 3

fn Spot.depth_mm(self, band_mm: Int) -> Int {
  below_top = match @place {
    :top => 0
    :bottom => band_mm - 1
    :inside(offset) => Int(offset) % band_mm
  }

  @band * band_mm + below_top
}

fn expect_model_after_restart(shots: [Shot], setup: Setup) {
  expect record(shots[..shots.size / 3]) == CommandResult {}
  power_loss()
  expect record(shots) == CommandResult {}
  expect stored_files() == fair_sample(shots, setup)
  expect run_command("list s") == CommandResult { stdout: fair_list(shots, setup) }
  expect single_spaced(run_command("report s").stdout) == fair_report(shots, setup)
  expect run_command("verify s").exit_code == 0
}

test "for any plan, the files, the list and the report match the model after a restart" (
  seed: u64,
  capacity: RoomForAll,
  band_mm: BandHeight,
  spots: List<Spot>,
) with scenarios {
  setup = Setup { seed, capacity, band_mm, extension: "cr2" }
  depths = spots.map(spot => spot.depth_mm(band_mm))
  shots = tow_in_mm(depths + depths.reversed())
  with_setup(setup, () => expect_model_after_restart(shots, setup))
}

test "the files, the list and the report match the model with any limits, fill or missing depths" (
  seed: u64,
  capacity: RoomForAll,
  band_mm: BandHeight,
  limits: (Spot?, Spot?),
  fills: Bool,
  spots: List<Spot?>,
) with scenarios {
  (min_mm, max_mm) = (limits.0?.depth_mm(band_mm), limits.1?.depth_mm(band_mm))
  setup = Setup { seed, capacity, band_mm, min_mm, max_mm, fills }
  depths = (spots + [limits.0, limits.1] + spots).map(spot => spot?.depth_mm(band_mm))
  shots = tow_of_readings(depths)
  with_machine(() => {
    attempt = run_command("init s {setup.options()}")
    if min_mm is some(minimum) and max_mm is some(maximum) and minimum >= maximum {
      expect attempt.exit_code == 2
    } else {
      expect attempt == CommandResult {}
      expect_model_after_restart(shots, setup)
    }
  })
}
