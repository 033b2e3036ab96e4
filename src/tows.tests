// Made-up tows for the tests, and a plain model of what should survive one. The model is written
// from README.md, and calls none of the program's code.
import codec
import sha256

pub data Shot { frame: Int, meters: Int, contents: Text }

// Each picture has other contents, and another size, than its neighbors.
pub fn tow(depths: [Int]) -> List<Shot> {
  List.filled_by(depths.size, index => {
    Shot {
      frame: index + 1,
      meters: depths[index],
      contents: "<{index + 1}>".repeat(1 + index % 3),
    }
  })
}

pub fn stream(shots: [Shot]) -> Text {
  shots.map(shot => "{shot.frame} {shot.meters} {shot.contents.size}\n{shot.contents}").join("")
}

// The files that a survey with seed 7 and bands of 5 m should have, by name.
pub fn fair_sample(shots: [Shot], capacity: Int) -> Map<Text, Text> {
  by_band = shots.group_by(shot => shot.meters.floor_div(5))
  var files = Map<Text, Text>()
  for _, in_band in by_band {
    ranked = in_band.sorted_by(shot => codec.hex(sha256.sha256("7:{shot.frame}")))
    for shot in ranked.first_items(capacity / by_band.size) {
      files["{shot.frame.zero_pad(8)}.jpg"] = shot.contents
    }
  }

  files
}
