// The manifest is one file that holds the plan, the counts and the selection. It's replaced whole,
// so the three always agree, and a reader needs no lock.
import bytes
import crc
import error
import io
import ./bands { Picture }
import ./samples { Sample }

const crc_size = 4

pub fn exists_in(folder: Path) -> Bool { io.exists(path_in(folder)) }

pub fn check_exists(folder: Path) {
  if not exists_in(folder) { fail error.other("there's no survey in {folder.display()}") }
}

pub fn load(folder: Path) -> Sample {
  claim if succeeds {
    any io.read(path, _) returned contents {
      path == path_in(folder) and decode(contents) == result
    }
  }

  check_exists(folder)
  decode(io.read(path_in(folder)))
    else fail error.other("the manifest in {folder.display()} is damaged")
}

pub fn save(folder: Path, sample: Sample) {
  claim if succeeds { io.save(durable: true) returned _ }
  claim before io.save(path, contents, _) { path == path_in(folder) and contents == encode(sample) }

  io.save(path_in(folder), encode(sample))
}

fn path_in(folder: Path) -> Path { "{folder}/manifest" }

fn encode(sample: Sample) -> List<u8> {
  var contents = bytes.encode(sample)
  contents.put_be32(crc.crc32c(0, contents))
  contents
}

pub fn decode(contents: [u8]) -> Sample? {
  body = try contents.slice(0, contents.size - crc_size)
  if contents.be32(body.size) != crc.crc32c(0, body) { return none }
  bytes.try_decode<Sample>(body)
}

// So a restart goes on from exactly the sample that was saved.
pub proof fn reads_back(sample: Sample) {
  claim decode(encode(sample)) == sample
  claim every stream: [Picture] {
    decode(encode(sample)) is some(loaded)
      and loaded.is_sample_of(stream) == sample.is_sample_of(stream)
  }
}
