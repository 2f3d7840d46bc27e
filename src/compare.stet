// Compares two files byte for byte, in a fixed amount of memory.
import io

// How one file's contents stand to another's. `shorter` and `longer` both mean that the shorter
// file is the exact beginning of the longer.
pub type Relation = same | shorter | longer | different

pub type ChunkSize = Int where 1 <= it <= 1 << 20

pub fn compare(first: io.File, second: io.File, chunk_size: ChunkSize = 1 << 16) -> Relation {
  (first_size, second_size) = (first.size(), second.size())
  common = min(first_size, second_size)
  var at = 0
  while at < common {
    size = min(chunk_size, common - at)
    one = first.read_exact(at, size) else fail first.error(:changed)
    other = second.read_exact(at, size) else fail second.error(:changed)
    if one != other { return :different }
    at += size
  }

  if first_size == second_size {
    :same
  } else if first_size < second_size {
    :shorter
  } else {
    :longer
  }
}
