// Compares two files byte for byte, in a fixed amount of memory.
import io

// How one file's contents stand to another's. `shorter` and `longer` both mean that the shorter
// file is the exact beginning of the longer.
pub type Relation = same | shorter | longer | different

pub type ChunkSize = Int where 1 <= it <= 1 << 20

pub spec fn relation_of(first: [u8], second: [u8]) -> Relation {
  if first == second { return :same }
  if second.starts_with(first) { return :shorter }
  if first.starts_with(second) { :longer } else { :different }
}

pub fn compare(first: io.File, second: io.File, chunk_size: ChunkSize = 1 << 16) -> Relation {
  // The answer is right for whatever the two files hold, if nobody changes them meanwhile.
  claim never uses files except [files.read]
  claim every a: List<u8> {
    every b: List<u8> {
      if succeeds and io.holds(first.name, a) and io.holds(second.name, b) {
        result == relation_of(a, b)
      }
    }
  }

  (first_size, second_size) = (first.size(), second.size())
  common = min(first_size, second_size)
  var at = 0
  while at < common {
    invariant 0 <= at <= common
    invariant every a: List<u8> {
      every b: List<u8> {
        if io.holds(first.name, a) and io.holds(second.name, b) {
          a.size == first_size and b.size == second_size and a[..at] == b[..at]
        }
      }
    }

    size = min(chunk_size, common - at)
    one = first.read_exact(at, size) else fail first.error(:changed)
    other = second.read_exact(at, size) else fail second.error(:changed)
    if one != other { return :different }
    at += size
  }

  if first_size == second_size {
    :same
  } else if first_size < second_size {
    :shorter
  } else {
    :longer
  }
}
