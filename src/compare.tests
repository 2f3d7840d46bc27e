import system { FakeDisk }

with Fs, Disk, FileInfo, FileControl = FakeDisk.new()

test "every pair of short files, with a chunk ending at each position" {
  texts: List<Text> = ["", "a", "b", "aa", "ab", "aba", "abb", "bba", "abab", "abaa"]
  for text in texts { Fs.files["file {text}"] = copy text.bytes }
  for one in texts {
    for other in texts {
      expected: Relation = match (other.starts_with(one), one.starts_with(other)) {
        (true, true) => :same
        (true, false) => :shorter
        (false, true) => :longer
        (false, false) => :different
      }

      (first, second) = (io.open("./file {one}"), io.open("./file {other}"))
      for chunk_size in 1..=5 { expect compare(first, second, chunk_size) == expected }
    }
  }
}
