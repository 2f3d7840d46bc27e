// Sorts a clash, which is one name that both trees use for anything but two folders to merge.
import file_details
import io
import system { FileKind }
import ./compare { Relation, compare }
import ./trees { Place, Side }

pub type Clash =
  | identical
  | extended(longer: Side)
  | divergent
  | different_kinds(source: FileKind, target: FileKind)
  | repositories  // Two .git folders, of which the source's has something of its own.

// What two files that hold these bytes are, in the words of the spec.
spec fn is_clash_of(clash: Clash, source: [u8], target: [u8]) -> Bool {
  match clash {
    :identical => source == target
    :extended(:source) => source.size > target.size and source.starts_with(target)
    :extended(:target) => target.size > source.size and target.starts_with(source)
    :divergent => not source.starts_with(target) and not target.starts_with(source)
    :different_kinds(_, _) | :repositories => false
  }
}

pub fn examine(incoming: Place, existing: Place) -> Clash {
  // Two files are sorted by what they really hold, if nobody changes them meanwhile.
  claim never uses files except [files.read]
  claim every a: List<u8> {
    every b: List<u8> {
      if succeeds
          and (every Place.existing(_) returned stat { stat.kind is :file })
          and io.holds(incoming.folder.name_of(incoming.name), a)
          and io.holds(existing.folder.name_of(existing.name), b) {
        is_clash_of(result, a, b)
      }
    }
  }

  // The two differ in kind exactly if the disk said so, and only files can extend each other.
  claim if succeeds {
    any Place.existing(one) returned first {
      any Place.existing(other) returned second {
        one.is_at(incoming.folder.name, incoming.name)
          and other.is_at(existing.folder.name, existing.name)
          and (result is :different_kinds(_, _)) == (first.kind != second.kind)
          and (result is not :extended(_) or first.kind is :file)
          and (result is not :identical or first.kind is :file | :link)
      }
    }
  }

  // Two links are identical exactly if they have the same text.
  claim if succeeds and (every Place.existing(_) returned stat { stat.kind is :link }) {
    any link_text(one) returned first {
      any link_text(other) returned second {
        one.is_at(incoming.folder.name, incoming.name)
          and other.is_at(existing.folder.name, existing.name)
          and (result is :identical) == (first == second)
      }
    }
  }

  (source, target) = (incoming.existing().kind, existing.existing().kind)
  if source != target { return :different_kinds(source, target) }

  match relate(incoming, existing, source) {
    :same => :identical
    :shorter => :extended(:target)
    :longer => :extended(:source)
    :different => :divergent
  }
}

// Whether `keeper` has all that `spare` has, whole or as its exact beginning.
pub fn is_covered(spare: Place, keeper: Place) -> Bool {
  // If either is a file, then the one really begins with the other.
  claim never uses files except [files.read]
  claim every a: List<u8> {
    every b: List<u8> {
      if succeeds
          and result
          and (any Place.existing(_) returned stat { stat.kind is :file })
          and io.holds(spare.folder.name_of(spare.name), a)
          and io.holds(keeper.folder.name_of(keeper.name), b) {
        b.starts_with(a)
      }
    }
  }

  examine(spare, keeper) is :identical | :extended(:target)
}

// Compares two entries of one kind. A link whose text continues another's leads somewhere else, so
// it doesn't extend it. Pipes, sockets and devices are never opened, and never count as the same.
fn relate(first: Place, second: Place, kind: FileKind) -> Relation {
  match kind {
    :file => compare(first.folder.open(first.name), second.folder.open(second.name))
    :link if link_text(first) == link_text(second) => :same
    else => :different
  }
}

pub fn link_text(link: Place) -> List<u8> { file_details.link_target_in(link.folder, link.name) }

pub fn Clash.describe(self) -> Text {
  match self {
    :identical => "identical"
    :extended(longer) => "extended, and the {longer.name}'s is longer"
    :divergent => "divergent"
    :different_kinds(source, target) => {
      "a {noun(source)} in the source, a {noun(target)} in the target"
    }
    :repositories => "two repositories"
  }
}

table noun(kind: FileKind) -> Str {
  :file         => "file"
  :folder       => "folder"
  :link         => "link"
  :pipe         => "named pipe"
  :socket       => "socket"
  :char_device  => "character device"
  :block_device => "block device"
  :unknown      => "file of an unknown kind"
}
