// Works out what belongs in the decision list after a merge.
import ./decisions { Decision, Line }
import ./trees { split_path }

pub type Revision {
  lines: List<Line>,                // the list as the user left it, and then each new clash
  positions: Map<Text, Size>,       // where each path's line is
  fates: Map<Text, Fate> = Map(),   // for each listed path that was found to clash
  entered: Set<Text> = Set(),       // the folders whose entries were all tried
  out_of_reach: Set<Text> = Set(),  // the other paths that failed
}

type Fate = stays | applied

// Without --decided, there are no lines to start with.
pub fn Revision.new(take lines: List<Line>) -> Revision {
  var positions = Map<Text, Size>()
  for position, line in lines {
    if line.decision is some(decision) { positions[decision.path] = position }
  }

  Revision { lines, positions }
}

// Returns what the user wrote about `path`.
pub fn Revision.decision_about(self, path: Str) -> Decision? {
  @lines[try @positions.get(path)].decision
}

// Writes a clash's line afresh, in the place of the one that it had, or else at the end.
pub fn Revision.list(edit self, take decision: Decision, remark: Str) {
  @fates[decision.path] = :stays
  line = decision.line(remark)
  if @positions.get(decision.path) is some(at) { @lines[at] = line } else { @lines.push(line) }
}

pub fn Revision.note_applied(edit self, path: Str) { @fates[path] = :applied }
pub fn Revision.note_refused(edit self, path: Str) { @fates[path] = :stays }
pub fn Revision.note_entered(edit self, folder: Str) { @entered.add(folder) }

// A folder can still fail after its entries were tried, but that keeps none of them out of reach.
pub fn Revision.note_failed(edit self, path: Str) {
  if not @entered.has(path) { @out_of_reach.add(path) }
}

// Returns the listed paths that no longer clash, in the list's order.
pub fn Revision.obsolete_paths(self) -> List<Text> {
  @positions.keys().filter(path => not @fates.has(path) and not @is_out_of_reach(path))
}

// Returns all the lines but those that were applied or are obsolete.
pub fn Revision.lines_left(self) -> List<Line> {
  @lines.filter(line => {
    decision = line.decision else return true
    fate = @fates.get(decision.path) else return @is_out_of_reach(decision.path)
    fate is :stays
  })
}

fn Revision.is_out_of_reach(self, path: Str) -> Bool {
  var rest = path
  while not @out_of_reach.has(rest) {
    if rest.is_empty() { return false }
    rest = split_path(rest).0
  }

  true
}
