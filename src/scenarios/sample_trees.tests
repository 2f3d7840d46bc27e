// Generated trees, and every pair of samples, against the model.
import server/scenarios
import /src/model { Answer, Tree }
import ./helpers/against_model { expect_decided_to_match_model, expect_to_match_model }
import ./helpers/machine { Layout }
import ./helpers/samples { SampleEntry, SamplePath, every_pair_of_samples, tree_of }

test "generated trees are poured as the model says" (
  incoming: List<(SamplePath, SampleEntry)>,
  existing: List<(SamplePath, SampleEntry)>,
  layout: Layout,
  ask: model.Ask,
  answer: Answer,
) with scenarios {
  trees = model.Trees { bob: tree_of(incoming), ann: tree_of(existing) }
  expect_to_match_model(trees, layout, ask, answer)
}

test "every sample meets every other, under each option and answer" with scenarios {
  set_time_limit(120s)
  var trees = model.Trees { bob: Tree(), ann: Tree() }
  for one in SampleEntry.all {
    model.add(edit trees.bob, "only bob/{one.name}", one.entry)
    model.add(edit trees.bob, "both/{one.name}/alone", one.entry)
    for other in SampleEntry.all {
      path = "both/{one.name}/on {other.name}.txt"
      model.add(edit trees.bob, path, one.entry)
      model.add(edit trees.ann, path, other.entry)
    }
  }

  expect_to_match_model(trees, each(Layout.all), each(model.Ask.all), each(Answer.all))
}

test "generated trees that change after a plan are poured as the model says" (
  incoming: List<(SamplePath, SampleEntry)>,
  existing: List<(SamplePath, SampleEntry)>,
  answers: [Answer?; 3],
  edits: List<(Bool, SamplePath, SampleEntry?)>,
  layout: Layout,
  ask: model.Ask,
) with scenarios {
  earlier = model.Trees { bob: tree_of(incoming), ann: tree_of(existing) }
  var now = copy earlier
  for (is_bobs, path, sample) in edits {
    edit tree = if is_bobs { now.bob } else { now.ann }
    model.change(edit tree, path.text, sample?.entry)
  }

  expect_decided_to_match_model(earlier, answers, now, layout, ask)
}

test "every sample meets every other under --decided, with each option and answer" with scenarios {
  set_time_limit(120s)
  trees = every_pair_of_samples()
  answers: List<Answer?> = [each(Answer.all), none]
  layout = each(Layout.one_disk, Layout.two_disks)
  order = if each(false, true) { answers.reversed() } else { answers }
  expect_decided_to_match_model(
    trees,
    order,
    trees,
    layout,
    each(model.Ask.nothing, model.Ask.extended),
  )
}

test "either side of every listed clash becomes each sample, or goes" with scenarios {
  set_time_limit(120s)
  earlier = every_pair_of_samples()
  var now = copy earlier
  edit tree = if each(false, true) { now.bob } else { now.ann }
  sample = SampleEntry.all.get(each(0..=SampleEntry.all.size))
  for path in tree.keys() {
    if path != "d" { model.change(edit tree, path, sample?.entry) }
  }

  answers = Answer.all.map(answer => some(answer))
  expect_decided_to_match_model(earlier, answers, now, :one_disk, :nothing)
}

// Most of these may exist, come in or be invented.
table SampleName | text: Str {
  free           | "new"
  plain          | "a"
  dotted         | "a.txt"
  for_bob        | "a (from bob)"
  for_ann        | "a (from ann)"
  aside          | "pour-aside~a"
  git            | ".git"
}

test "generated trees with chosen names are poured as the model says" (
  clashing: List<(SamplePath, SampleEntry, SampleEntry)>,
  alone: List<(Bool, SamplePath, SampleEntry)>,
  renames_source: [Bool; 2],
  names: [SampleName?; 3],
  layout: Layout,
) with scenarios {
  var trees = model.Trees { bob: Tree(), ann: Tree() }
  for (path, incoming, existing) in clashing {
    model.add(edit trees.bob, path.text, incoming.entry)
    model.add(edit trees.ann, path.text, existing.entry)
  }

  for (is_bobs, path, sample) in alone {
    edit tree = if is_bobs { trees.bob } else { trees.ann }
    model.add(edit tree, path.text, sample.entry)
  }

  answers = renames_source.map(is_source => {
    some(if is_source { Answer.rename_source } else { Answer.rename_target })
  })

  texts = names.map(name => name.map(sample => Text(sample.text)))
  expect_decided_to_match_model(trees, answers, trees, layout, :nothing, texts)
}

test "every sample meets every other with a chosen name, and a few names are used twice"
    with scenarios {
  set_time_limit(120s)
  trees = every_pair_of_samples()
  answers: List<Answer?> = [each(Answer.rename_source, Answer.rename_target)]
  names = List.filled_by(50, number => some("new {number}"))
  expect_decided_to_match_model(trees, answers, trees, each(Layout.all), :nothing, names)
}
