// Why gathering the roots neither loses one nor lists one twice.

part of problems

// How many of these positions hold the root.
spec fn times_among(root: Root, positions: [Size], roots: [Root]) -> Int {
  positions.count(at => at < roots.size and roots[at] == root)
}

pub spec fn Outline.times_listed(self, root: Root) -> Int {
  times_among(root, @positions, @all_roots)
}

// How many of the spare positions hold the root.
pub spec fn times_spare(root: Root, roots: [Root], needy: Set<Text>, idle_roots: Set<Size>) -> Int {
  range_list(0, roots.size)
    .count(at => roots[at] == root and is_spare(root, needy, idle_roots.has(Size(at))))
}

proof fn groups_keep_count(
  root: Root,
  wanted: [Size],
  labels: [Size],
  groups: Map<Size, List<Size>>,
  roots: [Root],
) {
  require every at in wanted { at < labels.size and groups.has(labels[at]) }
  require every label, group in groups { group == wanted.filter(at => labels[at] == label) }
  claim groups.values().sum(positions => times_among(root, positions, roots))
    == times_among(root, wanted, roots)

  first_groups_keep_count(root, wanted, labels, groups.keys(), groups.values(), roots, groups.size)
}

proof fn first_groups_keep_count(
  root: Root,
  wanted: [Size],
  labels: [Size],
  keys: [Size],
  groups: [List<Size>],
  roots: [Root],
  done: Int,
) {
  require every at in wanted { at < labels.size }
  require 0 <= done <= keys.size, keys.size == groups.size, keys.all_distinct(key => key)
  require every number, group in groups { group == wanted.filter(at => labels[at] == keys[number]) }
  claim groups[..done].sum(positions => times_among(root, positions, roots))
    == wanted.count(at => keys[..done].has(labels[at]) and at < roots.size and roots[at] == root)

  if done > 0 {
    last = done - 1
    first_groups_keep_count(root, wanted, labels, keys, groups, roots, last)
  }
}
