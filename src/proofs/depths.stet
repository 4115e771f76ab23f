// A rule's depth on a path is that of the deepest thing that it names there.

part of ignore_list

proof fn line_depth_is_deepest_named(line: [u8], names: [[u8]], is_folder: Bool, other: Int) {
  spec depth = syntax.line_depth(line, names, is_folder)
  claim if depth > 0 {
    syntax.line_names(line, names[..depth], depth < names.size or is_folder)
  }

  claim if depth < other <= names.size {
    not syntax.line_names(line, names[..other], other < names.size or is_folder)
  }

  decreases names.size

  if names.size > 0 {
    line_depth_is_deepest_named(line, names[..names.size - 1], true, other)
  }
}

pub proof fn IgnoreList.depth_is_deepest_named(
  self,
  candidate: Rule,
  path: [u8],
  kind: Kind,
  other: Int,
) {
  spec depth = @depth_on(candidate, path, :known(kind))
  claim depth == 0 or @names_at(candidate, path, kind, depth)
  claim if @names_at(candidate, path, kind, other) { other <= depth }

  if paths.is_inside(path, @folder) {
    names_split(@folder, path)
    names = path[paths.prefix(@folder).size..].parts('/')
    line_depth_is_deepest_named(candidate.text, names, kind is :folder, other - @folder_depth)
  }
}

pub proof fn IgnoreList.is_as_deep_inside(self, candidate: Rule, path: [u8], kind: Kind, end: Int) {
  require 0 <= end < path.size, path[end] == '/'
  claim @depth_on(candidate, path[..end], :known(:folder))
    <= @depth_on(candidate, path, :known(kind))

  depth = @depth_on(candidate, path[..end], :known(:folder))
  names_at_carries_over(self, candidate, path, kind, end, depth)
  @depth_is_deepest_named(candidate, path[..end], :folder, depth)
  @depth_is_deepest_named(candidate, path, kind, depth)
}

proof fn names_at_carries_over(
  list: IgnoreList,
  candidate: Rule,
  path: [u8],
  kind: Kind,
  end: Int,
  depth: Int,
) {
  require 0 <= end < path.size, path[end] == '/'
  claim if paths.is_inside(path[..end], list.folder) and depth <= path[..end].parts('/').size {
    list.names_at(candidate, path[..end], :folder, depth)
      == list.names_at(candidate, path, kind, depth)
  }

  parts_join(path[..end], '/', path[end + 1..])
}

// Gives the size of the first `count` names in a path, with the slashes between them.
pub spec fn size_of_names(path: [u8], count: Int) -> Int {
  decreases path.size

  end = path.find_or_end('/')
  if count <= 1 or end == path.size {
    end
  } else {
    end + 1 + size_of_names(path[end + 1..], count - 1)
  }
}

proof fn names_end_at_a_slash(path: [u8], count: Int) {
  require 0 < count < path.parts('/').size

  spec end = size_of_names(path, count)
  claim 0 <= end < path.size and path[end] == '/' and path[..end].parts('/').size == count

  decreases path.size

  first = path.find_or_end('/')
  if count > 1 { names_end_at_a_slash(path[first + 1..], count - 1) }
}

// A rule that matches a path without naming it is just as deep on the folder that it does name.
pub proof fn IgnoreList.names_a_folder_above(self, candidate: Rule, path: [u8], kind: Kind) {
  spec depth = @depth_on(candidate, path, :known(kind))
  spec end = size_of_names(path, depth)

  require syntax.is_path(path), 0 < depth < path.parts('/').size

  claim 0 <= end < path.size and path[end] == '/'
  claim @depth_on(candidate, path[..end], :known(:folder)) == depth

  names_end_at_a_slash(path, depth)
  @depth_is_deepest_named(candidate, path, kind, depth)
  own = paths.prefix(@folder)
  if end < own.size {
    prove own[..end] + ['/'] + own[end + 1..] == own and own[..end] == path[..end]
  }

  prove path[..end] + ['/'] + path[end + 1..] == path
  if end == own.size { names_split(@folder, path[..end]) }
}
