// What a rule's depth on a folder's unknown entry tells of the folder, and of the paths inside it.

part of ignore_list

// A path's names are those that lead to the list's folder, and then the rest.
proof fn names_split(folder: [u8], path: [u8]) {
  spec own = paths.prefix(folder)

  require own.is_prefix_of(path)

  claim path.parts('/') == paths.names_in(own) + path[own.size..].parts('/')

  if folder.size > 0 { parts_join(folder, '/', path[own.size..]) }
}

// A rule has a depth on the entry just if it settles the folder, and at most it names that entry.
pub proof fn IgnoreList.entry_depth(self, candidate: Rule, folder: [u8]) {
  spec prefix = paths.prefix(folder)
  claim @settles(candidate, folder) == (@depth_on(candidate, prefix, :any_entry) > 0)
  claim @depth_on(candidate, prefix, :any_entry) <= prefix.parts('/').size
  claim if candidate.is_exception and (@folder == folder or @could_name_inside(candidate, folder)) {
    @depth_on(candidate, prefix, :any_entry) == prefix.parts('/').size
  }

  own = paths.prefix(@folder)
  if own.is_prefix_of(prefix) {
    names_split(@folder, prefix)
    candidate.has_depth_if_it_settles(prefix[own.size..].parts('/'))
  }
}

// This is `Rule.closes_folders_inside`, for the prefixes of two folders.
pub proof fn IgnoreList.closes_folders_inside(self, candidate: Rule, prefix: [u8], inner: [u8]) {
  require not candidate.is_exception, @depth_on(candidate, prefix, :any_entry) > 0
  require prefix.size == 0 or prefix.last() == '/', prefix.is_prefix_of(inner)
  claim @depth_on(candidate, inner, :any_entry) > 0

  start = paths.prefix(@folder).size
  (near, far) = (prefix[start..], inner[start..])
  if near.size > 0 {
    parts_join(near[..near.size - 1], '/', [])
    parts_join(near[..near.size - 1], '/', far[near.size..])
  }

  // Having a depth on a folder's entry is the same as closing the folder.
  candidate.has_depth_if_it_settles(near.parts('/'))
  candidate.has_depth_if_it_settles(far.parts('/'))
  candidate.closes_folders_inside(paths.names_in(near), paths.names_in(far))
}

// Says that a path inside a folder does no better than the folder's unknown entry. Each exclusion
// is at least as deep on the path, and an exception is only deeper there if it names the entry.
pub spec fn IgnoreList.is_entry_best_case(self, folder: [u8], path: [u8], kind: Kind) -> Bool {
  prefix = paths.prefix(folder)
  every each in @rules {
    (on_entry, on_path) = (@depth_on(each, prefix, :any_entry), @depth_on(each, path, :known(kind)))
    if each.is_exception {
      on_entry == prefix.parts('/').size or on_path <= on_entry
    } else {
      on_path >= on_entry
    }
  }
}

// This is `Rule.entry_is_best_case`, for each rule and with depths from the top of the tree.
pub proof fn IgnoreList.entry_is_best_case(self, folder: [u8], path: [u8], kind: Kind) {
  require paths.is_inside(path, folder)
  require paths.prefix(@folder).is_prefix_of(paths.prefix(folder))
  claim @is_entry_best_case(folder, path, kind)

  (start, end) = (paths.prefix(@folder).size, paths.prefix(folder).size)
  between = paths.prefix(folder)[start..]
  names_split(@folder, paths.prefix(folder))
  if start < end { parts_join(folder[start..], '/', path[end..]) }

  (names, inside) = (between.parts('/'), path[start..].parts('/'))
  prove every each in @rules {
    (on_entry, on_path) =
      (each.relative_depth(names, :any_entry), each.relative_depth(inside, :known(kind)))
    if each.is_exception {
      on_entry == names.size or on_path <= on_entry
    } else {
      on_path >= on_entry
    }
  } by {
    each.entry_is_best_case(names, inside, kind)
  }
}

// Says that each rule is at least as deep on a folder's unknown entry as on the folder, and that an
// exception is only deeper if it could name something inside.
pub spec fn IgnoreList.is_entry_as_deep_as_folder(self, folder: [u8]) -> Bool {
  every each in @rules {
    on_entry = @depth_on(each, paths.prefix(folder), :any_entry)
    on_folder = @depth_on(each, folder, :known(:folder))
    on_entry >= on_folder
      and (not each.is_exception or @could_name_inside(each, folder) or on_entry == on_folder)
  }
}

// This is `Rule.entry_is_as_deep_as_folder`, for each rule and with depths from the top.
pub proof fn IgnoreList.entry_is_as_deep_as_folder(self, folder: [u8]) {
  require paths.is_inside(folder, @folder)
  claim @is_entry_as_deep_as_folder(folder)

  start = paths.prefix(@folder).size
  parts_join(folder[start..], '/', [])
  (names, above) = (paths.prefix(folder)[start..].parts('/'), folder[start..].parts('/'))
  prove every each in @rules {
    (on_entry, on_folder) =
      (each.relative_depth(names, :any_entry), each.relative_depth(above, :known(:folder)))
    on_entry >= on_folder
      and (not each.is_exception
        or syntax.line_could_name_inside(each.text, above)
        or on_entry == on_folder)
  } by {
    each.entry_is_as_deep_as_folder(names)
  }
}
