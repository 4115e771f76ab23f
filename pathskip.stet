// Decides which paths nested ignore lists exclude. The caller does all disk access.
//
// A path is given from the top of the tree, with one slash between its names, as in `src/main.c`.
// The top itself is the empty path.
//
// This file is the interface. The searches behind it, and the terms that its claims use, are in
// src/tree/. The promises that compare several calls are in proofs/.

part proofs/exceptions
part proofs/held_open
part proofs/list_files
part proofs/own_folders
part proofs/rules
part proofs/sealed_lists
part proofs/seals
part proofs/skipping
part proofs/sorted_keys
part proofs/tally
part src/tree/changes
part src/tree/lists_above
part src/tree/lists_within
part src/tree/outlook_terms
part src/tree/verdict_terms

// A panic would end the daemon, and anyone who shares a folder can write a list or name a file.
must only panic explicitly

import sorted { SortedMap }
import ./src/byte_map { ByteMap }
import ./src/ignore_list { IgnoreList, Line, Match, Tally }
import ./src/mistake { Refusal }
import ./src/paths { Kind, Subject }
import ./src/rule { Rule }
import ./src/syntax

// The ignore lists of one tree of folders.
pub type Tree {
  // Each list is kept under its folder's prefix.
  by_prefix: ByteMap<IgnoreList>,
  // The prefixes of the lists that have a live exception. They're sorted, so that those inside any
  // one folder are next to each other.
  with_exceptions: SortedMap<List<u8>, ()>,
  // The prefixes of the lists that have a final line, so that the others are only searched once.
  with_finals: ByteMap<()>,
  // The name of the list files, or nothing if the tree hasn't been given one.
  list_name: List<u8>,
  // The sorted prefixes of all the lists, since each has a list file. While there's no name there
  // are no list files, so it's empty, and costs nothing.
  all_if_named: SortedMap<List<u8>, ()>,
}
  claim every prefix, list in @lists() { prefix == paths.prefix(list.folder) }
  claim @with_exceptions.is_valid()
  claim @with_exceptions.size == count_with_exceptions(@lists())
  claim every prefix: List<u8> {
    @with_exceptions.has(prefix)
      == (@lists().get(prefix) is some(list) and list.has_live_exception())
  }

  claim every prefix: List<u8> {
    @with_finals.contents.has(prefix) == (@lists().get(prefix) is some(list) and list.has_final())
  }

  claim @list_name.size == 0 or (syntax.is_name(@list_name) and not @list_name.has('/'))
  claim @all_if_named.is_valid()
  claim @all_if_named.size == if @list_name.size == 0 { 0 } else { @lists().size() }
  claim every prefix: List<u8> {
    @all_if_named.has(prefix) == (@list_name.size > 0 and @lists().has(prefix))
  }

// The claims read the lists as a plain map, which they can loop over.
spec fn Tree.lists(self) -> SpecMap<List<u8>, IgnoreList> { @by_prefix.contents }

pub data Decision {
  is_included: Bool,
  // The line that decided. If none matches, or the path is an included list file, there's none.
  line: Line?,
  // A final line excludes the path, so no exception can bring it back.
  is_final: Bool = false,
}

pub data Outlook {
  is_safe_to_skip: Bool,
  // The line that excludes all of the folder's contents, or an exception that may include some. If
  // there's neither, or a list file in it is included despite that line, it's walked with no line.
  line: Line?,
  // A final line closes the folder, so no list in it can have anything included.
  is_sealed: Bool = false,
}

export fn Tree.new() -> Tree {
  claim result.lists().is_empty() and result.list_name.is_empty()

  Tree {
    by_prefix: ByteMap.new(),
    with_exceptions: SortedMap.new(),
    with_finals: ByteMap.new(),
    list_name: [],
    all_if_named: SortedMap.new(),
  }
}

// Gives a folder a list, in place of any that it had. `text` is the contents of an ignore file.
// If the call is refused, nothing changes.
export fn Tree.set_list(edit self, folder: [u8], text: [u8]) fails Refusal {
  claim never panics
  claim terminates

  // It's only refused for a bad path, or for its first bad line.
  claim succeeds == (syntax.is_path(folder) and syntax.first_bad_line(text) is none)
  claim if fails refusal {
    if syntax.is_path(folder) {
      refusal is :bad_line(line) and line.number == syntax.first_bad_line(text)
    } else {
      refusal is :bad_path
    }
  }

  // The list is taken whole, or not at all.
  claim if fails { identical(self, old self) }
  claim if succeeds {
    @lists().get(paths.prefix(folder)) is some(list)
      and list.folder == folder
      and ignore_list.are_lines_of(list.rules, syntax.lines_of(text))
  }

  claim @differs_only_at(folder, old self)

  check_path(folder)
  list = IgnoreList.parse(folder, text)
  prefix = paths.prefix_of(folder)
  if list.live_exception() is none {
    _ = @with_exceptions.remove(prefix)
  } else {
    add_key(edit @with_exceptions, prefix)
  }

  if list.has_final() { @with_finals.put(prefix, ()) } else { @with_finals.remove(prefix) }
  if not @list_name.is_empty() { add_key(edit @all_if_named, prefix) }
  proof one_list_changes_the_count(@by_prefix.contents, prefix, list)
  @by_prefix.put(prefix, list)
}

// Forgets a folder's list, if it has one. The lists of its subfolders stay.
export fn Tree.remove_list(edit self, folder: [u8]) fails Refusal {
  claim never panics
  claim terminates
  claim succeeds == syntax.is_path(folder)
  claim if fails { identical(self, old self) } else { not @lists().has(paths.prefix(folder)) }
  claim @differs_only_at(folder, old self)

  check_path(folder)
  prefix = paths.prefix_of(folder)
  proof a_removal_changes_the_count(@by_prefix.contents, prefix)
  @by_prefix.remove(prefix)
  @with_finals.remove(prefix)
  _ = @with_exceptions.remove(prefix)
  _ = @all_if_named.remove(prefix)
}

// Gives the name of the list files, such as `.syncignore`, in place of any that the tree had. While
// a folder has a list, the file of that name in it is included, unless a final line matches it. The
// empty name turns this off. If the call is refused, nothing changes.
export fn Tree.set_list_name(edit self, name: [u8]) fails Refusal {
  claim never panics
  claim terminates
  claim succeeds == (name.size == 0 or (syntax.is_name(name) and not name.has('/')))
  claim if fails refusal { refusal is :bad_path and identical(self, old self) }
  claim if succeeds {
    @list_name == name and identical(@lists(), (old self).lists())
  }

  if name.has('/') { fail :bad_path }
  check_path(name)
  @list_name = name
  @all_if_named = if name.is_empty() { SortedMap.new() } else { sorted_prefixes(@by_prefix) }
}

// Says whether a path is included, and which line decided that.
// In pathskip_TRY, ask with NULL for the heap, and never with the tree's.
export fn Tree.decide(self, path: [u8], kind: Kind) -> Decision fails Refusal {
  from self
  claim never panics
  claim terminates
  claim succeeds == syntax.is_path(path)

  // Nothing is excluded without a line.
  claim if succeeds and result.line is none { result.is_included }

  // The cited line is in a list above the path, matches it, and gives the verdict.
  claim if succeeds and result.line is some(line) {
    @gives_verdict(line, result.is_included, path, kind)
  }

  // A path that a final line matches is excluded, and only such a verdict is called final.
  claim if succeeds { result.is_final == @has_final(path, :known(kind)) }
  claim if succeeds and result.is_final {
    not result.is_included
      and result.line is some(line)
      and @is_chosen_final(line, path, :known(kind))
  }

  // Any other list file is included, with no line.
  claim if succeeds and not result.is_final and @has_list_file(path, kind) {
    result.is_included and result.line is none
  }

  // Any other path is excluded just if an exclusion isn't undone, and the strongest such is cited.
  claim if succeeds and not result.is_final and not @has_list_file(path, kind) {
    if result.is_included {
      @is_all_undone(path, :known(kind))
    } else {
      result.line is some(line) and @is_strongest_standing(line, path, :known(kind))
    }
  }

  // An included path cites the strongest exception that undoes an exclusion. If there's nothing to
  // undo, it cites the strongest line that matches.
  claim if succeeds and result.is_included and not @has_list_file(path, kind) {
    if @has_exclusion(path, :known(kind)) {
      result.line is some(line) and @is_strongest_to_undo(line, path, :known(kind))
    } else {
      @is_strongest_to_match(result.line, path, kind)
    }
  }

  check_path(path)
  proof matching_lines_have_depth(self, path, kind)
  if @final_line(path, :known(kind)) is some(line) {
    return Decision { is_included: false, line, is_final: true }
  }

  if @is_list_file(path, kind) { return Decision { is_included: true, line: none } }

  var tally = Tally {}
  if @standing_exclusion(path, :known(kind), edit tally) is some(line) {
    return Decision { is_included: false, line }
  }

  if tally.deepest_exception == 0 { return Decision { is_included: true, line: none } }

  // Any exception that undoes an exclusion is deep enough for the shallowest.
  strongest = @strongest_match(path, :known(kind), tally.shallowest_exclusion)
  proof the_match_undoes(self, tally, strongest, path, :known(kind))
  Decision { is_included: true, line: strongest?.line }
}

// Says whether everything below a folder is sure to be excluded, so that it needn't be walked.
// This goes by the lists that the tree has, so set the folder's own list first, unless the folder
// is sealed without it.
// In pathskip_TRY, ask with NULL for the heap, and never with the tree's.
export fn Tree.look_below(self, folder: [u8]) -> Outlook fails Refusal {
  from self
  claim never panics
  claim terminates
  claim succeeds == syntax.is_path(folder)

  // A folder that a final line closes is sealed, and is always safe to skip.
  claim if succeeds { result.is_sealed == @is_sealed(paths.prefix(folder)) }
  claim if succeeds and result.is_sealed {
    result.is_safe_to_skip
      and result.line is some(line)
      and @is_chosen_final(line, paths.prefix(folder), :any_entry)
  }

  claim if succeeds and result.is_safe_to_skip and not result.is_sealed {
    result.line is some(line)
      and @is_closed_by(line, folder)
      and not @has_list_file_within(paths.prefix(folder))
  }

  // A folder is only walked for a reason: an exception holds it open, nothing excludes it all, or
  // a list file in it is included though a line closes it.
  claim if succeeds and not result.is_safe_to_skip {
    if result.line is some(line) {
      @is_held_open_by(line, folder)
    } else {
      not @has_exception_within(paths.prefix(folder))
        and (@is_unsettled(folder) or @is_held_open_by_a_list_file(folder))
    }
  }

  check_path(folder)
  prefix = paths.prefix_of(folder)
  proof entry_depths(self, folder)
  if @final_line(prefix, :any_entry) is some(line) {
    return Outlook { is_safe_to_skip: true, line, is_sealed: true }
  }

  if @exception_within(prefix) is some(line) { return Outlook { is_safe_to_skip: false, line } }

  // Nearly always the strongest line settles it: an exclusion can't be undone, and an exception
  // that's deeper than the folder undoes them all.
  strongest = @strongest_match(prefix, :any_entry, least: 0)
    else return Outlook { is_safe_to_skip: false, line: none }
  if not strongest.is_exception {
    prove @is_strongest_standing(strongest.line, prefix, :any_entry)
    prove not @is_all_undone(prefix, :any_entry)
    return @outlook_if_closed(prefix, strongest.line)
  }

  if strongest.depth > paths.depth_of(prefix) {
    return Outlook { is_safe_to_skip: false, line: strongest.line }
  }

  var tally = Tally {}
  if @standing_exclusion(prefix, :any_entry, edit tally) is some(line) {
    return @outlook_if_closed(prefix, line)
  }

  // An exception that's too shallow for one of the exclusions isn't what holds the folder open.
  holding = @strongest_match(prefix, :any_entry, tally.deepest_exclusion)
  proof the_match_holds_open(self, tally, holding, prefix)
  Outlook { is_safe_to_skip: false, line: holding?.line }
}

// Returns a sentence about a refusal, for a log.
export fn explain(refusal: Refusal) -> Text {
  claim never panics
  claim terminates

  match refusal {
    :bad_path => "a name in the path is empty, is . or .., or has a zero byte"
    :bad_line(line) => "line {line.number}: {line.mistake.message}"
  }
}

fn check_path(path: [u8]) fails Refusal {
  if not paths.is_valid(path) { fail :bad_path }
}
