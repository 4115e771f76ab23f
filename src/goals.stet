// The one pass through a list, from its last rule to its first, that every question makes.

part of ignore_list

// What a pass is looking for, among the rules that match. Only `standing` uses a tally.
type Goal = as_deep_as(Int) | final | standing

spec fn IgnoreList.meets(
  self,
  goal: Goal,
  candidate: Rule,
  path: [u8],
  subject: Subject,
  tally: Tally,
) -> Bool {
  depth = @depth_on_subpath(candidate, path, subject)
  match goal {
    :as_deep_as(least) => depth >= max(least, 1)
    :final => candidate.is_final and depth > 0
    :standing => @stands(candidate, path, subject, tally)
  }
}

// Returns whether a rule that matches is the one, given the tally of the stronger ones.
inline fn Goal.is_met(self, candidate: Rule, depth: Int, tally: Tally) -> Bool {
  match self {
    :as_deep_as(least) => depth >= least
    :final => candidate.is_final
    :standing => not candidate.is_exception and depth > tally.deepest_exception
  }
}

// The index's inward rules are all exceptions, so a pass that has no use for those goes without.
inline fn Goal.scope(self, tally: Tally, greatest_depth: Int) -> Scope {
  wants_exceptions = match self {
    :as_deep_as(_) => true
    :final => false
    // Once an exception is as deep as any can be, more of them add nothing.
    :standing => tally.deepest_exception < greatest_depth
  }

  if wants_exceptions { :with_inward } else { :without_inward }
}

data Found { rule: read Rule, depth: Int }

// Returns the last rule that meets a goal, and only tries those that the index offers. The path is
// given from the list's folder.
inline fn IgnoreList.last_to_meet(
  self,
  goal: Goal,
  path: [u8],
  subject: Subject,
  edit tally: Tally,
) -> Found? {
  from self

  spec before = old tally
  claim if result is some(found) {
    @meets(goal, found.rule, path, subject, before)
      and found.depth == @depth_on_subpath(found.rule, path, subject)
      and any each in @rules { identical(each, found.rule) }
  }

  claim every each in @rules {
    if @meets(goal, each, path, subject, before) {
      result is some(found) and each.number <= found.rule.number
    }
  }

  claim if goal is :standing and result is none { @is_added(0, path, subject, before, tally) }

  names = names_of(path)
  present = marks.of_names(names)
  var search = @index.search(@rules, names, subject), end = @rules.size
  while end > 0 {
    decreases end
    invariant end <= @rules.size and index.misses_none(search, @rules, end, names, subject)
    invariant if goal is :standing { @is_added(end, path, subject, before, tally) }
    invariant every i in end..@rules.size { not @meets(goal, @rules[i], path, subject, before) }

    scope = goal.scope(tally, greatest_depth: @folder_depth + names.size)
    (start, stop) = index.last_span(edit search, end, scope)
    for at, each in reverse @rules[start..stop] {
      invariant if goal is :standing { @is_added(start + at, path, subject, before, tally) }
      invariant every i in start + at..@rules.size {
        not @meets(goal, @rules[i], path, subject, before)
      }

      // Most lines aren't final, and that's far quicker to tell than whether they match.
      if goal is :final and not each.is_final { continue }
      below = each.depth(names, present, subject)
      if below == 0 { continue }

      depth = @folder_depth + below
      if goal.is_met(each, depth, tally) { return Found { rule: each, depth } }
      if goal is :standing { tally.add(each.is_exception, depth) }
    }

    end = start
  }

  none
}

// Making room first saves growing the list, which would be a tenth of a short question's time.
fn names_of(path: [u8]) -> List<[u8]> {
  claim result == path.parts('/')

  var names = List<[u8]>()
  names.reserve(16)
  for name in path.split('/') { names.push(name) }

  names
}
