// Where each student stands: the class that they have, and the test on which they wait for one.
// It's worked out from the tests at each request, so it can't fall out of step with them.
import json { Json }
import server/members
import server/store
import ./ability { Percent }
import ./attempt { Attempt }
import ./paging { Page, Wanted }
import ./state { State }

// Which tests are looked at: those of enabled accounts that weren't begun before `since`.
pub data Scope { disabled: Set<Text>, since: Moment? }

pub fn Scope.of(people: members.Members, since: Moment? = none) -> Scope {
  disabled = people.list().items.filter(member => member.disabled).map(member => member.id)
  Scope { disabled: Set.of(disabled), since }
}

// Leaves out no account and no intake.
pub fn Scope.everyone() -> Scope { Scope { disabled: Set(), since: none } }

fn Scope.counts(self, attempt: Attempt) -> Bool {
  if attempt.status is :asking(_) | :canceled(_) { return false }
  if @since is some(moment) and attempt.started < moment { return false }
  not @disabled.has(attempt.student)
}

fn Scope.counts_as_placed(self, attempt: Attempt) -> Bool {
  attempt.status.class() is not none and @counts(attempt)
}

// A test that's short of a minimum can never give a class, so it takes no earlier test's place.
fn Scope.counts_as_complete(self, attempt: Attempt) -> Bool {
  @counts(attempt) and (attempt.status.class() is not none or attempt.awaits_placement())
}

// Which match a search returns, if there are several.
type Match = oldest | newest

// Searches the student's tests that began after `id`. Ids are in the order that the tests began.
fn newer_test(
  state: State,
  student: Str,
  id: Str,
  which: Match,
  matches: pure fn(Attempt) -> Bool,
) -> Text? {
  claim if result is some(found) {
    found > id
      and state.attempts.row(found) is some(other)
      and other.student == student
      and matches(other)
  }

  claim if result is none {
    every newer: Text {
      if newer > id and state.attempts.row(newer) is some(other) and other.student == student {
        not matches(other)
      }
    }
  }

  retakes = state.attempts.all_with_key(it => it.student, student).after(id)
  prove every newer: Text {
    if newer > id and state.attempts.row(newer) is some(other) and other.student == student {
      retakes.plan.rows.get(newer) == other
    }
  }

  rows = if which == :newest { retakes.reversed() } else { retakes }
  for row in rows {
    invariant every newer: Text {
      if newer > id
          and state.attempts.row(newer) is some(other)
          and other.student == student
          and matches(other) {
        _rest.rows_left().has(newer)
      }
    }

    if row.read(matches) { return row.key() }
  }

  none
}

// Returns the test that gives the student their class, if they have one and it's newer than
// `after`.
pub fn newest_with_class(state: State, scope: Scope, student: Str, after: Str = "") -> Text? {
  newer_test(state, student, after, :newest, it => scope.counts_as_placed(it))
}

pub fn is_waiting_on(state: State, scope: Scope, id: Str, attempt: Attempt) -> Bool {
  attempt.status is :needs_teacher(_)
    and scope.counts(attempt)
    and newer_test(state, attempt.student, id, :oldest, it => scope.counts_as_complete(it)) is none
}

spec fn is_in_scope(scope: Scope, attempt: Attempt) -> Bool {
  not scope.disabled.has(attempt.student)
    and if scope.since is some(moment) { attempt.started >= moment }
}

spec fn gives_class(scope: Scope, attempt: Attempt) -> Bool {
  attempt.status is :placed(_) | :placed_by_teacher(_, _) and is_in_scope(scope, attempt)
}

spec fn could_be_placed(scope: Scope, attempt: Attempt) -> Bool {
  attempt.status is :needs_teacher(_) and not attempt.fell_short() and is_in_scope(scope, attempt)
}

// Returns none unless this is the test that gives its student their class.
fn class_given_by(state: State, scope: Scope, id: Str, attempt: Attempt) -> Text? {
  claim (result is not none)
    == (gives_class(scope, attempt) and every newer: Text {
      if newer > id
          and state.attempts.row(newer) is some(other)
          and other.student == attempt.student {
        not gives_class(scope, other)
      }
    })

  claim if result is not none { result == attempt.class_name() }

  if not scope.counts_as_placed(attempt) { return none }

  // The lists ask this of every test. Any newer class settles it, and stopping at the oldest keeps
  // that to one pass over a student's tests, however many retakes there are.
  newer = newer_test(state, attempt.student, id, :oldest, it => scope.counts_as_placed(it))
  if newer is none { attempt.class_name() } else { none }
}

fn current_class(state: State, scope: Scope, student: Str) -> Text? {
  id = try newest_with_class(state, scope, student)
  try state.attempts.read(id, attempt => attempt.class_name())
}

pub data Suggestion {
  test_id: Text,
  student_id: Text,
  class: Text,
  percent: Percent,
  current_class: Text?,
}

fn suggestion_for(state: State, scope: Scope, id: Str, attempt: Attempt) -> Suggestion? {
  // A test that's short of a minimum is never suggested. Any other loses its suggestion only to a
  // newer one that has a class, or could be given one.
  claim (result is not none)
    == (could_be_placed(scope, attempt) and every newer: Text {
      if newer > id
          and state.attempts.row(newer) is some(other)
          and other.student == attempt.student {
        not gives_class(scope, other) and not could_be_placed(scope, other)
      }
    })

  if not attempt.awaits_placement() or not is_waiting_on(state, scope, id, attempt) { return none }

  likeliest = attempt.estimate.likeliest_class()
  Suggestion {
    test_id: id,
    student_id: attempt.student,
    class: attempt.plan.classes[likeliest],
    percent: attempt.estimate.class_percents[likeliest],
    current_class: current_class(state, scope, attempt.student),
  }
}

pub fn suggestions(
  state: State,
  scope: Scope,
  min_percent: Percent,
  wanted: Wanted,
) -> Page<Suggestion> {
  Page.of(state.attempts.all().page(wanted.from, wanted.limit, (id, attempt) => {
    suggestion = try suggestion_for(state, scope, id, attempt)
    if suggestion.percent >= min_percent { some(suggestion) } else { none }
  }))
}

// Of a student's tests, at most one puts them on a list. Cutting it into pages is only tested.
pub fn is_listed_at_most_once(state: State, scope: Scope, a: Text, b: Text) -> Bool {
  claim result

  (some(first), some(second)) = (state.attempts.get(a), state.attempts.get(b)) else return true
  a == b
    or first.student != second.student
    or class_given_by(state, scope, a, first) is none
    or class_given_by(state, scope, b, second) is none
}

pub fn class_list(
  state: State,
  scope: Scope,
  class: Str,
  wanted: Wanted,
) -> store.Page<(Text, Attempt)> {
  state.attempts.all().page<(Text, Attempt)>(wanted.from, wanted.limit, (id, attempt) => {
    if class_given_by(state, scope, id, attempt) == class { (id, attempt) } else { none }
  })
}

pub data ClassSize is Json { class: Text, is_in_plan: Bool, students: Int, suggested: Int }

// The plan's classes come first, and then any others that have a student or a suggestion.
pub fn class_sizes(state: State, scope: Scope) -> List<ClassSize> {
  planned = state.plan().classes.map(name => Text(name))

  var students = Map<Text, Int>(), suggested = Map<Text, Int>()
  for row in state.attempts.all() {
    id = row.key()
    if row.read(attempt => class_given_by(state, scope, id, attempt)) is some(class) {
      students.increment(class)
    }

    if row.read(attempt => suggestion_for(state, scope, id, attempt)) is some(suggestion) {
      suggested.increment(suggestion.class)
    }
  }

  others = Set.of(students.keys() + suggested.keys()).difference(Set.of(planned))
  (planned + others.keys().sorted()).map(class => ClassSize {
    class,
    is_in_plan: planned.has(class),
    students: students.get(class) else 0,
    suggested: suggested.get(class) else 0,
  })
}
