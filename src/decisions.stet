// What staff decide about tests: ending one early, canceling it, and placing one or many.
part of state

pub fn State.end_early(edit self, id: Str) -> Attempt {
  claim succeeds == ((old self).attempts.row(id)?.status is some(:asking(_)))
  claim if succeeds {
    @attempts.row(id) == result and result.status is :needs_teacher(:ended_by_staff)
  }

  // No student gains or loses an answer or a class, in this test or any other.
  claim every any_id: Text {
    @attempts.row(any_id)?.answers == (old self).attempts.row(any_id)?.answers
      and @attempts.row(any_id)?.status.class() == (old self).attempts.row(any_id)?.status.class()
  }

  var attempt = error.found(@attempts.get(id))
  attempt.end_early()
  @attempts.put(id, attempt)

  // A test with no answers says nothing of its student's level, so it mustn't move the intake.
  if not attempt.answers.is_empty() { @tally_answers(attempt) }
  attempt
}

pub fn State.cancel(edit self, id: Str, ruling: Ruling) -> Attempt {
  var attempt = error.found(@attempts.get(id))
  attempt.cancel(ruling)
  @attempts.put(id, attempt)
  attempt
}

pub fn State.place(edit self, id: Str, class_name: Str, ruling: Ruling) -> Attempt {
  // The class is then the student's, since no newer test of theirs has one.
  claim if succeeds {
    @attempts.row(id) == result and result.class_name() == class_name
  }

  claim if succeeds {
    every newer: Text {
      if newer > id and @attempts.row(newer) is some(other) and other.student == result.student {
        other.status.class() is none
      }
    }
  }

  var attempt = error.found(@attempts.get(id))
  attempt.place(class_name, ruling)

  // Unlike the lists, this covers disabled students. Their account can be enabled again, and the
  // newer class would then stand in place of this one.
  if standing.newest_with_class(self, Scope.everyone(), attempt.student, id) is some(newer) {
    // `any_text` is safe here, since the service made the id.
    message = error.any_text("the student has their class from a newer test, {newer}")
    fail error.conflict(message, code: "newer_test_placed")
  }

  @attempts.put(id, attempt)
  attempt
}

pub data Placement is Json { test_id: Text, class: Text }

// Call this in one change. If it fails, that's what undoes the entries before the refused one.
pub fn State.place_together(edit self, scope: Scope, placements: [Placement], ruling: Ruling) {
  claim keeps_classes(old self, self)
  claim if succeeds {
    every placement in placements { is_ruled(self, placement, ruling) }
  }

  for index, placement in placements {
    invariant keeps_classes(old self, self)
    invariant every done in placements[..index] { is_ruled(self, done, ruling) }

    @place_waiting(scope, placement, ruling) catch e {
      fail error.with_field(e, "placements[{index}]")
    }
  }
}

// No test that had a class has changed in any way.
spec fn keeps_classes(before: State, after: State) -> Bool {
  every id: Text {
    if before.attempts.row(id) is some(was)
        and was.status is :placed(_) | :placed_by_teacher(_, _) {
      after.attempts.row(id) == was
    }
  }
}

spec fn is_ruled(state: State, placement: Placement, ruling: Ruling) -> Bool {
  state.attempts.row(placement.test_id) is some(attempt)
    and attempt.status is :placed_by_teacher(class, given)
    and attempt.plan.classes.get(class) == placement.class
    and given == ruling
}

// A test that an earlier entry placed is no longer waiting, so this also refuses a repeat.
fn State.place_waiting(edit self, scope: Scope, placement: Placement, ruling: Ruling) {
  attempt = error.found(@attempts.get(placement.test_id))
  if not standing.is_waiting_on(self, scope, placement.test_id, attempt) {
    fail error.conflict("its student isn't waiting on this test", code: "not_waiting")
  }

  _ = @place(placement.test_id, placement.class, ruling)
}
