// Compares the lists with a slow model, which is written from "Where a student stands" in
// README.md, and shares no code with them.
import error
import ./attempt { Ruling }
import ./plan { Name, Plan }
import ./samples
import ./state as states { Placement }

type Student = ann | bo | cy
type Class = a | b | c | z
type Pick = Int where 0 <= it < 4

// An entry is a test, counted back from the newest, and a class.
data Entry { back: Pick, class: Class }

// Each test begins at its own hour, so the clock often goes back.
type Step =
  | begin(Student, hour: Pick)
  | finish(Student, hour: Pick, right: Pick)
  | run_out(Student, hour: Pick)
  | leave(Student, hour: Pick, answered: Pick)
  | end_early(back: Pick)
  | place(Entry)
  | place_together(Entry, Entry?)
  | cancel(back: Pick)
  | toggle_access(Student)
  | replan(is_swapped: Bool)

type Steps = List<Step> where it.size <= 30

fn at_hour(hour: Pick) -> Moment { Moment.epoch() + 1h * hour }

// The first plan places whoever gets nothing right. The second places nobody, and has room to end a
// test that has had its minimum.
fn short_plan(is_swapped: Bool) -> Plan {
  classes: List<Name> = if is_swapped { ["z", "b", "a"] } else { ["a", "b", "c"] }
  Plan {
    ..samples.grammar_plan(),
    classes,
    max_questions: if is_swapped { 3 } else { 2 },
    confidence_percent: if is_swapped { 90 } else { 70 },
  }
}

fn ruling(note: Str) -> Ruling { Ruling { teacher_id: "tom", at: Moment.epoch(), note } }

data School { state: State, disabled: Set<Text> = Set(), plan_count: Int = 0 }

fn School.new() -> School {
  var school = School { state: states.empty() }
  school.take_step(:replan(false))
  for number in 0..90 {
    school.state.add_question("q{number}", samples.question("grammar", 0, number))
  }

  school
}

fn School.test_id(self, back: Pick) -> Text { "{@state.attempts.size() - 1 - back + 100}" }

// Begins or resumes a test, and returns its id.
fn School.begin(edit self, student: Student, hour: Pick) -> Text {
  if @state.attempts.find(it => it.in_progress, student.name) is some((id, _)) { return id }

  id = "{@state.attempts.size() + 100}"
  _ = @state.start_attempt(id, student.name, at_hour(hour))
  id
}

// Answers until the test ends, or has `limit` answers.
fn School.sit(edit self, student: Student, hour: Pick, right: Pick, limit: Pick = 3) {
  id = @begin(student, hour)
  while @state.attempts.get(id) is some(attempt) and attempt.status is :asking(asked) {
    if attempt.answers.size >= limit { return }
    _ = @state.answer(id, student.name, asked.id, if attempt.answers.size < right { 1 } else { 0 })
  }
}

fn School.take_step(edit self, step: Step) {
  match step {
    :begin(student, hour) => _ = @begin(student, hour)
    :finish(student, hour, right) => @sit(student, hour, right)
    :run_out(student, hour) => {
      _ = @begin(student, hour)
      for id in @state.questions.all().keys() { @state.set_retired(id, true) }
      @sit(student, hour, 1)
      for id in @state.questions.all().keys() { @state.set_retired(id, false) }
    }

    :leave(student, hour, answered) => @sit(student, hour, 1, limit: answered)

    // Other tests cover when these two are refused.
    :end_early(back) => _ = @state.end_early(@test_id(back)) catch _ {}
    :cancel(back) => _ = @state.cancel(@test_id(back), ruling("")) catch _ {}

    :place(entry) => @check_placing_one(@test_id(entry.back), entry.class.name)
    :place_together(first, second) =>
      @check_placing(if second is some(entry) { [first, entry] } else { [first] })
    :toggle_access(student) => if not @disabled.add(student.name) {
      _ = @disabled.swap_remove(student.name)
    }
    :replan(is_swapped) => {
      @plan_count += 1
      @state.set_plan("{@plan_count + 100}", short_plan(is_swapped))
    }
  }
}

data Test { id: Text, attempt: Attempt }

// The student's tests that aren't left out, oldest first.
fn School.remaining(self, student: Str, since: Moment?) -> List<Test> {
  @state.attempts.all().map(row => Test { id: row.key(), attempt: row.value() }).filter(it => {
    it.attempt.student == student
      and not @disabled.has(student)
      and it.attempt.status.progress() is :placed | :needs_teacher
      and it.attempt.started >= (since else it.attempt.started)
  })
}

fn School.class_test(self, student: Str, since: Moment?) -> Test? {
  @remaining(student, since).last_where(it => it.attempt.class_name() is not none)
}

// Under both plans, it takes two answers to meet the minimum.
fn School.newest_full_test(self, student: Str, since: Moment?) -> Test? {
  @remaining(student, since).last_where(it => it.attempt.answers.size >= 2)
}

fn School.waiting_test(self, student: Str, since: Moment?) -> Test? {
  newest = try @newest_full_test(student, since)
  if newest.attempt.status.progress() == :needs_teacher { newest } else { none }
}

fn School.expected_suggestions(self, since: Moment?) -> List<Suggestion> {
  found = Student.all.filter_map(student => {
    Test { id, attempt } = try @waiting_test(student.name, since)
    percent = try attempt.estimate.class_percents.max()
    some(Suggestion {
      test_id: id,
      student_id: student.name,
      class: attempt.plan.classes[try attempt.estimate.class_percents.find(percent)],
      percent,
      current_class: @class_test(student.name, since)?.attempt.class_name(),
    })
  })

  found.sorted_by(suggestion => suggestion.test_id)
}

fn School.expected_list(self, class: Str, since: Moment?) -> List<Text> {
  tests = Student.all.filter_map(student => @class_test(student.name, since))
  tests.filter(it => it.attempt.class_name() == class).map(it => it.id).sorted()
}

fn School.expected_sizes(self, since: Moment?) -> List<ClassSize> {
  planned = @state.plan().classes.map(name => Text(name))
  others = Class.all.map(class => Text(class.name)).filter(name => not planned.has(name))
  suggestions = @expected_suggestions(since)
  sizes = (planned + others).map(class => ClassSize {
    class,
    is_in_plan: planned.has(class),
    students: @expected_list(class, since).size,
    suggested: suggestions.count(suggestion => suggestion.class == class),
  })

  sizes.filter(size => size.is_in_plan or size.students + size.suggested > 0)
}

// Judges every entry by how things stood before the request.
fn School.expected_refusal(self, placements: [Placement]) -> Text? {
  for index, placement in placements {
    field = "placements[{index}]"
    attempt = @state.attempts.get(placement.test_id) else return "not_found {field}"
    if attempt.status.progress() != :needs_teacher
        or @disabled.has(attempt.student)
        or (@newest_full_test(attempt.student, none) is some(it) and it.id > placement.test_id)
        or placements[..index].any(earlier => earlier.test_id == placement.test_id) {
      return "not_waiting {field}"
    }

    if attempt.answers.size < 2 { return "minimum_not_met {field}" }
    if not attempt.plan.classes.any(name => name == placement.class) {
      return "unknown_class {field}"
    }
  }

  none
}

// Disabled accounts aren't left out here, since they can be enabled again.
fn School.newest_with_class(self, student: Str) -> Text? {
  @state.attempts.all()
    .to_list()
    .last_where(((_, it)) => { it.student == student and it.class_name() is not none })?.0
}

// Either the class is then the student's, or the test can't be placed, or a newer one has a class.
fn School.check_placing_one(edit self, id: Str, class: Str) {
  var alone = @state.attempts.get(id) else return
  can_be_placed = alone.place(class, ruling("")) succeeds
  _ = @state.place(id, class, ruling("")) catch e {
    expect ("{e.code}" == "newer_test_placed") == can_be_placed
    if can_be_placed {
      expect @newest_with_class(alone.student) is some(newer) and newer > id
    }

    return
  }

  expect @newest_with_class(alone.student) == id and @state.attempts.get(id) == alone
}

fn School.check_placing(edit self, entries: [Entry]) {
  placements =
    entries.map(entry => Placement { test_id: @test_id(entry.back), class: entry.class.name })
  var draft = copy @state
  scope = Scope { disabled: @disabled, since: none }
  draft.place_together(scope, placements, ruling("together")) catch e {
    code = if e.status == 404 { "not_found" } else { "{e.code}" }  // The server adds that code.
    expect @expected_refusal(placements) == "{code} {error.field_of(e)}"
    return
  }

  expect @expected_refusal(placements) is none
  for it in placements { _ = @state.place(it.test_id, it.class, ruling("together")) }
  expect draft.attempts.all().to_list() == @state.attempts.all().to_list()
}

fn every_page<Item: Owned + Copy, E>(page_from: fn(Wanted) -> Page<Item> fails E) -> List<Item> {
  var items = List<Item>(), wanted = Wanted { limit: 1 }
  loop {
    page = page_from(wanted)
    items.append(page.items)
    wanted.from = page.next else return items
  }
}

fn School.check_lists(self, since: Moment?) {
  scope = Scope { disabled: @disabled, since }
  for min_percent in [Percent(0), 61] {
    expect every_page(wanted => suggestions(@state, scope, min_percent, wanted))
      == @expected_suggestions(since).filter(suggestion => suggestion.percent >= min_percent)
  }

  for class in Class.all {
    listed = every_page(wanted => Page.of(class_list(@state, scope, class.name, wanted)))
    expect listed.map(((id, _)) => id) == @expected_list(class.name, since)
  }

  expect class_sizes(@state, scope) == @expected_sizes(since)
}

test "the lists and the placements agree with a plain model" (steps: Steps, hour: Pick) {
  var school = School()
  for step in steps {
    school.take_step(step)
    school.check_lists(none)
    school.check_lists(at_hour(hour))
  }
}

test "wherever a retake is ended, the lists and the placements agree with the model" {
  answered: Pick = each(0, 1, 2)
  steps: List<Step> = [
    :replan(is_swapped: true),
    :finish(:ann, hour: 0, right: 2),
    :place(Entry { back: 0, class: :b }),
    :finish(:ann, hour: 1, right: 2),
    :leave(:ann, hour: 2, answered),
    :end_early(back: 0),
    :place_together(Entry { back: 0, class: :a }, none),
    :cancel(back: 0),
  ]

  var school = School()
  for step in steps {
    school.take_step(step)
    school.check_lists(none)
  }
}

test "whatever came of three tests, placing any of them agrees with the model" {
  histories: List<List<Step>> = [
    [:finish(:ann, hour: 0, right: 0)],  // The service places her.
    [:finish(:ann, hour: 0, right: 2)],
    [:finish(:ann, hour: 0, right: 2), :place(Entry { back: 0, class: :b })],
    [:finish(:ann, hour: 0, right: 0), :cancel(back: 0)],
    [:begin(:ann, hour: 0), :end_early(back: 0)],
    [:finish(:bo, hour: 0, right: 0)],
  ]

  var school = School()
  for _ in 0..3 {
    for step in each(histories) { school.take_step(step) }
  }

  for back in reverse 0..3 {
    school.take_step(:place(Entry { back, class: :c }))
    school.check_lists(none)
  }
}

test "the current class is the newest one, and classes outside the plan are in byte order" {
  var school = School()
  steps: List<Step> = [
    :finish(:bo, hour: 0, right: 2),
    :finish(:ann, hour: 3, right: 2),
    :place(Entry { back: 0, class: :c }),
    :finish(:ann, hour: 1, right: 0),  // The service places her, in "a".
    :finish(:ann, hour: 2, right: 2),
  ]

  for step in steps { school.take_step(step) }
  school.state.set_plan("200", Plan { ..short_plan(false), classes: ["x", "y", "z"] })
  _ = school.state.place("100", "c", ruling(""))

  scope = Scope { disabled: Set(), since: none }
  expect suggestions(school.state, scope, 0, Wanted {}).items.map(it => it.current_class) == ["a"]
  expect class_sizes(school.state, scope).map(size => size.class) == ["x", "y", "z", "a", "c"]
  for hour in 0..4 { school.check_lists(at_hour(hour)) }
}
