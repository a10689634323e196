// Staff look over the suggested classes, confirm them together, and get the class lists.
import json { Json }
import server/http { Request, Response, Staff }
import server/verbs { Verbs }
import ./ability { Percent }
import ./attempt { Note, Ruling }
import ./paging { Page, Wanted }
import ./staff_replies { Summary, summaries }
import ./standing { ClassSize, Scope }
import ./state { database, Placement }

pub fn add_routes(edit router: http.Router<Text>) {
  router.read("GET /suggestions", list_suggestions)
  router.read("GET /class-list", list_class)
  router.read("GET /classes", list_classes)

  router.with(http.Options { max_body: 2_000_000, cpu: 1s }, group => {
    group.write("POST /placements", place_together)
  })
}

// An empty `since` is refused, since it would bring in every earlier intake unnoticed.
data Period { since: Moment? }
Period is http.Query { null_is_none = false }

fn Period.scope(self) -> Scope { Scope.of(database.members(), @since) }

data Threshold is http.Query { min_percent: Percent = 0 }

data SuggestionView {
  test_id: Text,
  student_id: Text,
  student_name: Text,
  class: Text,
  percent: Int,
  current_class: Text?,
}

SuggestionView is Json { writes_null = true }

fn list_suggestions(
  _: Staff<Text>,
  request: Request,
  period: Period,
  threshold: Threshold,
  wanted: Wanted,
) -> Page<SuggestionView> {
  scope = period.scope()
  page = database.read(request, state => {
    standing.suggestions(state, scope, threshold.min_percent, wanted)
  })

  // Names are looked up after the tests were read, so that every student is among them.
  people = database.members()
  items = page.items.map(suggestion => SuggestionView {
    test_id: suggestion.test_id,
    student_id: suggestion.student_id,
    student_name: (people.get(suggestion.student_id) else panic("accounts are never removed")).name,
    class: suggestion.class,
    percent: suggestion.percent,
    current_class: suggestion.current_class,
  })

  Page { items, next: page.next }
}

data WhichClass is http.Query { class: Text }

fn list_class(
  _: Staff<Text>,
  request: Request,
  which: WhichClass,
  period: Period,
  wanted: Wanted,
) -> Page<Summary> {
  scope = period.scope()
  summaries(database.read(request, state => standing.class_list(state, scope, which.class, wanted)))
}

data Classes is Json { items: List<ClassSize> }

fn list_classes(_: Staff<Text>, request: Request, period: Period) -> Classes {
  scope = period.scope()
  Classes { items: database.read(request, state => standing.class_sizes(state, scope)) }
}

data NewPlacements is Json { placements: List<Placement>, note: Note = "" }
  where 1 <= placements.size <= 1_000, "needs 1 to 1,000 placements"

data Placed is Json { placed: Int }

fn place_together(caller: Staff<Text>, request: Request, new: NewPlacements) -> Response {
  database.write(request, caller, (state, tx) => {
    ruling = Ruling.made_in(tx, new.note)
    state.place_together(Scope.of(tx.members), new.placements, ruling)
    http.json_of(200, Placed { placed: new.placements.size })
  })
}
