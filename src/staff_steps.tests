// What staff do in the scenes about classes: read the lists, end tests, and place students.
import json
import server/scenarios { Reply, TestClient }
import ./standing { Placement }

// Returns a line for each item, which has these fields' JSON without its quotes.
pub fn lines(list: Reply, fields: [Str]) -> List<Text> {
  List.filled_by(list.int_at("items.size"), i => {
    fields.map(field => list.json_at("items.{i}.{field}").replace("\"", "")).join(" ")
  })
}

pub fn suggested(staff: TestClient, query: Str = "") -> List<Text> {
  lines(staff.get("/suggestions?{query}"), ["student_name", "class", "percent", "current_class"])
}

pub fn class_list(staff: TestClient, class: Str, query: Str = "") -> List<Text> {
  lines(staff.get("/class-list?class={class.percent_encode()}&{query}"), ["student_name"])
}

pub fn class_sizes(staff: TestClient, query: Str = "") -> List<Text> {
  lines(staff.get("/classes?{query}"), ["class", "is_in_plan", "students", "suggested"])
}

pub fn end(staff: TestClient, id: Str) -> Reply { staff.post("/tests/{id}/ending", "\{}") }

pub fn refusal(reply: Reply) -> Text { "{reply.status()} {reply.text_at("error")}" }

pub fn place_one(staff: TestClient, test_id: Str, class: Str) -> Reply {
  staff.post("/tests/{test_id}/placement", json.object().put("class", class).finish())
}

pub fn place_all(staff: TestClient, entries: [(Text, Text)], note: Str = "January") -> Reply {
  placements = entries.map(((test_id, class)) => Placement { test_id, class })
  staff.post("/placements", json.object().put("placements", placements).put("note", note).finish())
}
