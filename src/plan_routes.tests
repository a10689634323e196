import json
import server/scenarios { anonymous, kill, start }
import ./samples
import ./scenes { logged_in, with_server }

test "the latest plan is in force, and outlasts a crash" with scenarios {
  with_server(() => {
    head = logged_in("head")
    expect head.get("/plan").text_at("error") == "no_plan"
    expect head.put("/plan", json.encode(samples.plan())).status() == 200
    longer = json.encode(Plan { ..samples.plan(), max_questions: 30 })
    expect head.put("/plan", longer).status() == 200
    expect head.put("/plan", longer.replace("-1.5", "2.5")).status() == 400
    expect anonymous().put("/plan", longer).status() == 401

    kill()
    start([])
    expect head.get("/plan").body == longer
  })
}
