const valid = """
  \{"skills":[\{"name":"grammar","minimum":3},\{"name":"reading","minimum":2}],
  "classes":["A","B","C"],"boundaries":[-1,1.25],"max_questions":5}
  """

test "a plan is read with its defaults" {
  plan = json.decode<Plan>(valid)
  expect plan.boundaries[1] == 1.25 and plan.confidence_percent == 90
}

test "a plan that no test could follow is refused" {
  (good, bad) = each(
    (`"reading"`, `"grammar"`),
    (`"reading"`, `" "`),
    (`"minimum":2`, `"minimum":0`),
    (`"C"`, `"A"`),
    (`,"C"`, ""),
    ("1.25", "-1"),
    ("1.25", "-2"),
    ("1.25", "6.01"),
    (`"max_questions":5`, `"max_questions":4`),
    (`"max_questions":5`, `"confidence_percent":50`),
  )
  expect json.try_decode<Plan>(valid.replace(good, bad)) is none
}
