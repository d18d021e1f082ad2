fn parse_with(fields: Str) -> List<Application> {
  parse("\{\"applications\": [\{\"name\": \"Mail\", \"needs\": [], {fields}}]}")
}

test "a method that's written out as steps is the same way as it is by name" {
  method = each(Method.all)
  steps = json.encode(method.steps().map(step => step.title()))
  recovery = json.encode(method.recovery().map(step => step.title()))
  expect parse_with("\"method\": \"{method.title}\"")[0].way == method.way()
  expect parse_with("\"steps\": {steps}, \"recovery\": {recovery}")[0].way == method.way()
}

test "a mistake in a stated way names the application" {
  (fields, problem) = each(
    (`"method": "link_backup"`, `unknown method "link_backup"`),
    (`"method": "rename", "steps": ["flush the folder"]`, `it has both "method" and "steps"`),
    (`"method": "rename", "steps": []`, `it has both "method" and "steps"`),
    (`"method": "undo-copy", "recovery": ["flush the folder"]`, `"recovery" needs "steps"`),
    (`"recovery": []`, `"recovery" needs "steps"`),
    (`"steps": []`, `"steps" has to list 1 to 40 steps`),
    (`"steps": ["flush the folder", "close it"]`, "step 2 uses the open file, but none is open"),
    (
      `"steps": ["flush the folder"], "recovery": ["close it"]`,
      "recovery step 1 uses the open file, but none is open",
    ),
  )

  _ = parse_with(fields) catch e {
    expect "{e}" == "Mail: {problem}"
    return
  }

  expect false
}
