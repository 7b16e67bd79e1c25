fn plan_with(scripts: Str = "", prompts: Str = "") -> Plan {
  parse("\{\"scripts\": \{{scripts}}, \"prompts\": [{prompts}]}")
}

test "a plan keeps its scripts in order, and a prompt needs only its wording" {
  plan = plan_with(`"b": "./up b", "é.com": "./up e"`, `{"wording": "Go?"}`)
  expect plan.scripts.keys() == ["b", "é.com"]
  expect plan.prompts == [Prompt { wording: "Go?", destructive: false, context_lines: 2 }]
}

test "a name has to be one word" {
  name = each("", "a b", "a:b", "a,b", `a\u001b`)
  expect plan_with(scripts: "\"{name}\": \"true\"") fails InvalidName { .. }
}

test "two scripts can't share a name" {
  expect plan_with(scripts: `"a": "true", "a": "false"`) fails json.Error { .. }
}

test "a mistake in a prompt is refused" {
  prompt = each(
    `{"wording": "Go?", "distructive": true}`,
    `{"wording": " "}`,
    `{"wording": "a\nb"}`,
    `{"wording": "Go?", "context_lines": -1}`,
  )
  expect plan_with(prompts: prompt) fails json.Error { .. }
}

test "a wording that no line could match is refused" {
  wording = each(`\u001b[31mDrop?\u001b[0m`, `Drop?\u200f`)
  prompt = "\{\"wording\": \"{wording}\", \"destructive\": true}"
  expect plan_with(prompts: prompt) fails json.Error { .. }
}

test "a plan may have patterns, which keep their order" {
  plan = parse(`{"scripts": {}, "prompts": [], "vary": ["{word} ", "in {number}s"]}`)
  expect plan.vary.map(pattern => pattern.text()) == [`{word}`, `in {number}s`]
  expect plan_with().vary.is_empty()
}
