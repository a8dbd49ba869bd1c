import ./samples { factory_settings, steps }

const well: Fate = :confirmed(factory_settings)

fn switches_of(backouts: [Step]) -> Text { backouts.map(backout => backout.switch).join(" ") }

// Gives a plan for a, b and c these fates in turn. Returns what was due each time, and the result.
fn course(fates: [Fate]) -> Text {
  var plan = Plan.of(steps("a b c")) else panic("it's a valid plan")
  var story = ""
  for ending in fates {
    story.add("{plan.due().switch}={plan.due().settings["vlan"] else ""} ")
    match plan.after(ending) {
      :continues(next) => plan = next
      :confirmed(backouts) => story.add("confirmed [{switches_of(backouts)}]")
      :undone(reason) => story.add("undone ({reason})")
      :incomplete(reason, backouts) => story.add("incomplete ({reason}) [{switches_of(backouts)}]")
      :withdrawn => story.add("withdrawn")
    }
  }

  story
}

test "a plan needs a step, and names no switch twice" {
  expect Plan.of(steps(each("", "a a", "a b a"))) is none
}

test "a backout returns just the settings that its step named, and removes the new ones" {
  step = steps("a", `{"vlan":"20","qos":"on","poe":null}`)[0]
  expect json.encode(step.backout(factory_settings))
    == `{"switch":"a","settings":{"vlan":"10","qos":null,"poe":null}}`
}

test "steps are applied in order" {
  expect course([well, well, well]) == "a=20 b=20 c=20 confirmed [a b c]"
}

test "after a step that fails and leaves nothing behind, the others are backed out, last first" {
  badly: Fate = each(:undone("no"), :failed("no"))
  expect course([badly]) == "a=20 undone (a: no)"
  expect course([well, well, badly, well, well]) == "a=20 b=20 c=20 b=10 a=10 undone (c: no)"
}

test "earlier steps stay if a later one may be in place" {
  expect course([well, :rollback_unconfirmed(factory_settings, "no")])
    == "a=20 b=20 incomplete (b: no) [a b]"
}

test "an abandoned step may be in place only if its switch had been read" {
  (previous, listed): (Settings?, Str) = each((factory_settings, "a b"), (none, "a"))
  expect course([well, :abandoned(previous)])
    == "a=20 b=20 incomplete (b: the switch was repaired by hand, so check its settings) [{listed}]"
}

test "a backout that isn't confirmed ends the plan, and is still listed" {
  badly: Fate = each(:undone("worse"), :failed("worse"), :rollback_unconfirmed(Map(), "worse"))
  expect course([well, well, :undone("no"), well, badly])
    == "a=20 b=20 c=20 b=10 a=10 incomplete (a: worse) [a]"
}

test "a withdrawal leaves a plan incomplete if a step is in place" {
  expect course([:withdrawn]) == "a=20 withdrawn"
  expect course([well, :withdrawn]) == "a=20 b=20 incomplete (withdrawn) [a]"
  expect course([well, :undone("no"), :withdrawn]) == "a=20 b=20 a=10 incomplete (withdrawn) [a]"
}
