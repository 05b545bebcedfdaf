import ./helpers { starter_of }
import ./names { unnamed }
import ./parsing

// Follows a lesson that has these snippets in each step, and sums up the outcomes.
fn outcomes(starter: Str, steps: List<List<Text>>) -> List<Text> {
  var text = ""
  for step in steps {
    text.add("# Step\n")
    for snippet in step { text.add("```diff\n{snippet}\n```\n") }
  }

  follow(starter_of(starter), parsing.parse(text).steps).map(summary)
}

fn summary(outcome: Outcome) -> Text {
  match outcome {
    :verified(checkpoint, _) => checkpoint.lines(unnamed).map(line => line.text).join(",")
    :stopped(stop) => "stopped at {stop.snippet}"
    :unverified => "unverified"
  }
}

test "each snippet builds on the ones before it" {
  expect outcomes("a", [[" a\n+b", " b\n+c"], ["-a"]]) == ["a,b,c", "b,c"]
  expect outcomes("", [["+a"], ["-a"], ["+b"]]) == ["a", "", "b"]
}

test "steps after a mismatch are unverified, even if they would fit" {
  broken = each(" z\n+c", "-z", "+c", "no mark")
  expect outcomes("a", [[" a\n+b"], [" b\n+c", broken, " a"], [" a\n+d"], [" a"]])
    == ["a,b", "stopped at 1", "unverified", "unverified"]
}
