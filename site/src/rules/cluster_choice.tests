import ./layout { Stack }

// A ranking of drains is written as in "b a c".
fn ranked(stacks: Str) -> List<Cluster> {
  stacks.words().list().map(name => {
    stack = Stack.from_name(name) else panic("no such stack")
    Cluster { part: :drain(stack), outbreaks: [], households: 3, returns: 0 }
  })
}

fn open_stack(choice: ClusterChoice, stacks: Str) -> Stack? {
  if choice.open_in(ranked(stacks))?.part is some(:drain(stack)) { stack } else { none }
}

test "the chosen cluster is open wherever it's ranked, and otherwise the first is" {
  var choice = ClusterChoice()
  expect open_stack(choice, "b a") == :b and open_stack(choice, "") is none
  choice.choose(:drain(:a))
  expect open_stack(choice, "b a") == :a and open_stack(choice, "c b") == :c
}

test "a cluster that was seen outranks an earlier choice, but not a later one" {
  var choice = ClusterChoice()
  choice.choose(:drain(:a))
  choice.see(:drain(:b))
  expect open_stack(choice, "a c b") == :b and open_stack(choice, "c a") == :c
  choice.choose(:drain(:c))
  expect open_stack(choice, "a c b") == :c
}

test "a new span lets the seen cluster go, and a later span that opens it holds it again" {
  var choice = ClusterChoice()
  choice.see(:drain(:b))
  choice.follow_span(ranked("a b"))
  expect open_stack(choice, "a b") == :a and open_stack(choice, "c a b") == :c
  choice.follow_span(ranked("b a"))
  expect open_stack(choice, "a b") == :b
}
