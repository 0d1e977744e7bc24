import random
import ./samples { job, sample, Sketch, tangled }
import ./span { operation_of }

test "a place is held for each parent until it arrives" {
  var received: List<Span> = [sample(3, 2, 20, 30)]
  expect assemble(received).missing_parents() == [2]
  expect assemble(received).root() fails :no_root

  received.push(sample(1, none, 0, 100))
  expect assemble(received).missing_parents() == [2]
  expect assemble(received).status() == :partial

  received.push(sample(2, 1, 10, 40))
  tree = assemble(received)
  expect tree.missing_parents().is_empty() and tree.status() == :complete
  expect tree.root().id == 1 and tree.children_of(1) == [2] and tree.children_of(2) == [3]
}

test "neither of two roots is chosen" {
  tree = assemble([sample(1, none, 0, 9), sample(2, none, 0, 5)])
  expect tree.root() fails :many_roots
  expect tree.status() == :partial
}

test "a cycle leaves a tree partial" {
  expect assemble([sample(1, none, 0, 9), sample(2, 2, 0, 5)]).status() == :partial
}

test "of two spans with one id, the one that ends later is used" {
  tree = assemble([sample(1, none, 0, 9), sample(1, none, 2, 5)])
  expect tree.root().end == 9 and tree.status() == :conflicting
}

test "a tie goes to the greater start, then parent, service and operation" {
  var used = Span { ..sample(1, 5, 4, 9), operation: operation_of("m", "m") }

  // Each of these loses on one field, though it would win on all the later ones.
  var other = each(
    Span { ..used, start: 3, parent: 6, operation: operation_of("z", "z") },
    Span { ..used, parent: 4, operation: operation_of("z", "z") },
    Span { ..used, parent: none, operation: operation_of("z", "z") },
    Span { ..used, operation: operation_of("a", "z") },
    Span { ..used, operation: operation_of("m", "a") },
  )

  // How they were sent makes no difference.
  used.is_job = each(false, true)
  other.is_job = each(false, true)
  tree = assemble(each([used, other], [other, used]))
  expect tree.spans[1] == used and tree.status() == :conflicting
}

test "a span that also came by JOB is a job, and no conflict" {
  (call, marked) = (sample(2, 1, 2, 5), job(2, 1, 2, 5))
  root = sample(1, none, 0, 9)
  tree = assemble(each([root, call, marked], [root, marked, call]))
  expect tree.spans[2] == marked and tree.status() == :complete
}

test "marking one version as a job doesn't hide a conflict with another" {
  end = each(4, 6)
  tree = assemble([sample(2, 1, 2, 5), job(2, 1, 2, 5), sample(2, 1, 2, end)])
  expect tree.status() == :conflicting
  expect tree.spans[2] == if end == 4 { job(2, 1, 2, 5) } else { sample(2, 1, 2, 6) }
}

test "order and repeats don't change the tree" (sketches: List<Sketch>, seed: u64) {
  received = tangled(sketches)
  var shuffled = received + received[..received.size / 2], rng = random.new(seed)
  rng.shuffle(edit shuffled)
  expect assemble(shuffled) == assemble(received)
}
