type Small = u64 where it < 40
type Extra = u64 where it < 4

test "it holds the numbers that a plain set does" (additions: List<(Small, Extra)>) {
  var seen = Seen.new(), plain = Set<Sequence>()
  for (first, extra) in additions {
    seen.add(Run { first, last: first + extra })
    for number in first..=first + extra { plain.add(number) }
  }

  for number in u64(0)..50 { expect seen.has(number) == plain.has(number) }
}

test "a late number joins the runs on both sides of it" {
  var seen = Seen.new()
  for number in [u64(1), 2, 4, 5, 3] { seen.add(Run.of_one(number)) }

  expect seen.list_runs() == [Run { first: 1, last: 5 }]
}

test "the highest number doesn't wrap around to the lowest" {
  var seen = Seen.new()
  seen.add(Run.of_one(u64.max_value()))
  expect not seen.has(0)
  seen.add(Run.of_one(0))
  expect seen.list_runs() == [Run.of_one(0), Run.of_one(u64.max_value())]
}

test "the gaps are the numbers that are missing between the lowest and the highest" (
  numbers: List<Small>,
  extra: Extra,
) {
  var seen = Seen.new(), gaps = List<Run>()
  for number in numbers { seen.add(Run.of_one(number)) }

  loop {
    page = seen.gaps_above(gaps.last()?.last else 0, 1 + Int(extra))
    if page.is_empty() { break }
    gaps.extend(page)
  }

  var missing = 0
  for number in u64(0)..50 {
    is_missing = numbers.any(n => n < number)
      and numbers.any(n => n > number)
      and numbers.all(n => n != number)
    expect gaps.count(gap => gap.has(number)) == if is_missing { 1 } else { 0 }
    if is_missing { missing += 1 }
  }

  summary = seen.summary() else {
    expect numbers.is_empty()
    return
  }

  expect summary.gaps == gaps.size and summary.missing == missing
}
