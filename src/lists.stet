// Facts about lists that several modules' proofs use.

pub spec fn is_rising(numbers: [Int]) -> Bool {
  every j in 0..numbers.size {
    every i in 0..j { numbers[i] < numbers[j] }
  }
}

// There's only one way to list, in rising order, the numbers below `end` that pass a test.
pub proof fn rising_is_filter(numbers: [Int], end: Int, test: fn(Int) -> Bool) {
  require is_rising(numbers), every n in numbers { 0 <= n < end and test(n) }
  require every n in 0..end {
    if test(n) { numbers.has(n) }
  }

  decreases end
  claim numbers == range_list(0, end).filter(test)

  if end <= 0 { return }
  if test(end - 1) {
    rising_is_filter(numbers[..numbers.size - 1], end - 1, test)
  } else {
    rising_is_filter(numbers, end - 1, test)
  }
}

pub proof fn filter_by_index<T: Exact>(items: [T], test: fn(T) -> Bool) {
  claim identical(
    range_list(0, items.size).filter(i => test(items[i])).map(i => items[i]),
    items.filter(test),
  )

  prove every end in 0..items.size + 1 {
    identical(
      range_list(0, end).filter(i => test(items[i])).map(i => items[i]),
      items[..end].filter(test),
    )
  }
}

// A filter makes no difference to a count, if it keeps all that's counted.
pub proof fn count_of_filter<T: Exact>(items: [T], keep: fn(T) -> Bool, test: fn(T) -> Bool) {
  require every item in items { keep(item) or not test(item) }
  claim items.filter(keep).count(test) == items.count(test)
}

pub proof fn count_of_permutation<T: Exact>(a: [T], b: [T], test: fn(T) -> Bool) {
  require is_permutation(a, b)
  claim a.count(test) == b.count(test)
}

// Two lists have the same count if their items agree one by one.
pub proof fn count_in_step<T: Exact, U: Exact>(a: [T], f: fn(T) -> Bool, b: [U], g: fn(U) -> Bool) {
  require a.size == b.size, every i in 0..a.size { f(a[i]) == g(b[i]) }
  claim a.count(f) == b.count(g)
}

// A filter makes no difference to a stricter one.
pub proof fn filter_twice<T: Exact>(items: [T], loose: fn(T) -> Bool, strict: fn(T) -> Bool) {
  require every item in items { loose(item) or not strict(item) }
  claim identical(items.filter(loose).filter(strict), items.filter(strict))
}

pub proof fn filter_is_run<T: Exact>(items: [T], start: Int, end: Int, test: fn(T) -> Bool) {
  require 0 <= start <= end <= items.size
  require every i, item in items { test(item) == (start <= i < end) }
  claim identical(items.filter(test), items[start..end])

  filter_none(items[..start], test)
  filter_all(items[start..end], test)
}

// Two filters can be applied in either order, even with a map between them.
pub proof fn filters_swap<T: Exact, U: Exact>(
  items: [T],
  keep: fn(T) -> Bool,
  f: fn(T) -> U,
  test: fn(U) -> Bool,
) {
  claim identical(
    items.filter(keep).map(f).filter(test),
    items.filter(item => test(f(item))).filter(keep).map(f),
  )

  if items.size == 0 { return }
  (rest, last) = (items[..items.size - 1], items[items.size - 1..])
  filters_swap(rest, keep, f, test)
  filter_join(rest, last, keep)
  map_join(rest.filter(keep), last.filter(keep), f)
  filter_join(rest.filter(keep).map(f), last.filter(keep).map(f), test)
  filter_join(rest.filter(item => test(f(item))), last.filter(item => test(f(item))), keep)
}
