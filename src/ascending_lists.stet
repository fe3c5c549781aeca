// Treats ascending lists of numbers as sets. The numbers may be those of records or of values.

pub fn has_number(numbers: [Size], number: Size) -> Bool {
  proved require is_ascending(numbers)
  claim result == numbers.has(number)

  numbers.get(skip_below(numbers, 0, number)) == number
}

// Returns each of some numbers once, in ascending order.
pub fn ascending(take numbers: List<Size>) -> List<Size> {
  claim is_ascending(result)
  claim every number: Size { result.has(number) == (old numbers).has(number) }

  numbers.sort()
  numbers.dedup()
  numbers
}

// Returns the numbers that are in both of two ascending lists.
pub fn intersection(left: [Size], right: [Size]) -> List<Size> {
  proved require is_ascending(left), is_ascending(right)
  claim is_intersection(result, left, right)

  if left.size <= right.size { find_each(left, right) } else { find_each(right, left) }
}

fn find_each(few: [Size], many: [Size]) -> List<Size> {
  proved require is_ascending(few), is_ascending(many)
  claim is_intersection(result, few, many)

  var found = List<Size>(), at: Size = 0
  for done, number in few {
    invariant every skipped in 0..at { done > 0 and many[skipped] < few[done - 1] }

    at = skip_below(many, at, number)
    if at < many.size and many[at] == number { found.push(number) }
  }

  found
}

// Returns the numbers that are in either of two ascending lists.
pub fn union(left: [Size], right: [Size]) -> List<Size> {
  proved require is_ascending(left), is_ascending(right)
  claim is_ascending(result)
  claim every number: Size {
    result.has(number) == (left.has(number) or right.has(number))
  }

  var both = List<Size>(), at: Size = 0
  both.reserve(left.size + right.size)
  for done, number in left {
    invariant every each in both { done > 0 and each <= left[done - 1] }

    end = skip_below(right, at, number)
    both.extend(right[at..end])
    at = end
    if at == right.size or right[at] != number { both.push(number) }
  }

  both.extend(right[at..])
  both
}

// Returns the numbers that are in the first of two ascending lists, and not in the second.
pub fn difference(left: [Size], right: [Size]) -> List<Size> {
  proved require is_ascending(left), is_ascending(right)
  claim is_ascending(result)
  claim every number: Size {
    result.has(number) == (left.has(number) and not right.has(number))
  }

  var kept = List<Size>(), at: Size = 0
  for done, number in left {
    invariant every skipped in 0..at { done > 0 and right[skipped] < left[done - 1] }

    at = skip_below(right, at, number)
    if at == right.size or right[at] != number { kept.push(number) }
  }

  kept
}

// Returns the first position from `start` on whose number isn't below `target`. The stride doubles
// and then halves, so that the time depends on the logarithm of the distance.
fn skip_below(numbers: [Size], start: Size, target: Size) -> Size {
  proved require is_ascending(numbers), start <= numbers.size
  claim start <= result <= numbers.size
  claim every skipped in start..result { numbers[skipped] < target }
  claim result == numbers.size or numbers[result] >= target

  var at = start, stride = 1
  while stride <= numbers.size - at and numbers[at + stride - 1] < target {
    at += stride
    stride *= 2
  }

  while stride > 1 {
    // The answer is less than a stride ahead.
    invariant stride > numbers.size - at or numbers[at + stride - 1] >= target

    stride -= stride / 2
    if stride <= numbers.size - at and numbers[at + stride - 1] < target { at += stride }
  }

  at
}

// The claims above are written in these terms.

pub spec fn is_ascending(numbers: [Size]) -> Bool {
  every later in 0..numbers.size {
    every earlier in 0..later { numbers[earlier] < numbers[later] }
  }
}

pub spec fn is_intersection(both: [Size], left: [Size], right: [Size]) -> Bool {
  is_ascending(both)
    and (every number in both { left.has(number) and right.has(number) })
    and every number in left {
      if right.has(number) { both.has(number) }
    }
}

pub proof fn same_members_ascending(a: [Size], b: [Size]) {
  require is_ascending(a), is_ascending(b)
  require every each in a { b.has(each) }
  require every each in b { a.has(each) }
  claim a == b
}
