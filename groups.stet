// Lists of keys' numbers, one for each id, end to end.

pub type Groups { starts: List<Size>, numbers: List<Size> }

// Lists the numbers from `from` on under their ids. The nth one's are `ids[runs[n]..runs[n + 1]]`.
internal fn Groups.new(id_count: Size, ids: [Size], runs: [Size], from: Size) -> Groups {
  proved require are_runs(runs, ids.size) and every id in ids { id < id_count }
  claim every id in 0..id_count { is_in_order(result.members(id), from, from + runs.size - 1) }
  claim every n in 0..runs.size - 1 {
    every at in runs[n]..runs[n + 1] { result.members(ids[at]).has(from + n) }
  }

  var starts = count_by_id(id_count, ids)

  // Each list's start is kept one place along, and has moved to the next list's when it's full.
  var numbers = List<Size>.filled(ids.size, 0)
  for n in 0..runs.size - 1 {
    invariant is_filled_to(starts, numbers, ids, runs[n], id_count, from, from + n)
    invariant every done in 0..n {
      every at in runs[done]..runs[done + 1] {
        is_listed(starts, numbers, ids, ids[at], from + done)
      }
    }

    for at in runs[n]..runs[n + 1] {
      invariant is_filled_to(starts, numbers, ids, at, id_count, from, from + n + 1)
      invariant every done in 0..n {
        every other in runs[done]..runs[done + 1] {
          is_listed(starts, numbers, ids, ids[other], from + done)
        }
      }

      invariant every other in runs[n]..at { is_listed(starts, numbers, ids, ids[other], from + n) }

      place(edit starts, edit numbers, ids, at, from, from + n)
    }
  }

  proof counts_grow(ids, ids.size, ids.size)
  spec ends = starts
  spec placed = numbers
  groups = Groups { starts, numbers }
  prove every id in 0..id_count { ends[id] == below(ids, ids.size, id) }
  prove every id in 0..id_count {
    groups.members(id) == placed[below(ids, ids.size, id)..ends[id + 1]]
  }

  groups
}

// Returns how many ids are below each one, kept one place along.
inline fn count_by_id(id_count: Size, ids: [Size]) -> List<Size> {
  proved require every id in ids { id < id_count }
  claim result.size == id_count + 2
    and every at, start in result { start == below(ids, ids.size, at - 1) }

  var starts = List<Size>.filled(id_count + 2, 0)
  for n, id in ids {
    invariant starts.size == id_count + 2
    invariant every at, count in starts { count == below(ids, n, at - 1) - below(ids, n, at - 2) }

    starts[id + 2] += 1
  }

  for n in 1..starts.size {
    invariant every at, count in starts {
      count == below(ids, ids.size, at - 1) - if at < n { 0 } else { below(ids, ids.size, at - 2) }
    }

    starts[n] += starts[n - 1]
  }

  starts
}

inline fn place(
  edit starts: [Size],
  edit numbers: [Size],
  ids: [Size],
  at: Size,
  from: Size,
  number: Size,
) {
  proved require at < ids.size and from <= number and every id in ids { id < starts.size - 2 }
  proved require is_filled_to(starts, numbers, ids, at, starts.size - 2, from, number + 1)
  claim is_filled_to(starts, numbers, ids, at + 1, starts.size - 2, from, number + 1)
  claim is_listed(starts, numbers, ids, ids[at], number)
  claim every id in 0..starts.size - 2 {
    every other: Size {
      is_listed(starts, numbers, ids, id, other)
        or not is_listed(old starts, old numbers, ids, id, other)
    }
  }

  id = ids[at]
  proof counts_grow(ids, at, ids.size)
  proof counts_grow(ids, at + 1, ids.size)
  prove every other in 0..starts.size - 2 {
    other == id
      or starts[id + 1] < below(ids, ids.size, other)
      or starts[id + 1] >= starts[other + 1]
  }

  numbers[starts[id + 1]] = number
  starts[id + 1] += 1
}

pub fn Groups.of(self, id: Size) -> [Size] {
  claim result == @members(id)

  @numbers[@starts[id]..@starts[id + 1]]
}

// These definitions are for claims, and are never compiled.

internal spec fn Groups.members(self, id: Int) -> [Size] {
  opaque

  if 0 <= id < @starts.size - 1 and @starts[id] <= @starts[id + 1] <= @numbers.size {
    @numbers[@starts[id]..@starts[id + 1]]
  } else {
    []
  }
}

// The numbers are in this range, and never descend.
internal spec fn is_in_order(numbers: [Size], from: Int, to: Int) -> Bool {
  (every number in numbers { from <= number < to }) and every j in 0..numbers.size {
    every i in 0..j { numbers[i] <= numbers[j] }
  }
}

internal spec fn are_runs(runs: [Size], total: Int) -> Bool {
  runs.size > 0
    and runs[0] == 0
    and runs[runs.size - 1] == total
    and is_in_order(runs, 0, total + 1)
}

// How many of the first `count` ids are below this one.
spec fn below(ids: [Size], count: Int, id: Int) -> Int {
  claim 0 <= result <= max(count, 0) and (id > 0 or result == 0)

  if count <= 0 or count > ids.size { return 0 }
  below(ids, count - 1, id) + Int(ids[count - 1] < id)
}

// The first `count` ids have had their numbers placed, which were in order and in this range.
spec fn is_filled_to(
  starts: [Size],
  numbers: [Size],
  ids: [Size],
  count: Int,
  id_count: Int,
  from: Int,
  to: Int,
) -> Bool {
  starts.size == id_count + 2
    and id_count >= 0
    and starts[0] == 0
    and numbers.size == ids.size
    and every id in 0..id_count {
      first = below(ids, ids.size, id)
      starts[id + 1] == first + below(ids, count, id + 1) - below(ids, count, id)
        and starts[id + 1] <= numbers.size
        and every j in first..starts[id + 1] {
          from <= numbers[j] < to and every i in first..j { numbers[i] <= numbers[j] }
        }
    }
}

spec fn is_listed(starts: [Size], numbers: [Size], ids: [Size], id: Int, number: Int) -> Bool {
  0 <= id < starts.size - 1 and any at, other in numbers {
    other == number and below(ids, ids.size, id) <= at < starts[id + 1]
  }
}

// A range of ids has no more of the first `few` than of the first `more`.
proof fn counts_grow(ids: [Size], few: Int, more: Int) {
  require 0 <= few <= more <= ids.size
  claim every a: Size {
    every b: Size {
      a > b
        or 0 <= below(ids, few, b) - below(ids, few, a) <= below(ids, more, b) - below(ids, more, a)
    }
  }

  if more > 0 { counts_grow(ids, min(few, more - 1), more - 1) }
}
