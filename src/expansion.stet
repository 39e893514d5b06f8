// Finds every single fault, and every pair of faults, that is sufficient to cause a tree's event.
// It tries them all, 64 at a time, with one in each bit of a word.
import ./logic { Cause, Logic, occurs, order_is_ignored }

spec fn is_fault(logic: Logic, at: Int) -> Bool {
  0 <= at < logic.causes.size and logic.causes[at].kind == :fault
}

// Whether these two faults, with no others, cause the event.
spec fn triggers(logic: Logic, first: Int, second: Int) -> Bool {
  occurs(logic.causes, logic.causes.size - 1, first, second)
}

pub spec fn is_single(logic: Logic, fault: Int) -> Bool {
  is_fault(logic, fault) and triggers(logic, fault, fault)
}

pub spec fn is_pair(logic: Logic, first: Int, second: Int) -> Bool {
  is_fault(logic, first)
    and is_fault(logic, second)
    and triggers(logic, first, second)
    and not triggers(logic, first, first)
    and not triggers(logic, second, second)
}

// What one position of a Logic can do to its event. A pair is listed once, under its earlier fault.
pub data Finding { is_single: Bool, partners: List<Int> }

// Returns a Finding for each of the logic's positions.
pub fn expand(logic: Logic) -> List<Finding> {
  claim result.size == logic.causes.size
  claim every at in 0..result.size { result[at].is_single == is_single(logic, at) }
  claim every at in 0..result.size { lists_pairs(logic, at, result[at].partners, result.size) }

  // No listed pair contains a fault that's listed as sufficient alone.
  claim every finding in result {
    every partner in finding.partners { not finding.is_single and not result[partner].is_single }
  }

  // No two faults, in either order, can cause the event without a reviewer being shown why.
  claim every first in 0..result.size {
    every second in 0..result.size {
      if is_fault(logic, first) and is_fault(logic, second) and triggers(logic, first, second) {
        result[first].is_single
          or result[second].is_single
          or result[first].partners.has(second)
          or result[second].partners.has(first)
      }
    }
  }

  claim never panics

  prove every first in 0..logic.causes.size {
    every second in 0..first {
      triggers(logic, first, second) == triggers(logic, second, first)
    }
  } by {
    order_is_ignored(logic.causes, logic.event(), first, second)
  }

  size = logic.causes.size
  singles = List.filled_by(
    size,
    at => logic.causes[at].kind == :fault and logic.effects_of(at)[logic.event()],
  )
  can_pair = List.filled_by(size, at => logic.causes[at].kind == :fault and not singles[at])
  List.filled_by(size, at => Finding {
    is_single: singles[at],
    partners: partners_of(logic, at, can_pair),
  })
}

// Whether `partners` has just the faults between `first` and `end` that pair with it, each once.
pub spec fn lists_pairs(logic: Logic, first: Int, partners: [Int], end: Int) -> Bool {
  (every second in partners { first < second < end and is_pair(logic, first, second) })
    and (every second in first + 1..end {
      if is_pair(logic, first, second) { partners.has(second) }
    })
    and (every i in 1..partners.size { partners[i - 1] < partners[i] })
}

fn partners_of(logic: Logic, first: Int, can_pair: [Bool]) -> List<Int> {
  proved require 0 <= first < can_pair.size == logic.causes.size
  proved require every at in 0..can_pair.size {
    can_pair[at] == (is_fault(logic, at) and not triggers(logic, at, at))
  }

  claim lists_pairs(logic, first, result, can_pair.size)

  var partners = List<Int>()
  if not can_pair[first] { return partners }

  // `triggered` has the answers for the 64 positions that end before `end`.
  var end = 0, triggered = u64(0)
  for second in first + 1..can_pair.size {
    invariant every other in second..end {
      has_bit(triggered, other - (end - 64)) == triggers(logic, first, other)
    }

    if not can_pair[second] { continue }
    if second >= end {
      triggered = try_pairs(logic, first, second)
      end = second + 64
    }

    if (triggered >> (second - (end - 64))) & 1 == 1 { partners.push(second) }
  }

  partners
}

// Says for each position whether a fault there and one at `first` together cause the event.
pub fn triggers_with(logic: Logic, first: Int) -> List<Bool> {
  claim result.size == logic.causes.size
  claim every at in 0..result.size { result[at] == occurs(logic.causes, logic.event(), first, at) }

  size = logic.causes.size
  words = List.filled_by(size.ceil_div(64), word => try_pairs(logic, first, word * 64))
  List.filled_by(size, at => (words[at / 64] >> (at % 64)) & 1 == 1)
}

// Bit k of the result says whether `first` and `from + k` together cause the event.
fn try_pairs(logic: Logic, first: Int, from: Size) -> u64 {
  claim every k in 0..64 { has_bit(result, k) == triggers(logic, first, from + k) }

  var words = List.filled(logic.causes.size, u64(0))
  for at, cause in logic.causes {
    invariant every done in 0..at {
      every k in 0..64 {
        has_bit(words[done], k) == occurs(logic.causes, done, first, from + k)
      }
    }

    words[at] = match cause.kind {
      :fault => fault_bits(at, first, from)
      :all_of => bits_in_all(words, cause.inputs)
      :any_of => bits_in_any(words, cause.inputs)
    }
  }

  words[logic.event()]
}

fn fault_bits(at: Size, first: Int, from: Size) -> u64 {
  claim every k in 0..64 { has_bit(result, k) == (at == first or at == from + k) }

  if at == first {
    u64.max_value()
  } else if from <= at < from + 64 {
    u64(1) << (at - from)
  } else {
    0
  }
}

fn bits_in_all(words: [u64], inputs: [Int]) -> u64 {
  proved require every input in inputs { 0 <= input < words.size }
  claim every k in 0..64 {
    has_bit(result, k) == every input in inputs { has_bit(words[input], k) }
  }

  var bits = u64.max_value()
  for input in inputs { bits &= words[input] }

  bits
}

fn bits_in_any(words: [u64], inputs: [Int]) -> u64 {
  proved require every input in inputs { 0 <= input < words.size }
  claim every k in 0..64 {
    has_bit(result, k) == any input in inputs { has_bit(words[input], k) }
  }

  var bits = u64(0)
  for input in inputs { bits |= words[input] }

  bits
}
