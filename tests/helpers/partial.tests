// What a machine may show before it has finished, or once it's out of memory. It may be behind the
// model's report, but never wrong.
import ./model { Report, Seen, Term }

pub fn check_so_far(shown: Report, final: Report) {
  expect shown.results.size == final.results.size
  for line, result in shown.results { expect leads_to(result, final.results[line]) }

  expect is_selection(shown.faults, final.faults, leads_to)

  // Holes and marks don't wait for a run.
  expect shown.blanks.size == final.blanks.size
  for node, blank in final.blanks {
    so_far = shown.blanks.get(node) else panic("hole {node} isn't listed")
    expect so_far.expected == blank.expected and so_far.mark == blank.mark
    expect is_selection(so_far.visits, blank.visits, (early, late) => is_same_visit(early, late))
  }
}

// Whether each item of `some_of` matches one of `all`, in the same order.
fn is_selection<T>(some_of: [T], all: [T], matches: fn(T, T) -> Bool) -> Bool {
  var found = 0
  for item in all {
    if found < some_of.size and matches(some_of[found], item) { found += 1 }
  }

  found == some_of.size
}

fn is_same_visit(shown: [Seen], final: [Seen]) -> Bool {
  shown.map(seen => seen.variable) == final.map(seen => seen.variable)
    and every i in 0..shown.size { leads_to(shown[i].term, final[i].term) }
}

fn leads_to(shown: Term, final: Term) -> Bool {
  match (shown, final) {
    (:running, _) => true
    // Earlier visits may still be to come, so the two are numbered differently.
    (:hole(node, _), :hole(other, _)) => node == other
    (:list(first, rest), :list(final_first, final_rest)) => {
      leads_to(first, final_first) and leads_to(rest, final_rest)
    }
    (:calculation(node, operands, fault), :calculation(other, final_operands, final_fault)) => {
      node == other
        and (fault is none or fault == final_fault)
        and every i in 0..operands.size { leads_to(operands[i], final_operands[i]) }
    }
    (:calculation(_, _, none), :number(_) | :boolean(_) | :text(_)) => may_get_value(shown)
    // A branch whose subject arrives can come to anything, even the same branch in a later pass.
    (:branch(_, _), _) if may_get_value(shown) => true
    (:branch(node, subject), :branch(other, final_subject)) => {
      node == other and leads_to(subject, final_subject)
    }
    else => shown == final
  }
}

// False if it needs a hole or a fault.
fn may_get_value(term: Term) -> Bool {
  match term {
    :hole(_, _) | :calculation(_, _, some(_)) => false
    :calculation(_, operands, none) => operands.all(operand => may_get_value(operand))
    :branch(_, subject) => may_get_value(subject)
    else => true
  }
}
