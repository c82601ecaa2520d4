// Finds the stretches of time in which a load is over a capacity.

// An unbroken stretch of minutes over a resource's capacity. `worst` is the first at its peak.
pub data Overload { from: Int, to: Int, worst: Int, load: Int }

pub spec fn is_overload(overload: Overload, loads: [Int], capacity: Int) -> Bool {
  is_overloaded_throughout(overload, loads, capacity)
    and (overload.to == loads.size or loads[overload.to] <= capacity)
}

// All that makes an overload, except that it may go on.
spec fn is_overloaded_throughout(overload: Overload, loads: [Int], capacity: Int) -> Bool {
  0 <= overload.from <= overload.worst < overload.to <= loads.size
    and (overload.from == 0 or loads[overload.from - 1] <= capacity)
    and loads[overload.worst] == overload.load
    and every minute in overload.from..overload.to { capacity < loads[minute] <= overload.load }
    and every minute in overload.from..overload.worst { loads[minute] < overload.load }
}

pub spec fn are_in_order(found: [Overload]) -> Bool {
  every later in 0..found.size {
    every earlier in 0..later { found[earlier].to < found[later].from }
  }
}

pub spec fn includes(found: [Overload], minute: Int) -> Bool {
  any overload in found { overload.from <= minute < overload.to }
}

// Returns all of the overloads, in order.
pub fn find_overloads(loads: [Int], capacity: Int) -> List<Overload> {
  claim every overload in result { is_overload(overload, loads, capacity) }
  claim are_in_order(result)
  claim every minute, load in loads { load <= capacity or includes(result, minute) }

  var found = List<Overload>()
  for minute, load in loads {
    invariant every overload in found {
      is_overloaded_throughout(overload, loads, capacity)
        and overload.to <= minute
        and (overload.to == minute or loads[overload.to] <= capacity)
    }

    invariant are_in_order(found)
    invariant every past in 0..minute { loads[past] <= capacity or includes(found, past) }
    invariant if minute > 0 and loads[minute - 1] > capacity {
      found.size > 0 and found[found.size - 1].to == minute
    }

    if load <= capacity { continue }
    if minute == 0 or loads[minute - 1] <= capacity {
      found.push(Overload { from: minute, to: minute, worst: minute, load })
    }

    edit latest = found[found.size - 1]
    latest.to += 1
    if load > latest.load { (latest.worst, latest.load) = (minute, load) }
  }

  found
}
