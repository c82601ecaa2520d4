// Which of two sets of schedules is better for runs that take what the file says. It goes by
// freshly expanded schedules, and by the year's own minutes.
import big { Integer }
import ./calendar { Calendar }
import ./jobs { Job, Resource }
import ./load { loads_of_year }
import ./order { early_in_all, minutes_too_early }
import ./strains { weight_of }

// Whether `one` has fewer minutes too early than `other`, or as many and no more strain.
pub spec fn is_no_worse(
  one: [Job],
  other: [Job],
  resources: [Resource],
  calendar: Calendar,
) -> Bool {
  (early, other_early) = (early_in_all(one, calendar), early_in_all(other, calendar))
  if early != other_early { return early < other_early }

  denominator = product_of_squares(resources)
  resources.sum(resource => strain_on(resource, one, calendar, denominator))
    <= resources.sum(resource => strain_on(resource, other, calendar, denominator))
}

// The square of each overload as a share of capacity, summed over the year's minutes. That's a
// fraction, and this is its numerator.
spec fn strain_on(resource: Resource, jobs: [Job], calendar: Calendar, denominator: Int) -> Int {
  squared_excess(loads_of_year(jobs, resource.name, calendar), resource.capacity)
    * (denominator / (resource.capacity * resource.capacity))
}

spec fn squared_excess(loads: [Int], capacity: Int) -> Int {
  loads.sum(load => max(load - capacity, 0) * max(load - capacity, 0))
}

spec fn product_of_squares(resources: [Resource]) -> Int {
  claim result > 0

  last = resources.last() else return 1
  product_of_squares(resources[..resources.size - 1]) * last.capacity * last.capacity
}

pub fn is_as_good(one: [Job], other: [Job], resources: [Resource], calendar: Calendar) -> Bool {
  claim result == is_no_worse(one, other, resources, calendar)

  (early, other_early) = (minutes_too_early(one, calendar), minutes_too_early(other, calendar))
  if early != other_early { return early < other_early }

  var denominator = Integer.from_int(1)
  for done, resource in resources {
    invariant denominator.value() == product_of_squares(resources[..done])

    denominator = denominator.mul_int(resource.capacity).mul_int(resource.capacity)
  }

  strain(one, resources, calendar, denominator)
      .compare(strain(other, resources, calendar, denominator))
    <= 0
}

fn strain(jobs: [Job], resources: [Resource], calendar: Calendar, denominator: Integer) -> Integer {
  proved require denominator.value() > 0
  claim result.value()
    == resources.sum(resource => strain_on(resource, jobs, calendar, denominator.value()))

  var total = Integer.from_int(0)
  for done, resource in resources {
    invariant total.value()
      == resources[..done].sum(each => strain_on(each, jobs, calendar, denominator.value()))

    loads = load.timeline(jobs, resource.name, calendar)
    prove loads == loads_of_year(jobs, resource.name, calendar)
    weight = weight_of(resource.capacity, denominator)
    prove weight.value() == denominator.value() / (resource.capacity * resource.capacity)
    total = total.add(Integer.from_i128(sum_squared_excess(loads, resource.capacity)).mul(weight))
  }

  total
}

fn sum_squared_excess(loads: [Int], capacity: Int) -> i128 {
  claim result == squared_excess(loads, capacity)

  var total = i128(0)
  for load in loads {
    excess = max(load - capacity, 0)
    total += i128(excess) * excess
  }

  total
}
