// What a shade comes to for a weight of fabric, and how a recipe differs from that.
//
// Fabric is weighed to the gram and a percentage has four places, so one times the other is a whole
// number of micrograms. That's why `Grams` has six places: no target or cap is ever rounded.
import json { Json }
import ./shade { Cap, DyeName, ShadeDye, ShadeDyes, max_dyes }

pub type Kilograms = Decimal(3)
pub type FabricWeight = Kilograms where 0 < it <= 100_000

pub type Grams = Decimal(6)

// The most that any shade allows is 100% of the heaviest lot, with a tolerance of 100%.
pub type Dose = Grams where 0 < it <= 200_000_000
pub type Doses = Map<DyeName, Dose> where 1 <= it.size <= max_dyes

pub fn total(doses: Doses) -> Grams { Grams.units(doses.values().sum(dose => dose.units)) }

// The most that a lot's signed top-ups may add, in all dyes together.
pub fn cap(percent: Cap, fabric: FabricWeight) -> Grams {
  Grams.units(fabric.units * percent.units)
}

// The weight that a dye should have, and the least and the most that are within tolerance.
pub data Target is Json { grams: Grams, min_grams: Grams, max_grams: Grams }

pub fn target(dye: ShadeDye, fabric: FabricWeight) -> Target {
  claim is_target(result, dye, fabric)

  // There's always a weight that passes, even with no tolerance.
  claim 0 < result.grams and result.min_grams <= result.grams <= result.max_grams

  exact = fabric.units * dye.percent_of_fabric.units
  slack = exact * dye.tolerance_percent.units / 10_000
  Target {
    grams: Grams.units(exact),
    min_grams: Grams.units(exact - slack),
    max_grams: Grams.units(exact + slack),
  }
}

pub fn targets(dyes: ShadeDyes, fabric: FabricWeight) -> Map<DyeName, Target> {
  claim are_targets(result, dyes, fabric)

  var found = Map<DyeName, Target>()
  for name, dye in dyes {
    invariant every other: DyeName {
      if dyes.get(other) is some(done) and not _rest.has(other) {
        found.get(other) is some(shown) and is_target(shown, done, fabric)
      } else {
        not found.has(other)
      }
    }

    found[name] = target(dye, fabric)
  }

  found
}

// Whether `found` has a target for each of the shade's dyes, and for no other.
pub spec fn are_targets(
  found: Map<DyeName, Target>,
  dyes: ShadeDyes,
  fabric: FabricWeight,
) -> Bool {
  every name: DyeName {
    if dyes.get(name) is some(dye) {
      found.get(name) is some(shown) and is_target(shown, dye, fabric)
    } else {
      not found.has(name)
    }
  }
}

// Whether this has the dye's exact weight, and limits that take in just the doses that pass.
pub spec fn is_target(shown: Target, dye: ShadeDye, fabric: FabricWeight) -> Bool {
  shown.grams.units == fabric.units * dye.percent_of_fabric.units and every dose: Dose {
    (shown.min_grams <= dose <= shown.max_grams) == is_in_tolerance(dose, dye, fabric)
  }
}

// The rule as the claims use it, with no division and so no rounding.
pub spec fn is_in_tolerance(dose: Dose, dye: ShadeDye, fabric: FabricWeight) -> Bool {
  exact = fabric.units * dye.percent_of_fabric.units
  tolerance = dye.tolerance_percent.units
  exact * (10_000 - tolerance) <= dose.units * 10_000 <= exact * (10_000 + tolerance)
}

// The other claims count micrograms, and would all stay true if the units were out by a factor of
// ten. They're in proportion to each number, so one example in the dyehouse's own units fixes them.
pub proof fn units_are_right() {
  claim cap(0.3, 100) == 300
  claim target(ShadeDye { percent_of_fabric: 2, tolerance_percent: 5 }, 100)
    == Target { grams: 2000, min_grams: 1900, max_grams: 2100 }
}

pub type Problem = missing | extra | outside_tolerance

pub data Fault is Json { problem: Problem, grams: Grams? = none, target: Target? = none }

// Returns each dye that keeps a recipe from matching its shade, with what's wrong with it.
pub fn faults(doses: Doses, dyes: ShadeDyes, fabric: FabricWeight) -> Map<DyeName, Fault> {
  claim are_faults(result, doses, dyes, fabric)

  var found = Map<DyeName, Fault>()
  for name, dye in dyes {
    invariant every other: DyeName {
      is_done = dyes.has(other) and not _rest.has(other)
      if is_done {
        is_fault(found.get(other), other, doses, dyes, fabric)
      } else {
        not found.has(other)
      }
    }

    wanted = target(dye, fabric)
    if doses.get(name) is some(dose) {
      if dose < wanted.min_grams or dose > wanted.max_grams {
        found[name] = Fault { problem: :outside_tolerance, grams: dose, target: wanted }
      }
    } else {
      found[name] = Fault { problem: :missing, target: wanted }
    }
  }

  for name, dose in doses {
    invariant every other: DyeName {
      is_done = dyes.has(other) or not _rest.has(other)
      if is_done {
        is_fault(found.get(other), other, doses, dyes, fabric)
      } else {
        not found.has(other)
      }
    }

    if not dyes.has(name) { found[name] = Fault { problem: :extra, grams: dose } }
  }

  found
}

// Whether `found` has every dye that's at fault, and no other.
pub spec fn are_faults(
  found: Map<DyeName, Fault>,
  doses: Doses,
  dyes: ShadeDyes,
  fabric: FabricWeight,
) -> Bool {
  every name: DyeName { is_fault(found.get(name), name, doses, dyes, fabric) }
}

// Whether `found` has this dye's problem, its weight in the recipe and its target in the shade.
spec fn is_fault(
  found: Fault?,
  name: DyeName,
  doses: Doses,
  dyes: ShadeDyes,
  fabric: FabricWeight,
) -> Bool {
  fault = found else return problem_with(name, doses, dyes, fabric) is none
  problem_with(name, doses, dyes, fabric) == fault.problem
    and fault.grams == doses.get(name)
    and if dyes.get(name) is some(dye) {
      fault.target is some(shown) and is_target(shown, dye, fabric)
    } else {
      fault.target is none
    }
}

pub spec fn problem_with(
  name: DyeName,
  doses: Doses,
  dyes: ShadeDyes,
  fabric: FabricWeight,
) -> Problem? {
  match (doses.get(name), dyes.get(name)) {
    (none, none) => none
    (none, some(_)) => :missing
    (some(_), none) => :extra
    (some(dose), some(dye)) => if is_in_tolerance(dose, dye, fabric) {
      none
    } else {
      :outside_tolerance
    }
  }
}
