// Says how well each standard reads back, and which samples that puts in doubt. Those are only
// warnings: leaving a well out is the biologist's decision.
import ./analysis { Analysis }
import ./calibration { Curve }
import ./plate { Percent, Plate, Role }
import ./stats { difference, mean }
import ./well { Well, well_count }

// A concentration that misses by this share of a standard's has only been rounded.
const rounding = 1e-9

// There's no read-back or recovery if the curve never reaches the standard's reading.
pub data Check { read_back: F64?, recovery: F64?, is_poor: Bool }

pub data Standard { concentration: F64, used: Size, excluded: Size, mean_net: F64?, check: Check? }

pub fn Standard.is_poor(self) -> Bool { @check is some(check) and check.is_poor }

pub fn Standard.verdict(self) -> Str? {
  if (try @check).is_poor { "poor" } else { "ok" }
}

// It has a check just if there's a curve, it isn't 0 and it has a mean. It's then ok if the curve
// reads it back within the limit, and poor if not. The 1e-7 is left to rounding.
spec fn Standard.is_checked(self, results: Analysis, limit: Percent) -> Bool {
  if results.calibration is :fitted(curve) and @concentration > 0.0 and @mean_net is some(net) {
    @check is some(check)
      and if curve.solve(net) is :at(found) {
        miss = (found / @concentration * 100.0 - 100.0).abs()
        (if miss <= F64(limit) { not check.is_poor })
          and (if not check.is_poor { miss <= F64(limit) + 1.01e-7 })
      } else {
        check.is_poor
      }
  } else {
    @check is none
  }
}

// One for each concentration on the plate, lowest first.
pub fn standards(results: Analysis, limit: Percent) -> List<Standard> {
  claim every well in results.wells {
    if well.role is :standard(level) { result.any(it => it.concentration == level) }
  }

  claim every standard in result { standard.is_checked(results, limit) }

  var levels = List<F64>()
  for at, well in results.wells {
    invariant every earlier in results.wells[..at] {
      if earlier.role is :standard(level) { levels.any(it => it == level) }
    }

    if well.role is :standard(level) { levels.push_unique(level) }
  }

  levels.sorted_by(level => level).map(level => standard_at(level, results, limit))
}

fn standard_at(concentration: F64, results: Analysis, limit: Percent) -> Standard {
  claim identical(result.concentration, concentration) and result.is_checked(results, limit)

  wells = results.wells.filter(well => well.role is :standard(level) and level == concentration)
  mean_net = net_mean(wells.filter_map(well => well.counted), results.blank)
  Standard {
    concentration,
    used: wells.count(well => well.status is :calibrates),
    excluded: wells.count(well => well.status is :excluded),
    mean_net,
    check: match (results.calibration, mean_net) {
      (:fitted(curve), some(net)) if concentration > 0.0 =>
        check_of(concentration, net, curve, limit)
      else => none
    },
  }
}

// The blank is subtracted last, so that a standard which reads like the blanks has 0 and not 1e-17.
fn net_mean(readings: [F64], blank: F64?) -> F64? { difference(try mean(readings), try blank) }

fn check_of(concentration: F64, net: F64, curve: Curve, limit: Percent) -> Check {
  :at(read_back) = curve.solve(net)
    else return Check { read_back: none, recovery: none, is_poor: true }
  recovery = read_back / concentration * 100.0
  is_close = (recovery - 100.0).abs() <= F64(limit) + 100.0 * rounding
  Check { read_back, recovery, is_poor: not is_close }
}

pub fn is_poor_standard(role: Role, standards: [Standard]) -> Bool {
  role is :standard(level) and standards.any(it => it.concentration == level and it.is_poor())
}

// The sample wells whose concentrations are at a poor standard, or next to one.
pub fn doubtful(results: Analysis, standards: [Standard]) -> List<Well> {
  // Only a sample with a concentration is doubtful, and only if some standard is poor.
  claim every well in result {
    results.wells[well].status is :measured(_) and standards.any(it => it.is_poor())
  }

  // Any that isn't flagged is kept from each poor standard by another standard that counts.
  claim every well in 0..well_count {
    if concentration_in(results, well) is some(found) and not result.has(well) {
      every poor in standards {
        if poor.is_poor() {
          any other in standards {
            other.used > 0 and other.separates(found, poor.concentration)
          }
        }
      }
    }
  }

  var wells = List<Well>()
  for well in 0..well_count {
    if concentration_in(results, well) is some(found) and is_in_doubt(found, standards) {
      wells.push(well)
    }
  }

  wells
}

// It's past the poor standard, and no further from that than `found` is, but for a billionth.
spec fn Standard.separates(self, found: F64, poor: F64) -> Bool {
  if found > poor {
    poor < @concentration and @concentration * (1.0 - 1e-9) <= found
  } else {
    found < poor and @concentration < poor and found <= @concentration * (1.0 + 1e-9)
  }
}

// No sample that has a concentration escapes being judged, and it's judged before its dilution.
pub proof fn every_concentration_is_judged(sheet: Plate, well: Well) {
  claim if analysis.analyze(sheet) returns results
      and results.wells[well].status is :measured(concentration) {
    sheet.roles[well] is :sample(sample)
      and concentration_in(results, well) is some(found)
      and identical(concentration, found * sample.dilution)
  }
}

// A sample well's concentration before it's multiplied by its dilution.
fn concentration_in(results: Analysis, well: Well) -> F64? {
  if results.wells[well].status is not :measured(_) { return none }
  :fitted(curve) = results.calibration else return none
  if curve.estimate(try results.wells[well].net) is :within(found) { found } else { none }
}

fn is_in_doubt(found: F64, standards: [Standard]) -> Bool {
  standards.any(
    poor => poor.is_poor() and not standards.any(other => {
      other.used > 0 and has_reached(poor.concentration, found, other.concentration)
    })
  )
}

// Whether the way from one standard to a concentration gets as far as another standard.
fn has_reached(from: F64, to: F64, other: F64) -> Bool {
  (from < other and from < to and to >= other * (1.0 - rounding))
    or (from > other and from > to and to <= other * (1.0 + rounding))
}
