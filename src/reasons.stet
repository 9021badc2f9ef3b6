// Says why a fish is on the inspection list.
import ./batches { Held }
import ./facts { Fault }
import ./flaws { Check }
import ./units { AgeSeconds, Millidegrees, seconds_per_hour }

// Gives every reason, so that an inspector who clears one doesn't pass a fish that has another.
pub fn add(edit out: List<u8>, fish: Held) {
  if fish.flaws.is_condemned() { return out.extend("condemned") }

  start = out.size
  if fish.flaws.is_misread() {
    for fault in Fault.all {
      if not fish.flaws.has_fault(fault) { continue }
      if out.size > start { out.extend("; ") }
      out.extend(fault.message)
    }
  }

  for check in Check.all {
    if not fish.flaws.has_failed(check) { continue }
    if out.size > start { out.extend("; ") }
    add_check(edit out, check, fish)
  }
}

fn add_check(edit out: List<u8>, check: Check, fish: Held) {
  match check {
    :too_light => add_length(edit out, "too light for ", fish.length, " mm")
    :too_heavy => add_length(edit out, "too heavy for ", fish.length, " mm")
    :too_small => add_length(edit out, "below every size band (", fish.length, " mm)")
    :too_cold => {
      out.extend("too cold (")
      add_degrees(edit out, fish.temperature)
    }
    :too_old_or_warm => {
      out.extend("too old or warm (")
      if fish.known_age() is some(age) { add_hours(edit out, age) } else { out.extend("? h, ") }
      if fish.known_temperature() is some(degrees) {
        add_degrees(edit out, degrees)
      } else {
        out.extend("? °C)")
      }
    }
  }
}

inline fn add_length(edit out: List<u8>, before: Str, length: u16, after: Str) {
  out.extend(before)
  out.extend_number(length, 10)
  out.extend(after)
}

// Rounds up, so that a fish that's past a limit never seems to be just at it.
fn add_hours(edit out: List<u8>, age: AgeSeconds) {
  tenths = (Int(age) * 10).ceil_div(seconds_per_hour)
  out.extend_number(tenths / 10, 10)
  out.push('.')
  out.extend_number(tenths % 10, 10)
  out.extend(" h, ")
}

fn add_degrees(edit out: List<u8>, temperature: Millidegrees) {
  if temperature < 0 { out.push('-') }
  thousandths = Int(temperature).abs()
  out.extend_number(thousandths / 1000, 10)

  var rest = thousandths % 1000
  if rest != 0 { out.push('.') }
  while rest != 0 {
    out.push(u8('0' + rest / 100))
    rest = rest % 100 * 10
  }

  out.extend(" °C)")
}
