// Says why a fish is on the inspection list.
import ./facts { Fault }
import ./flaws { Check }
import ./held { Held }
import ./units { AgeSeconds, Millidegrees, Millimeters, seconds_per_hour }

// Gives every reason, so that an inspector who clears one doesn't pass a fish that has another.
pub fn add(edit out: List<u8>, fish: Held) {
  if fish.flaws.is_condemned() { return out.extend("condemned") }

  start = out.size
  if fish.flaws.is_misread() {
    for fault in Fault.all {
      if not fish.flaws.has_fault(fault) { continue }
      if out.size > start { out.extend("; ") }
      out.extend(fault.message)
    }
  }

  for check in Check.all {
    if not fish.flaws.has_failed(check) { continue }
    if out.size > start { out.extend("; ") }
    add_check(edit out, check, fish)
  }
}

fn add_check(edit out: List<u8>, check: Check, fish: Held) {
  match check {
    :too_light => {
      out.extend("too light for ")
      add_length(edit out, fish.known_length())
      out.extend(" mm")
    }
    :too_heavy => {
      out.extend("too heavy for ")
      add_length(edit out, fish.known_length())
      out.extend(" mm")
    }
    :too_small => {
      out.extend("below every size band (")
      add_length(edit out, fish.known_length())
      out.extend(" mm)")
    }
    :too_cold => {
      out.extend("too cold (")
      add_degrees(edit out, fish.known_temperature())
      out.extend(" °C)")
    }
    :too_old_or_warm => {
      out.extend("too old or warm (")
      add_hours(edit out, fish.known_age())
      out.extend(" h, ")
      add_degrees(edit out, fish.known_temperature())
      out.extend(" °C)")
    }
  }
}

// These three add just a number, or a ? if it's unusable.
inline fn add_length(edit out: List<u8>, known: Millimeters?) {
  length = known else return out.push('?')
  out.extend_number(length, 10)
}

// Rounds up, so that a fish that's past a limit never seems to be just at it.
inline fn add_hours(edit out: List<u8>, known: AgeSeconds?) {
  age = known else return out.push('?')
  tenths = (Int(age) * 10).ceil_div(seconds_per_hour)
  out.extend_number(tenths / 10, 10)
  out.push('.')
  out.extend_number(tenths % 10, 10)
}

inline fn add_degrees(edit out: List<u8>, known: Millidegrees?) {
  temperature = known else return out.push('?')
  if temperature < 0 { out.push('-') }
  thousandths = Int(temperature).abs()
  out.extend_number(thousandths / 1000, 10)

  var rest = thousandths % 1000
  if rest != 0 { out.push('.') }
  while rest != 0 {
    out.push(u8('0' + rest / 100))
    rest = rest % 100 * 10
  }
}
