import ./helpers/runs
import ./helpers/samples

// Returns why the demo's rules are refused after this edit.
fn refusal(before: Str, after: Str) -> Text {
  _ = parse(samples.rules_json.replace(before, after)) catch e { return "{e}" }
  "accepted"
}

test "the demo's rules are read" {
  species = parse(samples.rules_json).species
  expect species.map(one => one.code) == ["COD", "PLE", "MAC"]
  expect species[0].gutted_to_whole == 1.17
  expect species[1].sizes[0] == SizeBand { grade: "1", min_whole_g: 0, min_length_mm: 410 }
}

test "a grade that no fish could get is refused" {
  expect refusal("8000", "4500")
    == `"species[0].sizes": a band is hidden by an earlier one: put the largest first`
  expect refusal(`72, "max_temp_c": 4`, `24, "max_temp_c": 2`)
    == `"species[0].freshness": a limit is hidden by an earlier one: put the freshest first`
}

test "a name that's blank or used twice is refused" {
  expect refusal("PLE", "COD") == "two species have the same code"
  expect refusal(`"2"`, `"1"`) == `"species[0].sizes": two bands have the same grade`
  expect refusal(`"A"`, `"E"`) == `"species[0].freshness": two limits have the same grade`
  expect refusal("Plaice", each("", " Plaice", `Pla\nice`))
    == `"species[1].name": must be printable text with no spaces around it`
}

test "a code with a character that was lost in conversion is refused" {
  expect refusal("PLE", "S\u{fffd}L") == `"species[1].code": has an unreadable character, U+FFFD`
}

test "a code is refused just if the totals have such a row of their own" {
  // This line has no code, so every row's label is the report's own.
  report = runs.outputs(runs.night_in_batches([copy "junk".bytes], 1, 100)).report
  section = report.cut_text("BY SPECIES\n").1 else panic("the report has those totals")
  labels = section.lines()[1..].filter(row => not row.ends_with(".")).map(row => "{row.cut(' ').0}")
  expect not labels.is_empty()

  for label in labels {
    expect refusal("PLE", label).contains("\"{label}\"")
    expect refusal("Plaice", label) == "accepted" and refusal(`"E"`, "\"{label}\"") == "accepted"
    for code in [label.lower_ascii(), label.upper_ascii(), "{label}s", "x{label}", label + label] {
      if code != label { expect refusal("PLE", code) == "accepted" }
    }
  }
}

test "a number is never rounded or forced into range" {
  expect refusal("1.17", "0.99") == `"species[0].gutted_to_whole": must be 1 to 20`
  expect refusal("1.17", "1.1705")
    == `"species[0].gutted_to_whole": must have at most 3 digits after the point`
  expect refusal("25000", "0") == `"species[0].box_g": must be at least 1`
  expect refusal("0.6", "1.6") == `"species[0].condition": min is above max`
}

test "a misspelled minimum is refused" {
  expect refusal("min_length_mm", "min_len").ends_with("Did you mean min_length_mm?")
}

test "the sale order is by name unless the rules say otherwise" {
  expect parse(samples.rules_json).sale_order == :name
  expect parse(samples.rules_with_order(`"name"`)).sale_order == :name
  expect parse(samples.rules_with_order(`"landing"`)).sale_order == :landing
}

test "any other sale order is refused, by the field's name" {
  value = each(`"Landing"`, `"landing "`, `""`, "null", "1", "true", `["name"]`, `{"landing":{}}`)
  expect refusal(`"species"`, `"sale_order": ` + value + `, "species"`)
    .starts_with(`"sale_order": `)
}
