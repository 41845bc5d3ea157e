test "OPEN takes its limits in order, and leading zeros are allowed" {
  limits = Limits {
    ph_low: 640,
    ph_high: 660,
    temperature_low: 300,
    temperature_high: 330,
    hold: 60,
    gap: 45,
  }

  expect parse("OPEN v1 0640 660 300 330 {"0".repeat(100)}60 45")
    == Request { name: "v1", action: :open(limits) }
}

test "the ends of each limit's range are allowed" {
  limits = each("0 0 0 0 1 1", "1400 1400 1000 1000 86400 86400")
  expect parse("OPEN v {limits}").name == "v"
}

test "a limit that's out of range, or above its high, is RANGE" {
  limits = each(
    "0 1401 0 0 1 1",
    "0 0 0 1001 1 1",
    "0 0 0 0 0 1",
    "0 0 0 0 86401 1",
    "0 0 0 0 1 0",
    "0 0 0 0 1 86401",
    "1 0 0 0 1 1",
    "0 0 1 0 1 1",
    "0 0 0 0 1 18446744073709551617",
  )
  expect parse("OPEN v {limits}") fails :range
}

test "a number is digits only, and MALFORMED wins over an earlier RANGE" {
  gap = each("", "+1", "-1", "1.0", "1_0", "0x1", "1e1", "1\t", "١", "99999999999999999999x")
  expect parse("OPEN v 9999 0 0 0 1 {gap}") fails :malformed
}

test "a name is 1 to 32 letters, digits or hyphens" {
  name = each("-", "7", "azAZ09-", "v".repeat(32))
  expect parse("OPEN {name} 0 0 0 0 1 1").name == name
}

test "any other name is MALFORMED" {
  name = each("", "v_1", "v.1", "cuvée", "v\r", "v".repeat(33))
  expect parse("OPEN {name} 9999 0 0 0 1 1") fails :malformed
}

test "a first field that's no command is UNKNOWN" {
  expect parse(
    each("", "\r", " ", "open", "OPENED", " OPEN v 0 0 0 0 1 1", "OPEN\tv")
  ) fails :unknown
  expect parse([0xff, ' ', 'v']) fails :unknown
}

test "fields are counted at every space" {
  expect parse(each("OPEN", "OPEN ", "OPEN v 0 0 0 0 1", "OPEN ? x  9999")) fails :missing
  expect parse(
    each("OPEN v 0 0 0 0 1 1 ", "OPEN v 0 0 0 0 1 1 1", "OPEN v 0  0 0 1 1")
  ) fails :malformed
}

test "just one CR is dropped" {
  expect parse("OPEN v 0 0 0 0 1 1\r") == parse("OPEN v 0 0 0 0 1 1")
  expect parse("OPEN v 0 0 0 0 1 1\r\r") fails :malformed
}

test "STATUS, BREAKS and CLOSE take just a name" {
  (command, action) =
    each(("STATUS", Action.status), ("BREAKS", Action.breaks), ("CLOSE", Action.close))
  expect parse("{command} v1") == Request { name: "v1", action }
  expect parse(command) fails :missing
  expect parse(command + each(" ", " v1 ", "  v1", " v1 1", " v_1")) fails :malformed
}

test "READ takes a probe, a time, a pH and a temperature" {
  (letter, probe) = each(("A", Probe.a), ("B", Probe.b))
  reading = Reading { probe, time: 9_999_999_999, value: :measured(1400, 1000) }
  expect parse("READ v1 {letter} 9999999999 1400 1000")
    == Request { name: "v1", action: :step(:reading(reading)) }
}

test "READ's failures come in the spec's order" {
  expect parse("READ v_1 C 0 9999") fails :missing
  expect parse("READ v1 {each("a", "C", "AB", "")} 0 9999 0") fails :malformed
  expect parse("READ v1 A 10000000000 0 {each("x", "", "0 0")}") fails :malformed
  expect parse("READ v1 A {each("10000000000 0 0", "0 1401 0", "0 0 1001")}") fails :range
}

test "FAULT takes a probe and a time" {
  (letter, probe) = each(("A", Probe.a), ("B", Probe.b))
  reading = Reading { probe, time: 9_999_999_999, value: :fault }
  expect parse("FAULT v1 {letter} 09999999999")
    == Request { name: "v1", action: :step(:reading(reading)) }
}

test "FAULT's failures come in the spec's order" {
  expect parse("FAULT v_1 C") fails :missing
  expect parse("FAULT {each("v_1 A", "v1 a", "v1 AB", "v1 ")} 10000000000") fails :malformed
  expect parse("FAULT v1 A {each("", "-1", "0 ", "0 650 310")}") fails :malformed
  expect parse("FAULT v1 A 10000000000") fails :range
}

test "RENNET takes a time" {
  expect parse("RENNET v1 09999999999")
    == Request { name: "v1", action: :step(:rennet(9_999_999_999)) }
  expect parse("RENNET v1") fails :missing
  expect parse(each("RENNET v1 ", "RENNET v1 0 0", "RENNET v_1 10000000000")) fails :malformed
  expect parse("RENNET v1 10000000000") fails :range
}

test "WHY takes a time" {
  expect parse("WHY v1 09999999999") == Request { name: "v1", action: :why(9_999_999_999) }
  expect parse("WHY v_1") fails :missing
  expect parse(each("WHY v1 ", "WHY v1 -1", "WHY v1 0 0", "WHY v_1 10000000000")) fails :malformed
  expect parse("WHY v1 10000000000") fails :range
}
