// SPEC.md's grammar, in the terms that request.stet's claims use. It calls none of the parser.
part of request

spec fn fields_of(line: [u8]) -> [[u8]] { (line.strip_suffix("\r") else line).parts(' ') }

// The failure that a line gets for its form (2 to 5 in SPEC.md), or none if it's a valid request.
spec fn form_failure(fields: [[u8]]) -> Refusal? {
  command = fields[0]
  rest = fields[1..]
  if command == "OPEN".bytes { return open_failure(rest) }
  if command == "READ".bytes { return read_failure(rest) }
  if command == "FAULT".bytes { return fault_failure(rest) }
  if command == "RENNET".bytes or command == "WHY".bytes { return name_and_time_failure(rest) }
  if command == "STATUS".bytes or command == "BREAKS".bytes or command == "CLOSE".bytes {
    return name_failure(rest)
  }

  :unknown
}

spec fn open_failure(fields: [[u8]]) -> Refusal? {
  if fields.size < 7 { return :missing }
  if fields.size > 7 or not is_name(fields[0]) or not are_numbers(fields[1..]) { return :malformed }
  is_in_range = value(fields[1]) <= value(fields[2]) <= 1400
    and value(fields[3]) <= value(fields[4]) <= 1000
    and 1 <= value(fields[5]) <= 86_400
    and 1 <= value(fields[6]) <= 86_400
  if is_in_range { none } else { :range }
}

spec fn read_failure(fields: [[u8]]) -> Refusal? {
  if fields.size < 5 { return :missing }
  if fields.size > 5 or not is_name(fields[0]) or not are_numbers(fields[2..]) { return :malformed }
  if fields[1] != "A".bytes and fields[1] != "B".bytes { return :malformed }
  is_in_range =
    value(fields[2]) <= 9_999_999_999 and value(fields[3]) <= 1400 and value(fields[4]) <= 1000
  if is_in_range { none } else { :range }
}

spec fn fault_failure(fields: [[u8]]) -> Refusal? {
  if fields.size < 3 { return :missing }
  if fields.size > 3 or not is_name(fields[0]) or not is_number(fields[2]) { return :malformed }
  if fields[1] != "A".bytes and fields[1] != "B".bytes { return :malformed }
  if value(fields[2]) <= 9_999_999_999 { none } else { :range }
}

spec fn name_and_time_failure(fields: [[u8]]) -> Refusal? {
  if fields.size < 2 { return :missing }
  if fields.size > 2 or not is_name(fields[0]) or not is_number(fields[1]) { return :malformed }
  if value(fields[1]) <= 9_999_999_999 { none } else { :range }
}

spec fn name_failure(fields: [[u8]]) -> Refusal? {
  if fields.size < 1 { return :missing }
  if fields.size > 1 or not is_name(fields[0]) { :malformed } else { none }
}

// The request has the line's command and name, and each of its values in the right place.
spec fn is_written_as(request: Request, fields: [[u8]]) -> Bool {
  fields.size >= 2 and request.name.bytes == fields[1] and match request.action {
    :open(limits) => fields[0] == "OPEN".bytes
      and fields.size == 8
      and limits.ph_low == value(fields[2])
      and limits.ph_high == value(fields[3])
      and limits.temperature_low == value(fields[4])
      and limits.temperature_high == value(fields[5])
      and limits.hold == value(fields[6])
      and limits.gap == value(fields[7])
    :step(:reading(reading)) => fields.size >= 4
      and (reading.probe is :a) == (fields[2] == "A".bytes)
      and reading.time == value(fields[3])
      and match reading.value {
        :measured(ph, temperature) => fields[0] == "READ".bytes
          and fields.size == 6
          and ph == value(fields[4])
          and temperature == value(fields[5])
        :fault => fields[0] == "FAULT".bytes and fields.size == 4
      }
    :step(:rennet(time)) =>
      fields[0] == "RENNET".bytes and fields.size == 3 and time == value(fields[2])
    :status => fields[0] == "STATUS".bytes
    :why(time) => fields[0] == "WHY".bytes and fields.size == 3 and time == value(fields[2])
    :breaks => fields[0] == "BREAKS".bytes
    :close => fields[0] == "CLOSE".bytes
  }
}

spec fn is_name(field: [u8]) -> Bool {
  1 <= field.size <= 32 and every byte in field { byte is 'a'..='z' | 'A'..='Z' | '0'..='9' | '-' }
}

spec fn is_number(field: [u8]) -> Bool {
  field.size > 0 and every byte in field { byte is '0'..='9' }
}

spec fn are_numbers(fields: [[u8]]) -> Bool {
  every field in fields { is_number(field) }
}

spec fn value(field: [u8]) -> Int { value_of_digits(field, 10) }
