// Parses a line into a request whose fields are all well formed and in range.
part request_spec

import ./reply { Refusal }
import ./vat { Event, Limits, Period, Ph, Probe, Reading, Temperature, Time }

const max_name_size = 32

pub data Request { name: Text, action: Action }
pub type Action = open(Limits) | step(Event) | status | why(time: Time) | breaks | close

// `line` is all that came before the LF. Each command checks the form of all its fields before the
// range of any, since MALFORMED wins over RANGE.
pub fn parse(line: [u8]) -> Request fails Refusal {
  // A valid line gives the request that it spells, and any other the first failure that applies.
  claim succeeds == (form_failure(fields_of(line)) is none)
  claim if succeeds { is_written_as(result, fields_of(line)) }
  claim if fails refusal { form_failure(fields_of(line)) == refusal }
  claim never panics

  fields = (line.strip_suffix("\r") else line).split(' ').list()
  match fields[0].utf8() else fail Refusal.unknown {
    "OPEN" => parse_open(fields[1..])
    "READ" => parse_read(fields[1..])
    "FAULT" => parse_fault(fields[1..])
    "RENNET" => {
      (name, time) = parse_name_and_time(fields[1..])
      Request { name, action: :step(:rennet(time)) }
    }
    "WHY" => {
      (name, time) = parse_name_and_time(fields[1..])
      Request { name, action: :why(time) }
    }
    "STATUS" => Request { name: parse_name_alone(fields[1..]), action: :status }
    "BREAKS" => Request { name: parse_name_alone(fields[1..]), action: :breaks }
    "CLOSE" => Request { name: parse_name_alone(fields[1..]), action: :close }
    else => fail Refusal.unknown
  }
}

fn parse_open(fields: [[u8]]) -> Request {
  check_count(fields, 7)
  name = parse_name(fields[0])
  limits = limits_in_range(parse_numbers(fields[1..])) else fail Refusal.range
  Request { name, action: :open(limits) }
}

fn limits_in_range(numbers: [Size]) -> Limits? {
  require numbers.size == 6

  ph_low = try Ph.of(numbers[0])
  ph_high = try Ph.of(numbers[1])
  temperature_low = try Temperature.of(numbers[2])
  temperature_high = try Temperature.of(numbers[3])
  hold = try Period.of(numbers[4])
  gap = try Period.of(numbers[5])
  if ph_low > ph_high or temperature_low > temperature_high { return none }
  Limits { ph_low, ph_high, temperature_low, temperature_high, hold, gap }
}

fn parse_read(fields: [[u8]]) -> Request {
  check_count(fields, 5)
  name = parse_name(fields[0])
  probe = parse_probe(fields[1])
  reading = reading_in_range(probe, parse_numbers(fields[2..])) else fail Refusal.range
  Request { name, action: :step(:reading(reading)) }
}

fn reading_in_range(probe: Probe, numbers: [Size]) -> Reading? {
  require numbers.size == 3

  time = try Time.of(numbers[0])
  ph = try Ph.of(numbers[1])
  temperature = try Temperature.of(numbers[2])
  Reading { probe, time, value: :measured(ph, temperature) }
}

fn parse_fault(fields: [[u8]]) -> Request {
  check_count(fields, 3)
  name = parse_name(fields[0])
  probe = parse_probe(fields[1])
  reading = Reading { probe, time: parse_time(fields[2]), value: :fault }
  Request { name, action: :step(:reading(reading)) }
}

fn parse_name_and_time(fields: [[u8]]) -> (Text, Time) {
  check_count(fields, 2)
  (parse_name(fields[0]), parse_time(fields[1]))
}

fn parse_name_alone(fields: [[u8]]) -> Text {
  check_count(fields, 1)
  parse_name(fields[0])
}

fn check_count(fields: [[u8]], count: Size) {
  claim succeeds == (fields.size == count)

  if fields.size < count { fail Refusal.missing }
  if fields.size > count { fail Refusal.malformed }
}

fn parse_name(field: [u8]) -> Text {
  is_valid = 1 <= field.size <= max_name_size
    and field.all(byte => byte.is_letter() or byte.is_digit() or byte == '-')
  if not is_valid { fail Refusal.malformed }
  field.utf8_lossy()
}

fn parse_probe(field: [u8]) -> Probe {
  match field {
    ['A'] => :a
    ['B'] => :b
    else => fail Refusal.malformed
  }
}

// This checks the range too, so it's only for a command's last field.
fn parse_time(field: [u8]) -> Time { Time.of(parse_number(field)) else fail Refusal.range }

// A number that's too large for a Size is still well formed. It comes back as the largest Size,
// which is outside every field's range.
fn parse_number(field: [u8]) -> Size { field.parse_size_clamped() else fail Refusal.malformed }

fn parse_numbers(fields: [[u8]]) -> List<Size> { fields.map(parse_number) }
