// Rewords the decoder's complaint about a basin file, where it wouldn't help the engineer.
part of basin

// Just enough of a file to tell its two likeliest slips, with its numbers as they were written.
data RawZone is Json { name: Name, threshold: json.Number }
data RawFile is Json { weeks: json.Number?, zones: List<RawZone> }

// Words a refusal where the decoder wouldn't help. It gives no limit for a number that's too large
// for an Int, names no zone, and blames a threshold of 0.85 for its second decimal.
fn explain_slip(source: [u8]) -> Text? {
  file = json.decode<RawFile>(source) catch _ { return none }
  if file.weeks is some(weeks) and is_above(weeks, most_weeks) {
    return "weeks is {weeks.source}, but a plan can have at most {most_weeks}"
  }

  zone =
    try file.zones.first_where(each => is_above(each.threshold, 0) and is_below(each.threshold, 1))
  given = "the threshold of zone {zone.name} is {zone.threshold.source}"
  "{given}, but a threshold is a percent: for 80%, write 80"
}

// Adds the zone's name to a complaint about its rate, reading or bookings. The decoder only gives
// its index.
fn name_the_zone(source: [u8], complaint: json.Error) -> Text? {
  (index, some(field)) = (try complaint.path.strip_prefix("zones[")).cut_text("].") else return none
  if field.cut('.').0.cut('[').0 is not "fouling_rate" | "reading" | "booked_weeks" { return none }

  file = json.parse_with(source, json.Options { allow_duplicates: true }) catch _ { return none }
  name = file.at("zones").item(try index.to_int()).at("name").decode<Name>() catch _ { return none }
  "zone {name}: {complaint}"
}

fn is_above(number: json.Number, limit: Int) -> Bool {
  number.compare(json.Number.from_int(limit)) == 1
}

fn is_below(number: json.Number, limit: Int) -> Bool {
  number.compare(json.Number.from_int(limit)) == -1
}
