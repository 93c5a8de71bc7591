// Rewords the decoder's complaint about a basin file, where it wouldn't help the engineer.
part of basin

fn reword(complaint: json.Error, source: [u8]) -> Text {
  // The file is known to be wrong, so as much of it is read as can be.
  lenient = json.Options { allow_duplicates: true, keep_deeper_raw: true }
  file = json.parse_with(source, lenient) catch _ { return "{complaint}" }
  if zone_at_fault(complaint, file) is some(name) { return "zone {name}: {complaint}" }
  likely_slip(file) else "{complaint}"
}

// The name of the zone whose rate, reading or bookings the complaint is about. The decoder only
// gives its index.
fn zone_at_fault(complaint: json.Error, file: json.Doc) -> Name? {
  (index, some(field)) = (try complaint.path.strip_prefix("zones[")).cut_text("].") else return none
  if field.cut('.').0.cut('[').0 is not "fouling_rate" | "reading" | "booked_weeks" { return none }

  // No zone is named in a file that's nested too deeply to be read whole.
  _ = file.tree() catch _ { return none }
  file.at("zones").item(try index.to_int()).at("name").decode<Name>() catch _ { none }
}

// Just enough of a file to tell its two likeliest slips, with its numbers as they were written.
data RawZone is Json { name: Name, threshold: json.Number }
data RawFile is Json { weeks: json.Number?, zones: List<RawZone> }

// Explains too many weeks, or a threshold that's written as a fraction. The decoder gives no limit
// for a number that's too large for an Int, names no zone, and blames 0.85 for its second decimal.
fn likely_slip(file: json.Doc) -> Text? {
  raw = file.root().decode<RawFile>() catch _ { return none }
  if raw.weeks is some(weeks) and is_above(weeks, most_weeks) {
    return "weeks is {weeks.source}, but a plan can have at most {most_weeks}"
  }

  zone =
    try raw.zones.first_where(each => is_above(each.threshold, 0) and is_below(each.threshold, 1))
  given = "the threshold of zone {zone.name} is {zone.threshold.source}"
  "{given}, but a threshold is a percent: for 80%, write 80"
}

fn is_above(number: json.Number, limit: Int) -> Bool {
  number.compare(json.Number.from_int(limit)) == 1
}

fn is_below(number: json.Number, limit: Int) -> Bool {
  number.compare(json.Number.from_int(limit)) == -1
}
