import time
import tzdata

fn week_at(moment: Str, zone_name: Str) -> Text {
  time_zone = tzdata.load(zone_name) else panic("unknown zone")
  "{containing(time.parse(moment) else panic("not a time"), time_zone)}"
}

expect week_at("2027-03-07T23:59:59.999Z", "UTC") == "2027-03-01"
expect week_at("2027-03-08T00:00:00Z", "UTC") == "2027-03-08"
expect week_at("2027-01-01T12:00:00Z", "UTC") == "2026-12-28"
expect week_at("2027-03-07T11:00:00Z", "Pacific/Auckland") == "2027-03-08"

// Chicago's clocks go forward on March 14, so that week is an hour short.
expect week_at("2027-03-08T05:59:59Z", "America/Chicago") == "2027-03-01"
expect week_at("2027-03-08T06:00:00Z", "America/Chicago") == "2027-03-08"
expect week_at("2027-03-15T04:59:59Z", "America/Chicago") == "2027-03-08"
expect week_at("2027-03-15T05:00:00Z", "America/Chicago") == "2027-03-15"
