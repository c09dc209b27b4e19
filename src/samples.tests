// Values that several modules' tests use.

// A time on the day of the tests, in minutes after 08:00.
pub fn minute(count: Int) -> Moment { Moment.from_seconds(1_799_308_800) + 1m * count }

expect "{minute(5)}" == "2027-01-07T08:05:00.000Z"

// A report's line of JSON. Its fields may be written with single quotes, which need no escaping.
pub fn report(kind: Str, fields: Str) -> List<u8> {
  concat(["\{'type':'{kind}',{fields}}".replace("'", "\"")])
}
