// Values that several modules' tests use.
import ../../units { CubicMeters }

// A time on the day of the tests, in minutes after 08:00.
pub fn minute(count: Int) -> Moment { Moment.from_seconds(1_799_308_800) + 1m * count }

expect "{minute(5)}" == "2027-01-07T08:05:00.000Z"

// A report's line of JSON. Its fields may be written with single quotes, which need no escaping.
pub fn report(kind: Str, fields: Str) -> List<u8> {
  concat(["\{'type':'{kind}',{fields}}".replace("'", "\"")])
}

// The fields of an `order`. It's `drive` minutes away, and pours `pace` cubic meters an hour. By
// default it starts now, and its site has the same name.
pub fn order_fields(
  name: Str,
  m3: CubicMeters,
  drive: Int,
  pace: Int,
  start: Int? = none,
  mix: Str = "C30",
  site: Str? = none,
  nearby: [(Str, Int)] = [],
) -> Text {
  var fields = "'order':'{name}','site':'{site else name}','mix':'{mix}','m3':{m3},"
    + "'m3_per_hour':{pace},'drive_minutes':{drive}"
  if start is some(time) { fields += ",'start':'{minute(time)}'" }
  roads = nearby.map(((other, minutes)) => "'{other}':{minutes}")
  if not roads.is_empty() { fields += ",'nearby':\{{roads.join(",")}}" }
  fields
}
