import ./tests/helpers/samples { minute }

test "an order is read with its roads" {
  line = `{"type":"order","order":"A","site":"bridge","mix":"C30","m3":20.5,"m3_per_hour":48,`
    + `"drive_minutes":20,"start":"2027-01-07T09:30:00+01:00","nearby":{"school":8}}`
  :order(order) = parse(line) else panic("it's an order")
  expect (order.m3, order.start, order.nearby.get("school")) == (20.5, minute(30), 8)
}

test "a report with a number out of range, or a field that's missing or misspelled, is refused" {
  line = each(
    `{"type":"ready","truck":"T1","m3":0}`,
    `{"type":"ready","truck":"T1","m3":8.001}`,
    `{"type":"ready","truck":"T1","m3":1000001}`,
    `{"type":"ready","truck":"","m3":8}`,
    `{"type":"ready","truck":"T1"}`,
    `{"type":"mix","mix":"C30","age_limit_minutes":0}`,
    `{"type":"unloaded","load":1,"order":"A","left_m3":-1}`,
    `{"type":"unloaded","load":1,"order":"A","left":3}`,
    `{"type":"drive","order":"A","drive_minutes":0}`,
    `{"type":"drive","order":"A","drive_minutes":1441}`,
    `{"type":"lunch"}`,
    `ready T1`,
  )
  expect parse(line) fails json.Error { .. }
}
