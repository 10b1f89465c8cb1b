fn is_refused_at(date: Str, now: Str) -> Bool {
  is_in_future(
    Date.parse(date) else panic("that's a date"),
    time.parse(now) else panic("that's a time"),
  )
}

test is_refused_at {
  "2027-03-02", "2027-03-01T09:59:59.999Z" => true
  "2027-03-02", "2027-03-01T10:00:00Z"     => false
  "2027-03-03", "2027-03-01T23:59:59Z"     => true
  "2028-01-01", "2027-12-31T10:00:00Z"     => false
  "1970-01-01", "2027-03-01T00:00:00Z"     => false
}
