test "a period is a year, a month or a day that exists" {
  text = each(
    "19",
    "20190",
    "2019-",
    "2019-3",
    "2019-13",
    "2019-00",
    "2019-03-",
    "2019-03-1",
    "2019-02-29",
    "2019/03",
    "+019",
    "-019",
    "2019-03-14T10",
    "march",
  )
  expect Period.parse(text) is none
}

// Dates in this form sort as their text does, so the model only compares as much as was typed.
test "since: and until: agree with comparing dates as text" {
  days = [
    "0000-01-01", "2019-02-28", "2019-03-01", "2019-12-31", "2020-01-01", "2020-02-29",
    "2020-03-01", "2020-03-31", "9999-12-31",
  ]
  (day, typed) = (each(days), each(days)[..each(4, 7, 10)])
  summary = Summary {
    sender: "",
    address: "",
    subject: "",
    sent_at: none,
    date: time.Date.parse(day),
  }

  period = try Period.parse(typed)
  expect meets(summary, :since(period)) == (day[..typed.size] >= typed)
  expect meets(summary, :until(period)) == (day[..typed.size] <= typed)
}
