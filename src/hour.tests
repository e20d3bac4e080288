expect format(containing(1_799_314_200)) == "2027-01-07T09"
expect format(containing(u32.max_value())) == "2106-02-07T06"

test "an hour reads back as it's written" (hour: Hour) { expect parse(format(hour)) == hour }

test "anything else isn't an hour" {
  expect parse(each("", "2027-01-07", "2027-01-07T24", "2027-02-30T09", "2027-01-07T09:30")) is none
  expect parse(each("1969-12-31T23", "2106-02-07T07")) is none
}
