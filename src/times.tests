expect parse("1970-01-01T01:01:05.9+01:00") == 65
expect parse("1969-12-31T23:59:59Z") is none
expect parse("2027-01-08T06:00:00") is none
expect format(65) == "1970-01-01T00:01:05Z"

test "a time reads back as it was written" (at: Time) { expect parse(format(at)) == at }
