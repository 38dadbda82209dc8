const noon: Time = 1_799_236_800

fn resolve(word: Str) -> Time { (parse(word) else panic("it's a time")).resolve(noon) }

expect format(noon) == "2027-01-06T12:00:00Z"

expect resolve(each("+60", "2027-01-06T12:01:00Z", "2027-01-06T13:01:00+01:00")) == noon + 60
expect resolve("2027-01-06T12:00:00.001Z") == noon + 1
expect resolve(each("2027-01-06T11:59:59Z", "1900-01-01T00:00:00Z")) fails :in_the_past
expect resolve(each("+31622401", "9999-12-31T23:59:59.9Z")) fails :too_far_ahead
expect parse(each("", "+", "+-1", "60", "12:00", "+99999999999999999999")) is none
