test "a date has to exist" {
  expect is_date_time(each("2024-02-29", "2000-02-29", "2026-12-31"), "yyyy-mm-dd")
  expect not is_date_time(
    each("2026-02-29", "1900-02-29", "2026-04-31", "2026-13-01"),
    "yyyy-mm-dd",
  )
}

test "a date has the form of its unit" {
  expect is_date_time("2026", "yyyy") and is_date_time("2026-03", "yyyy-mm")
  expect not is_date_time(each("2026-3-05", "26-03-05", "20260305", "2026-03"), "yyyy-mm-dd")
  expect not is_date_time("2026-03-05T09:30", "yyyy-mm-dd")
  expect not is_date_time("2026-03-05", each("yyyy", "yyyy-mm", "yyyy-mm-ddThh:mm", ""))
  expect not is_date_time("05/03/2026", "dd/mm/yyyy")
}

test "a time of day" {
  expect is_date_time("23:59", "hh:mm")
  expect is_date_time("2026-03-05T09:30:15", "yyyy-mm-ddThh:mm:ss")
  expect is_date_time("2026-03-05T09:30:15.250", "yyyy-mm-ddThh:mm:ss.sss")
  expect not is_date_time(each("24:00", "09:60", "9:30", "009:30", "09:30:00", "09:30Z"), "hh:mm")
  expect not is_date_time(each("09:30:15", "09:30:15.25"), "hh:mm:ss.sss")
  expect not is_date_time("09:30:15.25", "hh:mm:ss.sx")
}

test "a time with a zone" {
  unit = "yyyy-mm-ddThh:mmZ(+hh:mm)"
  expect is_date_time("2026-03-05T09:30" + each("Z", "+01:00", "-05:30"), unit)
  expect not is_date_time("2026-03-05T09:30" + each("", "+1", "+25:00"), unit)
  expect is_date_time("09:30+01:00", "hh:mm+hh:mm") and not is_date_time("09:30", "hh:mm+hh:mm")
}

test "an elapsed time may pass a day" {
  expect is_elapsed_time("120:30:00", "hh:mm:ss") and is_elapsed_time("75:59", "mm:ss")
  expect not is_elapsed_time(each("01:60:00", "01:00:60", "01:00", "1:00:00"), "hh:mm:ss")
  expect not is_elapsed_time("01:00", "min")
}

test "an angle" {
  expect is_angle(each("51:28:52.498", "-0:07:39", "179:59:59"))
  expect not is_angle(each("51:60:00", "51:28:60", "51:28", "51.48", "51:28:52.", "--1:00:00"))
  expect not is_angle(each("51:28:52:00", "51:28:52.4:00", "51:28:52:"))
}

test "just the days of the calendar pass" {
  for (year, february) in [(1900, 28), (2000, 29), (2023, 28), (2024, 29)] {
    lengths = [0, 31, february, 31, 30, 31, 30, 31, 31, 30, 31, 30, 31, 0]
    for month, length in lengths {
      expect is_date_time("{year}-{month.zero_pad(2)}", "yyyy-mm") == (length > 0)
      for day in 0..=32 {
        date = "{year}-{month.zero_pad(2)}-{day.zero_pad(2)}"
        expect is_date_time(date, "yyyy-mm-dd") == (1 <= day <= length)
      }
    }
  }
}

test "each part of a time or an angle has its own limit" {
  for number in 0..100 {
    part = number.zero_pad(2)
    expect is_date_time("{part}:00:00", "hh:mm:ss") == (number < 24)
    expect is_elapsed_time("{part}:00:00", "hh:mm:ss") and is_angle("{part}:00:00")
    for text in ["00:{part}:00", "00:00:{part}"] {
      expect is_date_time(text, "hh:mm:ss") == (number < 60)
      expect is_elapsed_time(text, "hh:mm:ss") == (number < 60)
      expect is_angle(text) == (number < 60)
    }
  }
}

table Form  | unit: Str                          | text: Str {
  year      | "yyyy"                             | "2026"
  month     | "yyyy-mm"                          | "2026-03"
  day       | "yyyy-mm-dd"                       | "2026-03-05"
  minute    | "hh:mm"                            | "09:30"
  universal | "yyyy-mm-ddThh:mmZ"                | "2026-03-05T09:30Z"
  full      | "yyyy-mm-ddThh:mm:ss.sssZ(+hh:mm)" | "2026-03-05T09:30:15.250+01:00"
}

test "a date or a time fails with any one character lost, added or garbled" {
  form = each(Form.all)
  expect is_date_time(form.text, form.unit)
  for index in 0..=form.text.size {
    (before, after) = (form.text[..index], form.text[index..])
    for extra in ["0", " ", "-", "+", ":", "x"] {
      expect not is_date_time("{before}{extra}{after}", form.unit)
    }

    if after.is_empty() { continue }
    for wrong in ["", " ", "x", "/"] {
      expect not is_date_time("{before}{wrong}{after[1..]}", form.unit)
    }
  }
}

test "a unit may stop at the hour" {
  expect is_date_time("2026-03-05T09", "yyyy-mm-ddThh")
  expect not is_date_time("2026-03-05T" + each("24", "9", "009", "09:30", "09.5"), "yyyy-mm-ddThh")
}

// The full form, cut off after each of its parts. A time may also lose its date, or gain a zone.
fn forms_of(full: Str, zone: Str) -> List<Text> {
  var forms = [4, 7, 10].map(end => "{full[..end]}")
  for end in [13, 16, 19, 21, 22, 23] {
    for start in [0, 11] {
      forms.extend(["{full[start..end]}", "{full[start..end]}{zone}"])
    }
  }

  forms
}

test "each part of the full form takes a value of that form, and of no other" {
  units = forms_of("yyyy-mm-ddThh:mm:ss.sss", each("Z", "+hh:mm", "Z(+hh:mm)"))
  texts = forms_of("2026-03-05T09:30:15.250", each("Z", "+01:00", "-05:30"))
  for index, unit in units {
    expect texts.filter(text => is_date_time(text, unit)) == [texts[index]]
  }
}
