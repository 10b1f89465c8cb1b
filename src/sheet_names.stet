// How a route's, a lane's or a run's name is written in the download, so that a spreadsheet doesn't
// turn it into a number or a date.
import csv
import time

// A name needs no other escaping, and can't be a formula, since it begins with a letter or a digit.
pub fn cell_for(name: Str) -> Text {
  claim result == name or result == "'{name}"
  claim if is_month_with_number(name) { result == "'{name}" }

  if is_month_with_number(name) or is_marked_as_words(name) { "'{name}" } else { name }
}

const non_letters = ascii_set_where(byte => not byte.is_letter())

// Whether it has a digit and just one stretch of letters, which is a month in English.
fn is_month_with_number(name: Str) -> Bool {
  word = name.trim_chars(non_letters)
  name.bytes.any(byte => byte.is_digit())
    and (word.equals_no_case_ascii("sept") or time.month_names.any(month => {
      word.equals_no_case_ascii(month) or word.equals_no_case_ascii(month.first_bytes(3))
    }))
}

// The csv library knows what else a spreadsheet converts, such as 007, 1-2, 1e5 and true.
fn is_marked_as_words(name: Str) -> Bool {
  var sheet = csv.Writer.for_people(',', [:words])
  sheet.write_row([name])
  sheet.take_text().contains("'")
}
