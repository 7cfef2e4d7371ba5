// Counts people's ages.
import time { Date }

// Someone born on 29 February has their birthday on 1 March, unless it's a leap year.
pub fn is_under(age: u8, born: Date, today: Date) -> Bool {
  (today.year - Int(age), today.month, today.day) < (born.year, born.month, born.day)
}

// 2027-01-07 is 2027_01_07, so two dates that are 18 years apart differ by 18_00_00.
pub spec fn as_number(date: Date) -> Int { date.year * 10_000 + date.month * 100 + date.day }
