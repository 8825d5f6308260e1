// Values for the tests in src/ and the scripts here. This isn't a .tests file, since a script can't
// import one.
import time { YearMonth }
import tzdata
import /src/age { PhaseName }
import /src/clocks { LocalClock }

// The order of the events. It's written out here so that it owes nothing to the code under test.
pub const cycle = [PhaseName.new_moon, :first_quarter, :full_moon, :last_quarter]

pub fn moment_of(text: Str) -> Moment { time.parse(text) else panic("the time is valid") }

pub fn month_of(text: Str) -> YearMonth { YearMonth.parse(text) else panic("the month is valid") }

pub fn clock_of(zone_name: Str) -> LocalClock {
  require tzdata.load(zone_name) is not none

  :zoned(tzdata.load(zone_name) else panic("the zone exists"))
}
