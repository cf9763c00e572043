// Everyone goes by the workshop's own calendar, wherever their device or the server may be.
import time

// Türkiye has been three hours ahead of UTC all year round since 2016.
const utc_offset = 3h

pub fn workshop_day(at: Moment) -> time.Date { time.date(at + utc_offset) }

pub fn workshop_time(at: Moment) -> time.TimeOfDay { time.time_of_day(at + utc_offset) }

expect "{workshop_day(time.parse("2027-03-01T20:59:59Z") else never)}" == "2027-03-01"
expect "{workshop_day(time.parse("2027-03-01T21:00:00Z") else never)}" == "2027-03-02"
