// The dates that a survey may have.
import time { Date }

// A date in the future would beat every real survey until then. The first time zone to reach a
// date is 14 hours ahead of UTC.
pub fn is_in_future(date: Date, now: Moment) -> Bool { date > time.date(now + 14h) }

// A mistyped year, as in 0026-06-01, would lose to every real survey.
pub fn is_too_early(date: Date) -> Bool { date < time.date(Moment.epoch()) }
