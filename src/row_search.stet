// Judges the prefixed terms for which a message's row is enough.
import time
import ./phrases
import ./summary { Summary }

pub type Condition = sender(Text) | subject(Text) | since(Period) | until(Period)
pub data RowTerm { condition: Condition, is_negated: Bool }

// The days from `first` to `last`, both included.
pub data Period { first: time.Date, last: time.Date }

// Reads YYYY, YYYY-MM or YYYY-MM-DD.
pub fn Period.parse(text: Str) -> Period? {
  if time.Date.parse(text) is some(day) { return Period { first: day, last: day } }
  if time.Date.parse("{text}-01") is some(first) {
    return Period { first, last: first.with_day(31) }
  }

  Period { first: try time.Date.parse("{text}-01-01"), last: try time.Date.parse("{text}-12-31") }
}

pub fn fits(summary: Summary, term: RowTerm) -> Bool {
  // A message with no date is in no period, so only a minus lists it.
  claim if term.condition is :since(_) | :until(_) and summary.date is none {
    result == term.is_negated
  }

  meets(summary, term.condition) != term.is_negated
}

fn meets(summary: Summary, condition: Condition) -> Bool {
  match condition {
    :sender(phrase) =>
      phrases.is_in(summary.sender, phrase) or phrases.is_in(summary.address, phrase)
    :subject(phrase) => phrases.is_in(summary.subject, phrase)
    :since(period) => summary.date is some(date) and date >= period.first
    :until(period) => summary.date is some(date) and date <= period.last
  }
}
