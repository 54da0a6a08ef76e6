// The prefixed terms that a message's row is enough to judge.
import ./phrases
import ./summary { Summary }

pub type Condition = sender(Text) | subject(Text)
pub data Filter { condition: Condition, is_negated: Bool }

pub fn fits(summary: Summary, filter: Filter) -> Bool {
  meets(summary, filter.condition) != filter.is_negated
}

fn meets(summary: Summary, condition: Condition) -> Bool {
  match condition {
    :sender(phrase) =>
      phrases.is_in(summary.sender, phrase) or phrases.is_in(summary.address, phrase)
    :subject(phrase) => phrases.is_in(summary.subject, phrase)
  }
}
