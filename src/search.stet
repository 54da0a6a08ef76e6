// Narrows the list to the messages that match every word that was typed.
import text_search
import time
import unicode
import ./summary { Summary }

const month_names = [
  "january", "february", "march", "april", "may", "june", "july", "august", "september", "october",
  "november", "december",
]

// With fewer, typing a name would bring up whole months on the way.
const min_month_letters = 3

// What a message is searched by. It's worked out once, and not at every key.
pub type Key {
  words: Text,  // the sender and the subject, in lower case and without accents
  date: time.Date?,
  date_text: Text,  // such as 2019-03-14, or empty
  pub readonly summary: ProofOnly<Summary>,
}
  claim every word: Word { @words.contains(word) == mentions(@summary, word) }
  claim @date == @summary.date
    and if @date is some(date) { @date_text == "{date}" } else { @date_text == "" }

pub fn Key.new(summary: Summary) -> Key {
  claim result.summary == summary

  sender = text_search.fold(summary.sender)
  address = text_search.fold(summary.address)
  subject = text_search.fold(summary.subject)
  words = sender + "\n" + address + "\n" + subject

  Key {
    words,
    date: summary.date,
    date_text: summary.date.map(date => "{date}") else "",
    summary: proof_only(summary),
  }
}

// A key has a line for each field, so a word that matches is all in one of them.
pub type Word = Text where not it.has('\n')

pub type Term =
  | word(Word)
  // Two words such as "14 March". A number by itself isn't taken for a day.
  | day_of_month(day_word: Word, month_word: Word)

// What it means for a message to match, as README.md and NOTES.md put it.
pub spec fn fits(summary: Summary, term: Term) -> Bool {
  match term {
    :word(word) =>
      mentions(summary, word) or begins_date(summary, word) or begins_month(summary, word)
    :day_of_month(day, month) => (begins_month(summary, month)
        and (is_its_day(summary, day) or mentions(summary, day)))
      or (mentions(summary, month) and mentions(summary, day))
  }
}

spec fn mentions(summary: Summary, word: Str) -> Bool {
  text_search.fold(summary.sender).contains(word)
    or text_search.fold(summary.address).contains(word)
    or text_search.fold(summary.subject).contains(word)
}

spec fn begins_date(summary: Summary, word: Str) -> Bool {
  summary.date is some(date) and "{date}".starts_with(word)
}

spec fn begins_month(summary: Summary, word: Str) -> Bool {
  summary.date is some(date) and word.size >= 3 and month_names[date.month - 1].starts_with(word)
}

spec fn is_its_day(summary: Summary, word: Str) -> Bool {
  summary.date is some(date) and parsed_int(word) == date.day
}

spec fn has_word(term: Term, word: Str) -> Bool {
  match term {
    :word(own) => word == own
    :day_of_month(day, month) => word == day or word == month
  }
}

// The words in lower case and without accents, and without any comma after them.
fn words_of(query: Str) -> List<Text> {
  folded = text_search.fold(query)
  unicode.words(folded)
    .map(word => Text(word.trim_end_chars(",")))
    .filter(word => not word.is_empty())
}

// Whether the term is the word at `at`, or is a day and a month that are typed side by side there.
spec fn is_typed_at(term: Term, words: [Text], at: Int) -> Bool {
  0 <= at < words.size and match term {
    :word(word) => word == words[at]
    :day_of_month(day, month) => is_day(day)
      and is_month(month)
      and at + 1 < words.size
      and ((day == words[at] and month == words[at + 1])
        or (month == words[at] and day == words[at + 1]))
  }
}

// Whether the word at `at` describes the message, as README.md and NOTES.md put it.
spec fn describes(words: [Text], at: Int, summary: Summary) -> Bool {
  require 0 <= at < words.size

  word = words[at]
  follows_month = at > 0 and is_month(words[at - 1])
  precedes_month = at + 1 < words.size and is_month(words[at + 1])
  mentions(summary, word)
    or begins_month(summary, word)
    or if is_day(word) and (follows_month or precedes_month) {
      (is_its_day(summary, word) and follows_month and begins_month(summary, words[at - 1]))
        or (is_its_day(summary, word) and precedes_month and begins_month(summary, words[at + 1]))
        or (begins_date(summary, word) and follows_month and at > 1 and is_day(words[at - 2]))
    } else {
      begins_date(summary, word)
    }
}

pub fn parse(query: Str) -> List<Term> {
  // A message fits the terms just if each typed word describes it.
  claim every summary: Summary {
    (every term in result { fits(summary, term) })
      == every at in 0..words_of(query).size { describes(words_of(query), at, summary) }
  }

  // No word is dropped, and none is made up.
  claim every word in words_of(query) {
    any term in result { has_word(term, word) }
  }

  claim every term in result {
    any at in 0..words_of(query).size { is_typed_at(term, words_of(query), at) }
  }

  words = words_of(query)
  var terms = List<Term>(), at = 0
  while at < words.size {
    invariant at <= words.size
    invariant every k in 0..at {
      any term in terms { has_word(term, words[k]) }
    }

    invariant every term in terms {
      any k in 0..at { is_typed_at(term, words, k) }
    }

    if words.get(at + 1) is some(next) and as_day_of_month(words[at], next) is some(term) {
      terms.push(term)
      at += 2
    } else {
      terms.push(:word(words[at]))
      at += 1
    }
  }

  terms
}

fn as_day_of_month(first: Str, second: Str) -> Term? {
  if is_day(first) and is_month(second) { return :day_of_month(first, second) }
  if is_month(first) and is_day(second) { return :day_of_month(second, first) }
  none
}

fn is_day(word: Str) -> Bool { word.parse_digits(10) is some(day) and 1 <= day <= 31 }

fn is_month(word: Str) -> Bool {
  word.size >= min_month_letters and month_names.any(name => name.starts_with(word))
}

fn names_month(word: Str, month: time.Month) -> Bool {
  word.size >= min_month_letters and month_names[month - 1].starts_with(word)
}

fn Key.matches(self, term: Term) -> Bool {
  claim result == fits(@summary, term)

  match term {
    :word(word) => @words.contains(word) or @date_text.starts_with(word) or @is_in_month(word)
    :day_of_month(day, month) => @is_on(day, month)
      or (@words.contains(day) and (@words.contains(month) or @is_in_month(month)))
  }
}

fn Key.is_in_month(self, month: Str) -> Bool {
  @date is some(date) and names_month(month, date.month)
}

fn Key.is_on(self, day: Str, month: Str) -> Bool {
  @is_in_month(month) and @date is some(date) and day.to_int() == date.day
}

// Returns the positions of the keys that match every term.
pub fn find(keys: [Key], terms: [Term]) -> List<Size> {
  claim every at in 0..keys.size {
    result.has(at) == every term in terms { fits(keys[at].summary, term) }
  }

  claim every at in result { at < keys.size }

  // No message is listed twice or out of order.
  claim every i in 1..result.size { result[i - 1] < result[i] }

  var found = List<Size>()
  for at, key in keys {
    if terms.all(term => key.matches(term)) { found.push(at) }
  }

  found
}

// Clearing the search brings back every message, and another term never adds one.
pub proof fn terms_only_narrow(keys: [Key], terms: [Term], at: Size) {
  require at < keys.size
  claim find(keys, terms[..0]).has(at)
  claim if terms.size > 0 and find(keys, terms).has(at) {
    find(keys, terms[..terms.size - 1]).has(at)
  }
}
