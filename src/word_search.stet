// Judges the plain words of a search, which are those with no prefix.
import text_search
import time
import unicode
import ./ordering { is_rising }
import ./summary { Summary }

const month_names = [
  "january", "february", "march", "april", "may", "june", "july", "august", "september", "october",
  "november", "december",
]

// With fewer, typing a name would bring up whole months on the way.
const min_month_letters = 3

// What a message is searched by. It's worked out once, and not at every key.
pub type Key {
  words: Text,  // the sender and the subject, in lower case and without accents
  date: time.Date?,
  date_text: Text,  // such as 2019-03-14, or empty
  pub readonly summary: ProofOnly<Summary>,
}
  claim every word: Word { @words.contains(word) == mentions(@summary, word) }
  claim @date == @summary.date
    and if @date is some(date) { @date_text == "{date}" } else { @date_text == "" }

pub fn Key.new(summary: Summary) -> Key {
  claim result.summary == summary

  sender = text_search.fold(summary.sender)
  address = text_search.fold(summary.address)
  subject = text_search.fold(summary.subject)
  words = sender + "\n" + address + "\n" + subject

  Key {
    words,
    date: summary.date,
    date_text: summary.date.map(date => "{date}") else "",
    summary: proof_only(summary),
  }
}

// A key has a line for each field, so a word that matches is all in one of them.
pub type Word = Text where not it.has('\n')

// One plain word, and what its neighbors let it mean.
pub type WordTerm {
  word: Word,
  months: List<Text> = [],  // if it's a day's number, the months that are typed next to it
  may_begin_date: Bool = true,
}

pub spec fn fits(summary: Summary, term: WordTerm) -> Bool {
  mentions(summary, term.word)
    or begins_month(summary, term.word)
    or (term.may_begin_date and begins_date(summary, term.word))
    or (is_its_day(summary, term.word)
      and any month in term.months { begins_month(summary, month) })
}

spec fn mentions(summary: Summary, word: Str) -> Bool {
  text_search.fold(summary.sender).contains(word)
    or text_search.fold(summary.address).contains(word)
    or text_search.fold(summary.subject).contains(word)
}

spec fn begins_date(summary: Summary, word: Str) -> Bool {
  summary.date is some(date) and "{date}".starts_with(word)
}

spec fn begins_month(summary: Summary, word: Str) -> Bool {
  summary.date is some(date) and word.size >= 3 and month_names[date.month - 1].starts_with(word)
}

spec fn is_its_day(summary: Summary, word: Str) -> Bool {
  summary.date is some(date) and parsed_int(word) == date.day
}

// The words in lower case and without accents, and without any comma after them.
fn words_of(query: Str) -> List<Text> {
  folded = text_search.fold(query)
  unicode.words(folded)
    .map(word => Text(word.trim_end_chars(",")))
    .filter(word => not word.is_empty())
}

// Whether the word at `at` describes the message, as README.md and NOTES.md put it.
spec fn describes(words: [Text], at: Int, summary: Summary) -> Bool {
  require 0 <= at < words.size

  word = words[at]
  follows_month = at > 0 and is_month(words[at - 1])
  precedes_month = at + 1 < words.size and is_month(words[at + 1])
  mentions(summary, word)
    or begins_month(summary, word)
    or if is_day(word) and (follows_month or precedes_month) {
      (is_its_day(summary, word) and follows_month and begins_month(summary, words[at - 1]))
        or (is_its_day(summary, word) and precedes_month and begins_month(summary, words[at + 1]))
        or (begins_date(summary, word) and follows_month and at > 1 and is_day(words[at - 2]))
    } else {
      begins_date(summary, word)
    }
}

pub fn parse(query: Str) -> List<WordTerm> {
  // A message fits the terms just if each typed word describes it.
  claim every summary: Summary {
    (every term in result { fits(summary, term) })
      == every at in 0..words_of(query).size { describes(words_of(query), at, summary) }
  }

  words = words_of(query)
  List.filled_by(words.size, at => term_at(words, at))
}

fn term_at(words: [Text], at: Size) -> WordTerm {
  require at < words.size
  claim every summary: Summary { fits(summary, result) == describes(words, at, summary) }

  word = words[at]
  if not is_day(word) { return WordTerm { word } }

  // Either neighbor may be its month, as in "marc 14 june".
  var months = List<Text>(), may_be_year = false
  if words.get(at - 1) is some(before) and is_month(before) {
    months.push(before)

    // The month may have its day already, as when "14 march 2019" is half typed.
    may_be_year = words.get(at - 2) is some(day) and is_day(day)
  }

  if words.get(at + 1) is some(after) and is_month(after) { months.push(after) }
  WordTerm { word, months, may_begin_date: months.is_empty() or may_be_year }
}

fn is_day(word: Str) -> Bool { word.parse_digits(10) is some(day) and 1 <= day <= 31 }

fn is_month(word: Str) -> Bool {
  word.size >= min_month_letters and month_names.any(name => name.starts_with(word))
}

fn names_month(word: Str, month: time.Month) -> Bool {
  word.size >= min_month_letters and month_names[month - 1].starts_with(word)
}

fn Key.matches(self, term: WordTerm) -> Bool {
  claim result == fits(@summary, term)

  @words.contains(term.word)
    or @is_in_month(term.word)
    or (term.may_begin_date and @date_text.starts_with(term.word))
    or term.months.any(month => @is_on(term.word, month))
}

fn Key.is_in_month(self, month: Str) -> Bool {
  @date is some(date) and names_month(month, date.month)
}

fn Key.is_on(self, day: Str, month: Str) -> Bool {
  @is_in_month(month) and @date is some(date) and day.to_int() == date.day
}

// Returns the positions of the keys that match every term.
pub fn find(keys: [Key], terms: [WordTerm]) -> List<Size> {
  claim every at in 0..keys.size {
    result.has(at) == every term in terms { fits(keys[at].summary, term) }
  }

  claim every at in result { at < keys.size }

  // No message is listed twice or out of order.
  claim is_rising(result)

  var found = List<Size>()
  for at, key in keys {
    if terms.all(term => key.matches(term)) { found.push(at) }
  }

  found
}
