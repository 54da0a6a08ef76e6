// Narrows the list to the messages that match every word that was typed.
import text_search
import time
import unicode
import ./summary { Summary }

const month_names = [
  "january", "february", "march", "april", "may", "june", "july", "august", "september", "october",
  "november", "december",
]

// With fewer, typing a name would bring up whole months on the way.
const min_month_letters = 3

// What a message is searched by. It's worked out once, and not at every key.
pub type Key {
  words: Text,  // the sender and the subject, in lower case and without accents
  date: time.Date?,
  date_text: Text,  // such as 2019-03-14, or empty
}

pub fn Key.new(summary: Summary) -> Key {
  Key {
    words: text_search.fold("{summary.sender}\n{summary.address}\n{summary.subject}"),
    date: summary.date,
    date_text: summary.date.map(date => "{date}") else "",
  }
}

pub type Term =
  | word(Text)
  // Two words such as "14 March". A number by itself isn't taken for a day.
  | day_of_month(day_word: Text, month_word: Text)

pub fn parse(query: Str) -> List<Term> {
  folded = text_search.fold(query)
  words =
    unicode.words(folded).map(word => word.trim_end_chars(",")).filter(word => not word.is_empty())
  var terms = List<Term>(), at = 0
  while at < words.size {
    if words.get(at + 1) is some(next) and as_day_of_month(words[at], next) is some(term) {
      terms.push(term)
      at += 2
    } else {
      terms.push(:word(words[at]))
      at += 1
    }
  }

  terms
}

fn as_day_of_month(first: Str, second: Str) -> Term? {
  if is_day(first) and is_month(second) { return :day_of_month(first, second) }
  if is_month(first) and is_day(second) { return :day_of_month(second, first) }
  none
}

fn is_day(word: Str) -> Bool { word.parse_digits(10) is some(day) and 1 <= day <= 31 }

fn is_month(word: Str) -> Bool {
  word.size >= min_month_letters and month_names.any(name => name.starts_with(word))
}

fn names_month(word: Str, month: time.Month) -> Bool {
  word.size >= min_month_letters and month_names[month - 1].starts_with(word)
}

fn Key.matches(self, term: Term) -> Bool {
  match term {
    :word(word) => @words.contains(word) or @date_text.starts_with(word) or @is_in_month(word)
    :day_of_month(day, month) => @is_on(day, month)
      or (@words.contains(day) and (@words.contains(month) or @is_in_month(month)))
  }
}

fn Key.is_in_month(self, month: Str) -> Bool {
  @date is some(date) and names_month(month, date.month)
}

fn Key.is_on(self, day: Str, month: Str) -> Bool {
  @is_in_month(month) and @date is some(date) and day.to_int() == date.day
}

// Returns the positions of the keys that match every term.
pub fn find(keys: [Key], terms: [Term]) -> List<Size> {
  claim every at in 0..keys.size { result.has(at) == terms.all(term => keys[at].matches(term)) }
  claim every at in result { at < keys.size }

  // No message is listed twice or out of order.
  claim every i in 1..result.size { result[i - 1] < result[i] }

  var found = List<Size>()
  for at, key in keys {
    if terms.all(term => key.matches(term)) { found.push(at) }
  }

  found
}

// Clearing the search brings back every message, and another term never adds one.
pub proof fn terms_only_narrow(keys: [Key], terms: [Term], at: Size) {
  require at < keys.size
  claim find(keys, terms[..0]).has(at)
  claim if terms.size > 0 and find(keys, terms).has(at) {
    find(keys, terms[..terms.size - 1]).has(at)
  }
}
