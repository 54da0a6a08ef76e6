// Splits a search into its terms, all of which have to match. There are three kinds:
// - A WordTerm is a plain word, which word_search looks for in the message's row.
// - A RowTerm is from:, subject:, since: or until:, which row_search judges by the row too.
// - An InsideTerm is to:, text: or file:, which inside_search judges by reading the message.
import unicode
import ./inside_search { InsideTerm }
import ./phrases
import ./row_search { Condition, RowTerm, Period }

type Prefix = from | to | subject | text | file | since | until

pub data Query {
  // the plain words, kept together since a day's meaning depends on its neighbors
  words: Text = "",
  row_terms: List<RowTerm> = [],
  inside_terms: List<InsideTerm> = [],
  has_bad_date: Bool = false,
}

pub fn parse(typed: Str) -> Query {
  var query = Query {}, rest = unicode.trim(typed)
  while not rest.is_empty() {
    (word, after_word) = cut_word(rest)
    if word.cut(':') is (name, some(_))
        and Prefix.from_name(name.trim_prefix("-").lower_ascii()) is some(prefix) {
      (value, after_value) = cut_value(rest[name.size + 1..])
      query.add(prefix, phrases.normalize(value), is_negated: name.starts_with("-"))
      rest = unicode.trim(after_value)
    } else {
      query.words.add("{word} ")
      rest = unicode.trim(after_word)
    }
  }

  // Nothing can be listed, so there's nothing to read.
  if query.has_bad_date { query.inside_terms.clear() }
  query
}

fn cut_word(text: Str) -> (Str, Str) {
  for (at, char) in unicode.char_indices(text) {
    if char.is_space() { return (text[..at], text[at..]) }
  }

  (text, "")
}

// Returns the word or the phrase at the start of `text`, and what's after it.
fn cut_value(text: Str) -> (Str, Str) {
  quoted = text.strip_prefix("\"") else return cut_word(text)
  (phrase, after) = quoted.cut('"')
  (phrase, after else "")
}

fn Query.add(edit self, prefix: Prefix, phrase: Str, is_negated: Bool) {
  // The rest is still being typed. But file: alone asks for any name, as an empty phrase does.
  if phrase.is_empty() and prefix is not :file { return }

  match prefix {
    :from => @row_terms.push(RowTerm { condition: :sender(phrase), is_negated })
    :to => @inside_terms.push(InsideTerm { scope: :recipients, phrase, is_negated })
    :subject => @row_terms.push(RowTerm { condition: :subject(phrase), is_negated })
    :text => @inside_terms.push(InsideTerm { scope: :text, phrase, is_negated })
    :file => @inside_terms.push(InsideTerm { scope: :file_names, phrase, is_negated })
    :since | :until => if Period.parse(phrase) is some(period) {
      condition: Condition = if prefix is :since { :since(period) } else { :until(period) }
      @row_terms.push(RowTerm { condition, is_negated })
    } else {
      @has_bad_date = true
    }
  }
}
