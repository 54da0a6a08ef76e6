// The prefixed terms that can only be judged by reading a message.
import ./mailbox { Source }
import ./message { Message }
import ./phrases

pub type Scope = recipients
pub data Term { scope: Scope, phrase: Text, is_negated: Bool }

// The message is opened just as it is for the screen, so the two can't disagree.
pub fn fits(source: Source, terms: [Term]) -> Bool {
  opened = Message.new(source)
  terms.all(term => has(opened, term) != term.is_negated)
}

fn has(opened: Message, term: Term) -> Bool {
  match term.scope {
    :recipients => opened.fields.any(field => {
      field.name is "To" | "Cc" | "Bcc" and phrases.is_in(field.value, term.phrase)
    })
  }
}
