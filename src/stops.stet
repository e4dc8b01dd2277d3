// What can be stopped. A stop prevents new jobs, and does nothing to those that were already made.
import ./terms { Name, Person }

// The word is both the protocol's and the first part of a stop's saved key.
pub table Kind | word: Str {
  printer      | "PRINTER"
  statement    | "STATEMENT"
  tray         | "TRAY"
}

pub data Target { kind: Kind, name: Name }

// Keys sort as STOPS lists them.
pub type StopKey = (Text, Name)

pub fn Target.key(self) -> StopKey { (@kind.word, @name) }

pub fn kind_named(word: Str) -> Kind? { Kind.all.first_where(kind => kind.word == word) }

// It has no person if it came of a statement's jams.
pub data Stop { person: Person? }
