// Working out what an import would do to each of its rows. This changes nothing.
import json { Json }
import ./contacts
import ./fields { Field, Value }
import ./mapped_rows { Entry, Problem, Row }
import ./state { State }

// How what a field shows is changed. None means that it's empty.
pub data Change { field: Field, from: Value?, to: Value? }
pub Change is Json { writes_null = true }

// What an entry does. A match has the contact's id, and may have no changes.
pub type Effect = new_contact | matches(Text, List<Change>)

pub type Verdict = accept(Entry, Effect) | reject(List<Problem>)
pub type Outcome = created | updated | unchanged | rejected
pub Outcome is Json

pub fn Verdict.outcome(self) -> Outcome {
  match self {
    :accept(_, :new_contact) => :created
    :accept(_, :matches(_, changes)) => if changes.is_empty() { :unchanged } else { :updated }
    :reject(_) => :rejected
  }
}

// A new contact's address is free. A match has the entry's address, and its changes are just the
// fields that don't show the entry's values.
pub spec fn is_effect(state: State, entry: Entry, effect: Effect) -> Bool {
  match effect {
    :new_contact => every id: Text { not contacts.has_address(state, id, entry.email) }
    :matches(id, changes) => contacts.has_address(state, id, entry.email)
      and are_changes(state, id, entry.details, changes)
  }
}

spec fn are_changes(state: State, id: Str, details: [(Field, Value)], changes: [Change]) -> Bool {
  (every change in changes {
    contacts.shows(state, id, change.field, change.from)
      and change.from != change.to
      and change.to is some(value)
      and details.has((change.field, value))
  })
    and every (field, value) in details {
      contacts.shows(state, id, field, some(value))
        or any change in changes { change.field == field and change.to == some(value) }
    }
}

fn effect_of(state: State, entry: Entry) -> Effect {
  claim is_effect(state, entry, result)

  id = contacts.find_by_email(state, entry.email) else return :new_contact
  var changes = List<Change>()
  for done, (field, value) in entry.details {
    invariant are_changes(state, id, entry.details[..done], changes)

    shown = contacts.shown_value(state, id, field)
    if shown != some(value) { changes.push(Change { field, from: shown, to: value }) }
  }

  :matches(id, changes)
}

// Returns a verdict for each row. They don't depend on each other, since no two entries have the
// same address.
pub fn judge(state: State, rows: [Row]) -> List<Verdict> {
  claim result.size == rows.size
  claim every i, row in rows {
    match row.content {
      :valid(entry) => result[i] is :accept(accepted, effect)
        and accepted == entry
        and is_effect(state, entry, effect)
      :invalid(_) => result[i] is :reject(_)
    }
  }

  rows.map(row => match row.content {
    :valid(entry) => Verdict.accept(entry, effect_of(state, entry))
    :invalid(problems) => Verdict.reject(problems)
  })
}

// Returns whether a row would still do just what its verdict says.
pub fn still_holds(state: State, verdict: Verdict) -> Bool {
  claim if result and verdict is :accept(entry, effect) { is_effect(state, entry, effect) }

  match verdict {
    :accept(entry, effect) => effect_of(state, entry) == effect
    :reject(_) => true
  }
}

pub data Counts is Json { created: Size, updated: Size, unchanged: Size, rejected: Size }

pub fn Counts.total(self) -> Int { @created + @updated + @unchanged + @rejected }

pub fn count(verdicts: [Verdict]) -> Counts {
  claim result.created + result.updated + result.unchanged + result.rejected == verdicts.size
  claim result.created == verdicts.count(verdict => verdict is :accept(_, :new_contact))
  claim result.unchanged
    == verdicts.count(verdict => verdict is :accept(_, :matches(_, changes)) and changes.size == 0)
  claim result.rejected == verdicts.count(verdict => verdict is :reject(_))

  Counts {
    created: verdicts.count(verdict => verdict.outcome() is :created),
    updated: verdicts.count(verdict => verdict.outcome() is :updated),
    unchanged: verdicts.count(verdict => verdict.outcome() is :unchanged),
    rejected: verdicts.count(verdict => verdict.outcome() is :rejected),
  }
}
