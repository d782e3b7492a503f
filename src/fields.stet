// The fields of a contact, and what each may hold.
import unicode
import server/account

pub type Field = email | first_name | last_name | company | job_title | phone

// This makes a Map of fields a JSON object.
pub Field is Shown {
  fn text(self) -> Text { @name }
}

pub Field is FromText {
  misfit = "must be email, first_name, last_name, company, job_title or phone"
  fn read(text: Str) -> Field? { Field.from_name(text) }
}

pub const max_value_bytes = 255

pub type Value = Text where 1 <= it.size <= max_value_bytes

pub table Flaw      | message: Literal {
  no_email          | "an email address is needed"
  bad_email         | "isn't an email address"
  too_long          | "is longer than 255 bytes"
  control_character | "has a line break or another control character"
}

// Returns what was typed in the form that's stored, or none if it's blank. An address is put in
// lower case.
pub fn read_value(field: Field, typed: Str) -> Value? {
  text = unicode.trim(typed)
  if text.is_empty() {
    if field is :email { fail Flaw.no_email }
    return none
  }

  value = Value.of(if field is :email { unicode.lower(text) } else { text }) else fail Flaw.too_long
  if field is :email and not account.is_email(value) { fail Flaw.bad_email }
  if value.bytes.any(byte => byte < ' ' or byte == 0x7f) { fail Flaw.control_character }
  value
}

// Addresses are compared by this, which ignores case and how an accent is encoded. It isn't
// `unicode.name_key`, since straße.de and strasse.de are different domains.
pub fn address_key(email: Str) -> Text { unicode.nfc(unicode.fold_simple(unicode.nfd(email))) }

expect read_value(:email, " Ann@Example.COM\u{a0}") == "ann@example.com"
expect read_value(:email, each("ann", "ann@", "a@b.com, c@d.com", "a b@c.com")) fails :bad_email
expect read_value(:email, " ") fails :no_email
expect read_value(:company, " Müller & Co\n") == "Müller & Co"
expect read_value(:company, " ") is none
expect read_value(:company, "a".repeat(255)) is not none
expect read_value(:company, "é".repeat(128)) fails :too_long
expect read_value(:company, "Acme\nbo@x.com") fails :control_character
