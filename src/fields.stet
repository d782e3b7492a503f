// The fields of a contact, and what each may hold.
import unicode
import server/account

// Returns the form in which an address is stored and matched, or none if it isn't an address.
pub fn read_email(typed: Str) -> Text? {
  email = unicode.lower(unicode.trim(typed))
  if account.is_email(email) { email } else { none }
}

expect read_email(" Ann@Example.COM\u{a0}") == "ann@example.com"
expect read_email(each("", "ann", "ann@", "a@b.com, c@d.com", "ann lee@example.com")) is none
