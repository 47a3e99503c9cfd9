// Comparing the names and addresses that people type.
import unicode

// Two names have the same key if they differ only in case or spacing.
pub fn key(name: Str) -> Text { unicode.name_key(name).words().list().join(" ") }

expect key(" Mill  CORNER ") == "mill corner"

// An email address as it's saved, both on a pupil's record and for an account.
pub fn address(typed: Str) -> Text { typed.lower_ascii() }
