// Comparing the names and addresses that people type.
import unicode

// Two names have the same key if they differ only in case or spacing. A no-break space isn't
// spacing here, since two corners or two schools that are already saved may differ only by one.
pub fn key(name: Str) -> Text { unicode.name_key(name).words().list().join(" ") }

expect key(" Mill  CORNER ") == "mill corner"

// Like `key`, but any kind of space counts as one.
pub fn loose_key(name: Str) -> Text { unicode.words(unicode.name_key(name)).join(" ") }

expect loose_key(" Mill\u{a0} LANE") == "mill lane"

// An email address as it's saved, both on a pupil's record and for an account.
pub fn address(typed: Str) -> Text { typed.lower_ascii() }
