// Comparing the names that people type.
import unicode

// Two names have the same key if they differ only in case or spacing.
pub fn key(name: Str) -> Text { unicode.name_key(name).words().list().join(" ") }

expect key(" Mill  CORNER ") == "mill corner"
