import unicode

// Whether two names that the teacher typed are the same, apart from their capitals and spacing.
pub fn is_same(a: Str, b: Str) -> Bool { a == b or key_of(a) == key_of(b) }

fn key_of(name: Str) -> Text { unicode.name_key(unicode.words(name).join(" ")) }

expect is_same(" Hill  School", "HILL school") and not is_same("Hill School", "Mill School")
expect not is_same("Jo Anne", "Joanne") and not is_same("Rémy", "Remy") and is_same("RÉMY", "Rémy")
