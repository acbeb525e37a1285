expect printable("ب\u{64e}\u{200c}\n\u{1b}") == "ب\u{64e}\u{200c}<U+000A><U+001B>"
