expect read_number(each("1273", "۱۲۷۳", "١٢٧٣"), 1) == 1273
expect read_number("4294967295", 1) == 4294967295

expect read_number(each("", "-1", "+1", "1.5", "4294967296"), 7) fails Mistake { line: 7, .. }
