// Which combinations are tried, and how an entry shows them.
import server/scenarios
import ../main { with_sample }
import ./output { refused }
import ./running { run_full, te_and_madd, write_conventions }

test "a combination that yields the year has a column and a match" with scenarios {
  conventions = "convention usual;convention madd;value 2 آ;convention te;value 400 ۃ;"
    + "convention alif;value 1 ء;combine alif te madd usual"
  with_sample(() => {
    write_conventions("{te_and_madd};{conventions}")
    outcome = run_full(["Both,آفتاب رحمة,1133,,", "Garden,باغ,1003,,"])
    expect outcome.exit_code == 0
    expect outcome.stdout.lines() == [
      "Line 2: Both",
      "  phrase: آفتاب رحمة",
      "  year: 1133",
      "            old site  table  usual  madd    te  alif  madd+te",
      "    phrase         1      1      1     2     1     1        2  spelling            U+0622 آ",
      "                  80     80     80    80    80    80       80                      U+0641 ف",
      "                 400    400    400   400   400   400      400                      U+062A ت",
      "                   1      1      1     1     1     1        1                      U+0627 ا",
      "                   2      2      2     2     2     2        2                      U+0628 ب",
      "                 200    200    200   200   200   200      200                      U+0631 ر",
      "                   8      8      8     8     8     8        8                      U+062D ح",
      "                  40     40     40    40    40    40       40                      U+0645 م",
      "                   0      5      5     5   400     5      400  encoding, spelling  U+0629 ة",
      "    total        732    737    737   738  1132   737     1133",
      "    off by      -401   -396   -396  -395    -1  -396        0",
      "  match: madd+te (old site 732, encoding accident +5, spelling convention +396)",
      "  combinations tried: 1",
      "",
      "Line 3: Garden",
      "  phrase: باغ",
      "  year: 1003",
      "            old site  table  usual  madd    te  alif",
      "    phrase         2      2      2     2     2     2    U+0628 ب",
      "                   1      1      1     1     1     1    U+0627 ا",
      "                1000   1000   1000  1000  1000  1000    U+063A غ",
      "    total       1003   1003   1003  1003  1003  1003",
      "    off by         0      0      0     0     0     0",
      "  match: usual (old site 1003)",
      "  match: madd (old site 1003)",
      "  match: te (old site 1003)",
      "  match: alif (old site 1003)",
      "",
      "2 of 2 chronograms matched, 1 only by combination.",
    ]
  })
}

test "conventions that clash are alternatives" with scenarios {
  conventions = "convention madd;value 2 آ;convention short;value 1 U+0627+0653;value 400 ۃ;"
    + "convention alif;value 1 ء;convention ye;value 10 ء;combine madd short alif ye"
  with_sample(() => {
    write_conventions("{te_and_madd};{conventions}")
    outcome = run_full(["Alternatives,آب ضیاء,825,,", "Clash,آب رحمة,652,,"])
    expect outcome.exit_code == 1
    expect outcome.stdout.lines() == [
      "Line 2: Alternatives",
      "  phrase: آب ضیاء",
      "  year: 825",
      "            old site  table  madd  short  alif   ye  madd+ye",
      "    phrase         1      1     2      1     1    1        2  spelling  U+0622 آ",
      "                   2      2     2      2     2    2        2            U+0628 ب",
      "                 800    800   800    800   800  800      800            U+0636 ض",
      "                  10     10    10     10    10   10       10            U+06CC ی",
      "                   1      1     1      1     1    1        1            U+0627 ا",
      "                   0      0     0      0     1   10       10  spelling  U+0621 ء",
      "    total        814    814   815    814   815  824      825",
      "    off by       -11    -11   -10    -11   -10   -1        0",
      "  match: madd+ye (old site 814, spelling convention +11)",
      "  combinations tried: 2",
      "",
      "Line 3: Clash",
      "  phrase: آب رحمة",
      "  year: 652",
      "            old site  table  madd  short  alif    ye",
      "    phrase         1      1     2      1     1     1  spelling            U+0622 آ",
      "                   2      2     2      2     2     2                      U+0628 ب",
      "                 200    200   200    200   200   200                      U+0631 ر",
      "                   8      8     8      8     8     8                      U+062D ح",
      "                  40     40    40     40    40    40                      U+0645 م",
      "                   0      5     5    400     5     5  encoding, spelling  U+0629 ة",
      "    total        251    256   257    651   256   256",
      "    off by      -401   -396  -395     -1  -396  -396",
      "  no convention yields 652",
      "",
      "1 of 2 chronograms matched, 1 only by combination.",
    ]
  })
}

test "a member is idle if it changes no cell, whatever it does to the total" with scenarios {
  conventions = "convention madd;value 2 آ;convention head;hints first_letter;convention te;"
    + "value 400 ۃ;hints whole;combine madd head te"
  with_sample(() => {
    write_conventions("{te_and_madd};{conventions}")
    outcome = run_full([
      "Head,آب,7,جا,",
      "Uncounted madd,باغ,1000,,جآ",
      "One letter,آب,7,ج,",
      "Cancels,آبۃ,401,,آ ا",
    ])
    expect outcome.exit_code == 0
    expect outcome.stdout.lines() == [
      "Line 2: Head",
      "  phrase: آب",
      "  add: جا",
      "  year: 7",
      "            old site  table  madd  head  te  madd+head",
      "    phrase         1      1     2     1   1          2  spelling  U+0622 آ",
      "                   2      2     2     2   2          2            U+0628 ب",
      "    add                   3     3     3   3          3            U+062C ج",
      "                          1     1     .   1          .            U+0627 ا",
      "    total          3      7     8     6   7          7",
      "    off by        -4      0     1    -1   0          0",
      "  match: te (old site 3, hints +4)",
      "  match: madd+head (old site 3, spelling convention +1, hints +3)",
      "  combinations tried: 1",
      "",
      "Line 3: Uncounted madd",
      "  phrase: باغ",
      "  subtract: جآ",
      "  year: 1000",
      "              old site  table  madd  head    te",
      "    phrase           2      2     2     2     2            U+0628 ب",
      "                     1      1     1     1     1            U+0627 ا",
      "                  1000   1000  1000  1000  1000            U+063A غ",
      "    subtract               -3    -3    -3    -3            U+062C ج",
      "                           -1    -2     .    -1  spelling  U+0622 آ",
      "    total         1003    999   998  1000   999",
      "    off by           3     -1    -2     0    -1",
      "  match: head (old site 1003, hints -3)",
      "",
      "Line 4: One letter",
      "  phrase: آب",
      "  add: ج",
      "  year: 7",
      "            old site  table  madd  head  te",
      "    phrase         1      1     2     1   1  spelling  U+0622 آ",
      "                   2      2     2     2   2            U+0628 ب",
      "    add                   3     3     3   3            U+062C ج",
      "    total          3      6     7     6   6",
      "    off by        -4     -1     0    -1  -1",
      "  match: madd (old site 3, spelling convention +1, hints +3)",
      "",
      "Line 5: Cancels",
      "  phrase: آبۃ",
      "  subtract: آ ا",
      "  year: 401",
      "              old site  table  madd  head   te  madd+te",
      "    phrase           1      1     2     1    1        2  spelling  U+0622 آ",
      "                     2      2     2     2    2        2            U+0628 ب",
      "                     5      5     5     5  400      400  spelling  U+06C3 ۃ",
      "    subtract               -1    -2    -1   -1       -2  spelling  U+0622 آ",
      "                           -1    -1     .   -1       -1            U+0627 ا",
      "    total            8      6     6     7  401      401",
      "    off by        -393   -395  -395  -394    0        0",
      "  match: te (old site 8, spelling convention +395, hints -2)",
      "  match: madd+te (old site 8, spelling convention +395, hints -2)",
      "  combinations tried: 2",
      "",
      "4 of 4 chronograms matched, 0 only by combination.",
    ]
  })
}

test "a combination matches if its members know every letter between them" with scenarios {
  conventions = "convention usual;convention sin;value 60 ښ;convention re;value 200 ړ;"
    + "convention madd;value 2 آ;combine sin re madd"
  with_sample(() => {
    write_conventions("{te_and_madd};{conventions}")
    outcome = run_full(["One each,ښاړ,261,,", "Neither,آښx,62,,"])
    expect outcome.exit_code == 1
    expect outcome.stdout.lines() == [
      "Line 2: One each",
      "  phrase: ښاړ",
      "  year: 261",
      "            old site  table  usual  sin   re  madd  sin+re",
      "    phrase         0      ?      ?   60    ?     ?      60  spelling  U+069A ښ",
      "                   1      1      1    1    1     1       1            U+0627 ا",
      "                   0      ?      ?    ?  200     ?     200  spelling  U+0693 ړ",
      "    total          1      ?      ?    ?    ?     ?     261",
      "    off by      -260      ?      ?    ?    ?     ?       0",
      "  unknown letter: U+069A ښ rules out usual, re, madd",
      "  unknown letter: U+0693 ړ rules out usual, sin, madd",
      "  match: sin+re (old site 1, spelling convention +260)",
      "  combinations tried: 1",
      "",
      "Line 3: Neither",
      "  phrase: آښx",
      "  year: 62",
      "            old site  table  usual  sin  re  madd",
      "    phrase         1      1      1    1   1     2  spelling  U+0622 آ",
      "                   0      ?      ?   60   ?     ?  spelling  U+069A ښ",
      "                   0      ?      ?    ?   ?     ?  unknown   U+0078 x",
      "    total          1      ?      ?    ?   ?     ?",
      "    off by       -61      ?      ?    ?   ?     ?",
      "  unknown letter: U+069A ښ rules out usual, re, madd",
      "  unknown letter: U+0078 x rules out every convention",
      "  no convention yields 62",
      "  combinations tried: 1",
      "",
      "1 of 2 chronograms matched, 1 only by combination.",
    ]
  })
}

test "combinations from several lines are named and ordered as their members were declared"
    with scenarios {
  conventions = "convention مد;value 2 آ;convention تا;value 400 ۃ;convention alif;"
    + "value 1 ء;convention be;value 4 ب;convention jim;value 4 ج;"
    + "combine alif تا مد;combine تا be;combine مد تا;combine مد alif"
  with_sample(() => {
    write_conventions("{te_and_madd};{conventions}")
    outcome = run_full(["Two ways,آءبۃ,405,,", "Also alone,آءب,5,,", "Not allowed,آج,6,,"])
    expect outcome.exit_code == 1
    expect outcome.stdout.lines() == [
      "Line 2: Two ways",
      "  phrase: آءبۃ",
      "  year: 405",
      "            old site  table    مد\u{200e}   تا\u{200e}  alif    be   jim  تا+be\u{200e}  مد+تا+alif\u{200e}",
      "    phrase         1      1     2    1     1     1     1      1           2  spelling  U+0622 آ",
      "                   0      0     0    0     1     0     0      0           1  spelling  U+0621 ء",
      "                   2      2     2    2     2     4     2      4           2  spelling  U+0628 ب",
      "                   5      5     5  400     5     5     5    400         400  spelling  U+06C3 ۃ",
      "    total          8      8     9  403     9    10     8    405         405",
      "    off by      -397   -397  -396   -2  -396  -395  -397      0           0",
      "  match: تا+be (old site 8, spelling convention +397)",
      "  match: مد+تا+alif (old site 8, spelling convention +397)",
      "  combinations tried: 5",
      "",
      "Line 3: Also alone",
      "  phrase: آءب",
      "  year: 5",
      "            old site  table  مد\u{200e}  تا\u{200e}  alif  be  jim  مد+alif\u{200e}",
      "    phrase         1      1   2   1     1   1    1        2  spelling  U+0622 آ",
      "                   0      0   0   0     1   0    0        1  spelling  U+0621 ء",
      "                   2      2   2   2     2   4    2        2  spelling  U+0628 ب",
      "    total          3      3   4   3     4   5    3        5",
      "    off by        -2     -2  -1  -2    -1   0   -2        0",
      "  match: be (old site 3, spelling convention +2)",
      "  match: مد+alif (old site 3, spelling convention +2)",
      "  combinations tried: 1",
      "",
      "Line 4: Not allowed",
      "  phrase: آج",
      "  year: 6",
      "            old site  table  مد\u{200e}  تا\u{200e}  alif  be  jim",
      "    phrase         1      1   2   1     1   1    1  spelling  U+0622 آ",
      "                   3      3   3   3     3   3    4  spelling  U+062C ج",
      "    total          4      4   5   4     4   4    5",
      "    off by        -2     -2  -1  -2    -2  -2   -1",
      "  no convention yields 6",
      "",
      "2 of 3 chronograms matched, 1 only by combination.",
    ]
  })
}

test "a mistake in combining is located, and nothing is counted" with scenarios {
  (ending, message) = each(
    ("combine madd table", "8: can't combine table, which isn't a convention declared above"),
    (
      "convention a+b;combine madd te",
      `9: can't combine conventions, since the name a+b has a "+"`,
    ),
    ("combine madd te;value 1 ء", `9: the "combine" lines have to come last`),
  )
  conventions = "convention madd;value 2 آ;convention te;value 400 ۃ;{ending}"
  with_sample(() => {
    write_conventions("{te_and_madd};{conventions}")
    expect run_full(["Garden,باغ,1003,,"]) == refused("conventions:{message}")
  })
}
