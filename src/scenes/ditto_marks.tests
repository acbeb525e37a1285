// No row of a CSV file is lost between two ditto marks.
import server/scenarios { CommandResult, run_command, write_file }
import ../main { with_sample }
import ./output { printed, refused }
import ./running { arguments, run_on, short_conventions }

const with_source = "title,phrase,year,add,subtract,source"

fn refused_for_ditto(place: Str) -> CommandResult {
  refused("{place}: " + `a bare " may have swallowed a row here, so write a ditto mark as """"`)
}

test "two bare ditto marks can't swallow a chronogram" with scenarios {
  records = each(
    "{with_source}\nA,باغ,1003,,,Diwan\nB,جا,4,,,\"\nC,دل,99,,,\"\n",
    "title,phrase,year,add,subtract\r\nA,باغ,1003,,\r\n\" ,جا,4,,\r\n\",دل,34,,\r\n",
  )
  with_sample(() => {
    write_file("records", records)
    expect run_command(each("", "--brief ") + arguments) == refused_for_ditto("records:3")
  })
}

test "ditto marks that pair up across the end of a row can't swallow the next" with scenarios {
  records = ["{with_source},poet,page", `A,باغ,1003,,,",","`, `",",99,,,Diwan,Mir,"`]
  with_sample(() => {
    write_file("records", records.join("\n"))
    expect run_command(arguments) == refused_for_ditto("records:2")
  })
}

test "two bare ditto marks can't swallow a row of the table" with scenarios {
  unseen = each("", "\u{200f}")
  with_sample(() => {
    write_file("letters", "letter,value,note\nا,1,abjad\nب,2,\"{unseen}\nج,3,\"\n")
    expect run_on("A,ا,1,,") == refused_for_ditto("letters:3")
  })
}

test "quoted ditto marks, and other cells of several lines, are accepted" with scenarios {
  records = [
    with_source,
    `A,باغ,1003,,,"Diwan, Lucknow, 1880, part 2, page 4, line 9`,
    `Tazkira, Delhi"`,
    `"""",جا,4,,,""""`,
    `"""","`,
    `دل",34,,,", and others"`,
  ]
  with_sample(() => {
    write_file("conventions", short_conventions)
    write_file("records", records.join("\n"))
    expect run_command("--brief {arguments}") == printed(0, [
      "Line 2: 1003 by usual, madd: A",
      `Line 4: 4 by usual, madd: "`,
      `Line 5: 34 by usual, madd: "`,
      "3 of 3 chronograms matched.",
    ])
  })
}
