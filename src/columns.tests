// Finding the needed columns in the header.
import ./helpers { transfers_of, two_lots }
import ./records { read }

test "a spreadsheet's export is read as it is" {
  records = read(
    "\u{feff}Stage; Lot ;Result;kg\r\nbale; B 1 ;;220,5\r\n;;;\r\nyarn;\"Y;1\";Faulty;90\r\n",
    "To\tFrom\nY;1\tB 1\n",
  )

  expect transfers_of(records) == ["B 1>Y;1"]
  expect records.lots[1].mark == :faulty
}

test "other columns are ignored, even if two have the same name" {
  expect transfers_of(read(two_lots, "kg,from,kg,to\n220,B,90,Y\n")) == ["B>Y"]
  expect read(two_lots, "from,to,To\nB,Y,B\n") fails BadRecord {
    file: :transfers,
    line: 1,
    problem: :not_csv(:duplicate_column),
  }
}

test "a missing column is refused" {
  expect read("lot,stage\nB,bale\n", "from,to\n") fails BadRecord {
    file: :lots,
    line: 1,
    problem: :missing_column("result"),
  }

  expect read(two_lots, "") fails BadRecord {
    file: :transfers,
    line: 1,
    problem: :missing_column("from"),
  }
}

test "a mistake in the header is reported on the header's line" {
  expect read("\n\nlot,stage\nB,bale\n", "from,to\n") fails BadRecord {
    file: :lots,
    line: 3,
    problem: :missing_column("result"),
  }

  expect read("\nlot,stage,result\n", "from,to\n") fails BadRecord {
    file: :lots,
    line: 2,
    problem: :no_lots,
  }
}
