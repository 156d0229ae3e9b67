data Hymn is csv.Csv { first_line: Text, number: Int? }

fn read(text: Str) -> (List<Text>, List<Text>) {
  var problems = Problems(), hymns = List<Text>()
  Sheet { name: "h.csv", text }.each_row<Hymn>(edit problems, (hymn, _) => {
    if hymn.number == 0 { fail Mistake("there's no hymn 0") }
    hymns.push(hymn.first_line)
  })

  (hymns, problems.messages)
}

test "a spreadsheet's habits are accepted" {
  (hymns, problems) = read("\u{feff}Tune;First Line ;NUMBER\r\nx; Ave ;1\r\n;;\r\ny;Salve;\r\n")
  expect hymns == ["Ave", "Salve"]
  expect problems.is_empty()
}

test "each mistake is reported with its line" {
  expect read("first_line,number\na,x\nb,0\nc,1\nd,1,200\n").1 == [
    "h.csv:2: number must be a whole number",
    "h.csv:3: there's no hymn 0",
    "h.csv:5: a row has a different number of cells than the header",
  ]
  expect read("first_line,numbr\n").1 == ["h.csv: the first row has no heading for number"]
  expect read("").1 == ["h.csv: the first row has no heading for first_line, number"]
}
