fn sample() -> Sheet {
  Sheet {
    heading: "Calls",
    columns: [words("Voyage"), numbers("Miles"), words("Port")],
    groups: [Group { leading: ["TP 1"], rows: [["5", "=Göteborg"], ["4800", "Tokyo, Oi"]] }],
  }
}

test "text lines up its columns, and shows a group's leading cells once" {
  expect sample().render(:text) == """
    Calls

    Voyage  Miles  Port
    TP 1        5  =Göteborg
             4800  Tokyo, Oi

    """
  expect Sheet { ..sample(), groups: [] }.render(:text) == "Calls\n\nNone in this period.\n"
}

test "CSV repeats the leading cells, and has nothing that a spreadsheet would run" {
  expect csv.rows(sample().render(:csv), ',')
    == [["Voyage", "Miles", "Port"], ["TP 1", "5", "'=Göteborg"], ["TP 1", "4800", "Tokyo, Oi"]]
}
