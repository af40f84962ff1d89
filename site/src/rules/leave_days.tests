fn placed(id: Int, parent: Parent, start: Int, end: Int, share: Share) -> Placed {
  Placed { id, parent, span: Span { start, end }, share, full_length: end - start }
}

fn listed(periods: [Placed]) -> List<Text> {
  leave_days(periods).map(it => "{it.day} {it.parent.name} #{it.period_id} {it.share}%")
}

expect listed([]) == []
expect listed([placed(1, :mother, 9, 4, 100)]) == []

test "days come in order, whatever the order of the periods" {
  expect listed([placed(1, :partner, 11, 13, 40), placed(2, :mother, 10, 12, 60)])
    == ["10 mother #2 60%", "11 mother #2 60%", "11 partner #1 40%", "12 partner #1 40%"]
}

test "a day that one parent asks for twice goes to the larger share" {
  expect listed([placed(1, :mother, 10, 12, 50), placed(2, :mother, 11, 13, 80)])
    == ["10 mother #1 50%", "11 mother #2 80%", "12 mother #2 80%"]
}

test "a period that's entered twice is counted once" {
  expect listed([placed(1, :mother, 10, 11, 50), placed(2, :mother, 10, 11, 50)])
    == ["10 mother #1 50%"]
}
