fn Agenda.add_books(edit self, stores: [StoreName], digits: [Int]) {
  for digit in digits {
    for store in stores { @add("978000000000{digit}", store) }
  }
}

// A store whose name is a capital letter is slow.
fn Agenda.visit_all(edit self) -> Text {
  var visits = List<Text>()
  while @take_next() is some((isbn, store)) {
    @charge(store, if store == store.lower_ascii() { 25s } else { 60s })
    visits.push("{store}{isbn[12..]}")
  }

  visits.join(" ")
}

test "slow stores don't hold up a quick one, and each pair is visited once" {
  var agenda = Agenda.new()
  agenda.add_books(["A", "B", "c"], [1, 2, 3, 4, 4])
  expect agenda.visit_all() == "A1 B1 c1 c2 c3 A2 B2 c4 A3 B3 A4 B4"
}

test "a store that was idle doesn't shut out one that was busy" {
  var agenda = Agenda.new()
  agenda.add_books(["a"], [1, 2, 3, 4, 5])
  _ = agenda.visit_all()
  agenda.add_books(["a", "b"], [1, 2, 3])
  expect agenda.visit_all() == "b1 a1 b2 a2 b3 a3"
}
