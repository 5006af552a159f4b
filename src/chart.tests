import ./drawings { at, draw_cave }

fn marks_after(clarities: [Clarity]) -> List<Mark> {
  (cave, nests) = (draw_cave(["E47"]), Map.of_pairs([(at(2, 0), Seat(1))]))
  var chart = Chart()
  for clarity in clarities {
    note(edit chart, cave, nests, Set.of([at(0, 0), at(1, 0), at(2, 0), at(3, 0)]), clarity)
  }

  chart.values()
}

test "a faint mark gives away neither a ledge's worth nor its nest" {
  expect marks_after([:faint]) == [:passage, :faint_ledge, :faint_ledge, :rock]
}

test "a clear mark wins over a faint one, in either order" {
  expect marks_after([:faint, :clear]) == [:passage, :ledge(4), :nest(1), :rock]
  expect marks_after([:clear, :faint]) == [:passage, :ledge(4), :nest(1), :rock]
}
