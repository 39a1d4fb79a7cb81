import ../rules/builders { posted, repriced, sold, withdrawn }
import ../rules/effort { efforts_of }

const whole_width = Axis { first: 0, last: 100 }

fn relisted_higher() -> List<Listing> {
  [
    posted(0, 500, [repriced(20, 450), withdrawn(40)]),
    posted(50, 600, [repriced(70, 500), sold(73, 400)]),
  ]
}

test "a relisting at a higher price doesn't raise the line that a cut has to beat" {
  [joined] = efforts_of(relisted_higher(), :whole, 90, 100) else panic("they're one effort")
  scale = Scale.of(relisted_higher())
  expect asking_line(joined.stints[1], whole_width, scale)
    == [(50.0, 0.0), (70.0, 0.0), (70.0, 50.0), (73.0, 50.0)]
  expect lowest_line(joined, whole_width, scale)
    == [(0.0, 50.0), (20.0, 50.0), (20.0, 75.0), (73.0, 75.0)]
}

test "only true cuts are marked, and a label gives way to a later one that it would touch" {
  efforts = efforts_of(relisted_higher(), :whole, 90, 100)
  roomy = points(efforts, whole_width, Scale.of(relisted_higher()), 10.0)
  expect roomy.map(it => it.kind) == [:asked, :true_cut, :asked, :asked, :sale]
  expect roomy.all(it => it.has_label)
  squashed = points(efforts, whole_width, Scale.of(relisted_higher()), 60.0)
  expect squashed.map(it => it.has_label) == [true, true, true, false, true]
}
