import ../rules/samples

fn form_at(district: District, number: Int) -> Form {
  Form { ..samples.form("Inga Flett", "", "{number} Peat Road"), district }
}

// A line due east from a point that's inside crosses the border an odd number of times.
fn is_inside(at: Point, district: District) -> Bool {
  border = outline(district)
  var crossings = 0
  for i, from in border {
    to = border[(i + 1) % border.size]
    if (from.y > at.y) == (to.y > at.y) { continue }
    x = F64(from.x) + F64((at.y - from.y) * (to.x - from.x)) / F64(to.y - from.y)
    if x > F64(at.x) { crossings += 1 }
  }

  crossings % 2 == 1
}

test "every district has room for a second pin, wherever the first is" {
  clear = spare_spots(each(District.all)).filter(at => is_clear(at, none))

  // No pin is wide enough to cover two spots that are this far apart.
  expect clear.any(one => clear.any(other => other.x - one.x >= 4 * pin_reach))
}

test "every spare spot is inside its district" {
  district = each(District.all)
  expect spare_spots(district).filter(at => not is_inside(at, district)) == []
}

test "a pin is at its household if that's clear, and else inside its district" (
  one: District,
  other: District,
  number: u8,
  other_number: u8,
) {
  (a, b) = (form_at(one, number), form_at(other, other_number))
  (first, second) = pins(a, b)
  placed: List<(Form, Point, Point?)> = [(a, first, none), (b, second, first)]
  for (form, pin, taken) in placed {
    home = spot(form.district, form.household)
    expect if is_clear(home, taken) { pin == home } else { is_inside(pin, form.district) }
  }
}

test "every label is inside its district" {
  district = each(District.all)
  expect is_inside(middle(district), district)
}

test "a pin that moves off Quayside's label doesn't land in the sea" {
  expect is_inside(pins(form_at(:westing, 0), form_at(:quayside, 114)).1, :quayside)
}
