import ./program { Field }

fn sample(allowed_waste: Size) -> Record {
  fields = [Field { name: "a", size: 8, align: 8 }, Field { name: "b", size: 4, align: 4 }]
  Record { name: "R", fields, allowed_waste }
}

test "measures a layout on both sides of the address" {
  expect checked(sample(4), 8, [-8, 12])
    == Layout { offsets: [-8, 12], extent: Span { start: -8, end: 16 }, waste: 4, align: 8 }
}

test "the address is aligned for the header, and for the strictest field" {
  (header, align) = each((0, 2), (3, 2), (4, 4), (12, 4), (8, 8), (32, 8))
  record = Record { name: "R", fields: [Field { name: "a", size: 8, align: 2 }], allowed_waste: 0 }
  expect checked(record, header, [-8])?.align == align
}

test "refuses each way of breaking a rule" {
  expect checked(sample(3), 8, [-8, 12]) is none   // It wastes 4 bytes.
  expect checked(sample(99), 8, [-8, -4]) is none  // The fields overlap.
  expect checked(sample(99), 8, [-8, 4]) is none   // b is in the header.
  expect checked(sample(99), 8, [-12, 8]) is none  // a isn't aligned.
  expect checked(sample(99), 8, [-8]) is none      // b has no offset.
  expect checked(sample(7), 0, [8, 16]) is none    // The way from the address to a is waste too.
}

test "an ordered record passes with its own offsets alone" {
  record = Record { ..sample(99), is_ordered: true }
  for a in -32..32 {
    for b in -32..32 {
      expect (checked(record, 3, [a, b]) is not none) == (a == 8 and b == 16)
    }
  }
}

test "a field can't lie across the address, even with no header" {
  record = Record { name: "R", fields: [Field { name: "a", size: 2, align: 1 }], allowed_waste: 0 }
  expect [-2, -1, 0].filter(offset => checked(record, 0, [offset]) is not none) == [-2, 0]
}

// This counts bytes, so it doesn't share a mistake with the claims' arithmetic on spans.
test "agrees with counting the owners of each byte" {
  for header in [0, 3, 8] {
    for a in -20..20 {
      for b in -20..20 {
        owners = List.filled_by(64, at => {
          Int(0 <= at - 32 < header) + Int(a <= at - 32 < a + 8) + Int(b <= at - 32 < b + 4)
        })

        first = min(owners.find_where(count => count > 0) else 32, 32)
        end = max((owners.find_last_where(count => count > 0) else 0) + 1, 32)
        unused = owners[first..end].count(count => count == 0)
        is_right = a % 8 == 0 and b % 4 == 0 and owners.all(count => count < 2) and unused <= 5
        waste = checked(sample(5), Number(header), [a, b])?.waste
        expect waste == if is_right { unused } else { none }
      }
    }
  }
}
