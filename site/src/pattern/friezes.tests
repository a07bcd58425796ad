import ./mark { Ground }

fn grounds_of(number: Int) -> List<Ground> {
  middle = first_middle + vec2(0, F32(number) * frieze_rows)
  List.filled_by(80 * 45, k => mark_at(middle + vec2(F32(k % 80), F32(k / 80 - 22)) * 2).ground)
}

test "the first six friezes all differ, and each uses every ground" {
  friezes = List.filled_by(6, grounds_of)
  expect Set.of(friezes).size == 6
  for grounds in friezes {
    for ground in Ground.all { expect grounds.has(ground) }
  }
}

test "both sides have a hem of cloth, however far down" (row: u32) {
  for x in [0, 498] { expect mark_at(vec2(F32(x), F32(row))).ground == :dense }
}
