import ./account { Account }
import ./lace { kept_rows }
import ./pattern/friezes
import ./pattern/mark { Mark }
import ./testing/audit { audit, bobbins_in, longest_mend }
import ./testing/makers { Slash, maker_after, turns_in, work_for }

test "the lace grows by a row a beat, along a scalloped edge" {
  maker = maker_after(30)
  expect maker.pillow.edge.rows.max() == 30 and maker.pillow.edge.rows.min() == 22
  expect maker.bobbins_at_work() == 1000
  audit(maker)
}

test "a snip holds up the work near it, until a fresh bobbin is hung in" {
  var maker = maker_after(20)
  maker.snip(500, :madder)
  work_for(edit maker, 18)
  (rows, usual) = (maker.pillow.edge.rows, maker_after(38).pillow.edge.rows)
  expect maker.bobbins_at_work() == 999
  expect rows[250] < usual[250] - 2 and rows[200] == usual[200]

  work_for(edit maker, 42)
  expect maker.bobbins_at_work() == 1000
  expect maker.pillow.slots.count(slot => slot is :held(bobbin) and bobbin.yarn == :madder) == 1
  expect maker.pillow.edge.rows == maker_after(80).pillow.edge.rows
  audit(maker)
}

// Snips a thread, and counts the rows from the pin that it was waiting at to the one that the
// fresh bobbin is hung from. No pair can work two pins in a quarter of a beat.
fn rows_to_silk(take maker: Lacemaker, index: SlotIndex) -> Int? {
  first_row = maker.pillow.edge.rows[index / 2]
  maker.snip(index, :madder)
  for _ in 0..4 * longest_mend {
    rows = maker.pillow.edge.rows
    maker.advance(0.25, friezes.mark_at)
    silk = maker.pillow.slots.find_where(slot => slot is :held(bobbin) and bobbin.yarn == :madder)
    if silk is some(slot) { return rows[slot / 2] - first_row }
  }

  none
}

test "a fresh bobbin is hung in 22 rows after a snip" {
  expect rows_to_silk(maker_after(each(0, 20, 21)), each(100, 501, 502, 903)) == 22
}

// Pairs 1 and 2 lose all their threads in row 13. The outermost pair then gives up one of its own,
// and takes one of pair 1's gaps in return.
test "at a hem, a fresh bobbin comes 23 rows on if the outermost pair has no pin in the 22nd" {
  var waits = Set<Int?>()
  for watched in 2..4 {
    var maker = maker_after(21)
    expect maker.pillow.edge.rows[..3] == [14, 13, 13]
    for index in 2..6 {
      if index != watched { maker.snip(index, :woad) }
    }

    waits.add(rows_to_silk(maker, watched))
  }

  expect waits == Set.of([some(22), some(23)])
}

test "neighbors move into a wide gap from both sides" {
  var maker = maker_after(20)
  for index in 490..510 { maker.snip(index, :woad) }
  work_for(edit maker, 15)
  expect maker.bobbins_at_work() == 980
  expect maker.pillow.slots[490..500].count(slot => slot is :held(_)) >= 3
  expect maker.pillow.slots[500..510].count(slot => slot is :held(_)) >= 3
}

test "plain net is darned below a snip, its pins lean in, and it's plain everywhere else" {
  index = each(100, 501, 903)
  var maker = Lacemaker()
  maker.advance(20.0, _ => Mark {})
  lost = Spot { x: index / 2 * pitch - pitch / 2, y: maker.pillow.edge.rows[index / 2] * pitch }
  maker.snip(index, :madder)
  maker.advance(60.0, _ => Mark {})

  var darned = 0
  for knot in turns_in(maker.lace).map(turn => turn.knot) {
    (aside, below) = ((knot.at.x - lost.x).abs(), knot.at.y - lost.y)
    if below < -pitch or below > 23 * pitch or aside > 19 * pitch {
      expect knot.stitch == :tulle and knot.at.x % pitch == 0
    } else if 9 * pitch <= below < 13 * pitch and aside < 4 * pitch {
      expect knot.stitch == :cloth
      darned += 1
    }
  }

  // Straight pins would number 16 in those four rows of eight columns.
  expect darned >= 20
}

test "the lace starts again after every thread has been cut" {
  var maker = maker_after(12)
  for index in 0..slot_count { maker.snip(index, :fern) }
  expect maker.bobbins_at_work() == 0
  work_for(edit maker, longest_mend)
  expect maker.bobbins_at_work() == 1000
  audit(maker)
}

test "pairs with no thread take their turns, however long a frame is" {
  var slowly = maker_after(12)
  for index in 0..slot_count { slowly.snip(index, :fern) }
  var at_once = copy slowly
  work_for(edit slowly, 20)
  at_once.advance(20.0, friezes.mark_at)
  expect at_once.pillow.edge.rows == slowly.pillow.edge.rows and at_once.first_open_row() > 12
}

test "endless snipping doesn't leave the edge ever farther behind" {
  var maker = Lacemaker()
  for _ in 0..200 {
    for index in 400..600 { maker.snip(index, :fern) }
    work_for(edit maker, 1)
  }

  expect maker.first_open_row() > 180
}

test "the rules hold through any snips, and every gap is filled" (slashes: [Slash; 3]) {
  var maker = Lacemaker()
  for slash in slashes {
    work_for(edit maker, slash.pause)
    slash.cut(edit maker, :saffron)
  }

  work_for(edit maker, longest_mend)
  expect maker.bobbins_at_work() == 1000
  audit(maker)
}

test "threads that are hung back before the work has moved make the lace that they would have" {
  var maker = maker_after(each(0, 20))
  var untouched = copy maker
  for index in 440..560 { maker.snip(index, :madder) }
  expect maker.hang_back(Set.of(maker.lace.cut_bobbins.map(bobbin => bobbin.thread))).size == 120
  work_for(edit maker, 40)
  work_for(edit untouched, 40)
  expect shapes_in(maker) == shapes_in(untouched)
  audit(maker)
}

// All that the record has, but for the threads' numbers.
fn shapes_in(maker: Lacemaker) -> List<Turn> {
  var turns = turns_in(maker.lace)
  for edit turn in turns {
    for edit laid in turn.strands {
      if edit laid is some(strand) { strand.span.thread = 0 }
    }
  }

  turns
}

test "a thread that's hung back with too little for a pin gives way to linen, as any does" {
  var maker = Lacemaker()
  while not maker.pillow.slots.any(slot => slot is :held(bobbin) and bobbin.left < millimeter) {
    maker.advance(0.5, friezes.mark_at)
  }

  index = maker.pillow.slots.find_where(slot => slot is :held(bobbin) and bobbin.left < millimeter)
  maker.snip(index else panic("it was just seen"), :madder)
  cut = maker.lace.cut_bobbins.last() else panic("it was just cut")
  thread = maker.hang_back(Set.of([cut.thread]))[cut.thread]
  expect Account.in_curtain(maker.bobbin_of(thread) else panic("it's at work")).left == 1
  work_for(edit maker, 3)
  expect maker.bobbin_of(thread)?.cut_off == cut.cut_off and maker.bobbins_at_work() == 1000
  audit(maker)
}

test "spent bobbins are replaced, and old lace is rolled up" {
  var maker = maker_after(kept_rows)
  expect maker.lace.cut_bobbins.size >= 1000 and maker.bobbins_at_work() == 1000
  audit(maker)

  panel_count = maker.lace.panels.size
  work_for(edit maker, 100)
  expect maker.lace.top == 100 * pitch and maker.lace.panels.size < panel_count + 8
  audit(maker)

  // The whole of each thread that's still at work can be seen.
  expect maker.pillow.slots.all(slot => slot is :held(bobbin) and bobbin.hung_at.y > maker.lace.top)
}

test "the rules hold as holes and whole threads go onto the roller" {
  set_time_limit(2m)
  var maker = Lacemaker(), laid_by_thread = Map<ThreadId, Int>(), worked = 0
  for beat in 0..kept_rows + 500 {
    if beat == 20 {
      for index in 0..slot_count { maker.snip(index, :fern) }
    }

    if beat == 60 {
      for index in 300..700 { maker.snip(index, :woad) }
    }

    turns = maker.lace.turn_count
    work_for(edit maker, 1)
    for panel in maker.lace.panels {
      worked += panel.turns_after(turns).count(turn => turn.strands != [none; 4])
    }

    expect maker.lace.pins_worked == worked
    for bobbin in bobbins_in(maker) { laid_by_thread[bobbin.thread] = bobbin.laid }
    if beat - kept_rows is 0 | 1 | 15 | 30 | 40 | 55 | 499 { audit(maker) }
  }

  // Bobbins are forgotten, but what they laid still counts.
  expect maker.lace.cut_bobbins.all(bobbin => bobbin.tip.y >= maker.lace.top)
  expect maker.bobbin_of(0) is none and maker.lace.thread_laid == laid_by_thread.values().sum()
}
