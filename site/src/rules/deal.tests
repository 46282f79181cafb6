import crc
import ./dealt { lineup_in }
import ./head { Side }
import ./ruler { check_by_ruler, squeezed_seeds }
import ./spirals { Counts }

// This covers every head and ring that any field can ask about, apart from its tumbling.
test "each level has enough fair puzzles, and a ruler agrees with every count" {
  match level(each(1..=10)) {
    :counting(turns, inner, outer) => for turn in turns { check_rings(turn, inner, outer) }
    :spotting(heads, seeds, tightest, loosest) => {
      expect near_misses.count(turn => suits(Head { turn, seeds }, tightest, loosest)) >= 2 * heads
    }
  }
}

fn check_rings(turn: Angle, inner: Ring, outer: Ring) {
  var clear_rings = 0
  for ring in inner..=outer {
    marked = puzzles.mark(head_around(ring, turn), ring) else continue
    check_by_ruler(marked.head, ring, marked.answer)
    for side in Side.all {
      expect lowest_guess <= marked.answer.toward(side) <= highest_guess
    }

    clear_rings += 1
  }

  expect clear_rings > 0
}

test "six rounds of counting come before four of spotting" {
  field = Field { kind: each(:classic, :wild), number: each(1, 2, 777, last_field) }
  sizes = List.filled_by(rounds, at => match puzzle(field, at + 1) {
    :counting(_) => 1
    :spotting(dealt) => dealt.heads.size
  })

  expect sizes == [1, 1, 1, 1, 1, 1, 3, 3, 4, 4]
}

test "no field asks for the same counts twice" {
  field = Field { kind: each(:classic, :wild), number: each(1..=12) }
  var pairs = Set<(Int, Int)>()
  for round in 1..=6 {
    if puzzle(field, round) is :counting(marked) {
      (left, right) = (marked.answer.left, marked.answer.right)
      _ = pairs.add((min(left, right), max(left, right)))
    }
  }

  expect pairs.size == 6
}

test "no two counting levels could ever share a pair of counts" {
  var asked_in = Map<(Int, Int), Round>()
  for round in 1..=6 {
    :counting(turns, inner, outer) = level(round) else panic("it's a counting round")
    for turn in turns {
      for ring in inner..=outer {
        counts = puzzles.mark(head_around(ring, turn), ring)?.answer else continue
        pair = (min(counts.left, counts.right), max(counts.left, counts.right))
        expect asked_in.get_or_insert(pair, round) == round
      }
    }
  }
}

test "any field's flowers, as they're tumbled, agree with a ruler" (field: Field, round: Round) {
  match puzzle(field, round) {
    :counting(marked) => check_by_ruler(marked.head, marked.ring, marked.answer)
    :spotting(dealt) => {
      expect Set.of(dealt.heads.map(head => head.growth_angle())).size == dealt.heads.size
      for at, head in dealt.heads {
        // A head of another size would give itself away.
        expect head.seeds == dealt.heads[0].seeds
        squeezed = squeezed_seeds(head).size
        expect if at == dealt.answer { squeezed == 0 } else { 5 * squeezed >= head.seeds }
      }
    }
  }
}

test "the last lineup's decoys are less squeezed than the first's" {
  field = Field { kind: each(:classic, :wild), number: each(1..=5) }
  (first, last) = (lineup_in(field, 7), lineup_in(field, 10))
  expect first.heads.filter_map(head => packing.tightest_squeeze(head)).all(it => it < 1100)
  expect last.heads.filter_map(head => packing.tightest_squeeze(head)).all(it => it >= 1330)
}

test "the answers differ from field to field" {
  var counts = Set<Counts>(), places = Set<Size>()
  for number in 1..=20 {
    field = Field.classic(number)
    if puzzle(field, 1) is :counting(marked) { _ = counts.add(marked.answer) }
    if puzzle(field, 7) is :spotting(dealt) { _ = places.add(dealt.answer) }
  }

  expect counts.has(Counts { left: 21, right: 13 }) and counts.has(Counts { left: 13, right: 21 })
  expect places.size == 3
}

test "the golden head can't be told by how it's rotated or mirrored" {
  kind = each(Kind.all)
  var goldens = List<Head>()
  for number in 1..=20 {
    field = Field { kind, number }
    if puzzle(field, 7) is :spotting(dealt) { goldens.push(dealt.heads[dealt.answer]) }
  }

  expect Set.of(goldens.map(head => head.rotation)).size == 20
  expect Set.of(goldens.map(head => head.turn)).size == 2
}

// A checksum of every head and ring in these fields, in order.
fn fingerprint(fields: [Field]) -> u32 {
  var sum: u32 = 0
  for field in fields {
    for round in 1..=rounds {
      (heads, ring) = match puzzle(field, round) {
        :counting(marked) => (List.filled(1, marked.head), Int(marked.ring))
        :spotting(dealt) => (copy dealt.heads, 0)
      }

      for head in heads {
        sum = crc.crc32(sum, "{head.turn} {head.seeds} {head.rotation} {ring};")
      }
    }
  }

  sum
}

// Links and kept games hold only a field's number, so what it deals can never change.
test "fields from the first to the last deal what they always have" {
  set_time_limit(120s)
  (kind, sum) = each((Kind.classic, 1_058_094_281), (Kind.wild, 524_583_869))
  expect fingerprint(List.filled_by(101, at => Field { kind, number: max(1000 * at - 1, 1) }))
    == sum
}

test "a classic field's lineups don't give away those of the wild field with its number" {
  set_time_limit(5m)
  round = each(7..=10)
  var alike = 0
  for number in 1..=1000 {
    if lineup_in(Field.classic(number), round).answer
        == lineup_in(Field.wild(number), round).answer {
      alike += 1
    }
  }

  expect alike < 450
}

test field_after {
  7, 1              => 8
  7, last_field - 1 => 6
  1, last_field - 1 => last_field
  last_field, 1     => 1
}
