const calm = Senses {
  toes: [3500, 4150, 3700, 3900],
  planted: balance.all_planted,
  minutes_held: 3,
  is_leaning: false,
  is_leaned_on: false,
  is_shaded: false,
  coming_shade: :nowhere,
  gap: 2,
  sun_degrees: 70,
  falls: 1,
  rival_falls: 4,
  rival_lifts: 0,
  is_rival_down: false,
}

fn always(actions: [Action]) -> Rule { Rule { clauses: actions.map(action => Clause { action }) } }

test "with no clause that applies, a lizard stays as it is" (senses: Senses) {
  expect always([]).decide(senses) == Move { motion: :stay, planted: senses.planted }
}

test "swapping diagonals alternates" {
  rule = always([:footwork(:swap_diagonals)])
  expect rule.decide(calm).planted == first_diagonal
  expect rule.decide(Senses { ..calm, planted: first_diagonal }).planted == second_diagonal
  expect rule.decide(Senses { ..calm, planted: second_diagonal }).planted == first_diagonal
}

test "lifting the hottest takes as many feet as can be spared" {
  hottest: Action = :footwork(:lift_hottest(none))
  expect always([hottest]).decide(calm).planted == first_diagonal
  expect always([hottest, :motion(:lean)]).decide(calm).planted == [true, false, false, false]
}

test "the feet that are lifted are the hottest, even with ties" (senses: Senses, count: FootCount) {
  planted = always([:footwork(:lift_hottest(count))]).decide(senses).planted
  expect balance.lifted_count(planted) == count
  up = each(0..4)
  down = each(0..4)
  if planted[down] and not planted[up] { expect senses.toes[up] >= senses.toes[down] }
}

test "the first motion and the first footwork that apply are the ones obeyed" {
  if_shaded: List<Condition> = [Condition { question: :flag(:shaded) }]
  rule = Rule {
    clauses: [
      Clause { action: :motion(:step_closer), conditions: if_shaded, is_unless: true },
      Clause { action: :footwork(:hold), conditions: if_shaded },
      Clause { action: :motion(:lean) },
      Clause { action: :footwork(:swap_diagonals) },
    ],
  }

  expect rule.decide(calm) == Move { motion: :step_closer, planted: first_diagonal }
  expect rule.decide(Senses { ..calm, is_shaded: true })
    == Move { motion: :lean, planted: balance.all_planted }
}

test "standing in the shade steps only toward shade, and always takes its turn" (
  any_senses: Senses,
) {
  (coming_shade, motion) = each(
    (Shade.here, Movement.stay),
    (Shade.nearer, Movement.step_closer),
    (Shade.nowhere, Movement.stay),
  )
  senses = Senses { ..any_senses, coming_shade }
  rule = always([:motion(:stand_in_shade), :motion(:lean), :footwork(:lift_hottest(none))])
  expect rule.decide(senses).motion == motion
  expect balance.lifted_count(rule.decide(senses).planted) == 2
  expect rule.first_to_apply(:motion, senses) == 0
}

test "each measure reads its own sense, and above and below are strict" {
  expect Measure.all.map(measure => calm.measure(measure)) == [41.5, 3.0, 2.0, 70.0, 1.0, 4.0, 0.0]
  expect Condition { question: :above(:heat, 41.49) }.holds(calm)
  expect Condition { question: :below(:heat, 41.51) }.holds(calm)
  expect not Condition { question: each(:above(:heat, 41.5), :below(:heat, 41.5)) }.holds(calm)
  expect Condition { question: :above(:heat, 41.5), is_negated: true }.holds(calm)
}

test "each flag reads its own sense" {
  raised = [
    Senses { ..calm, gap: 0 },
    Senses { ..calm, is_leaning: true },
    Senses { ..calm, is_leaned_on: true },
    Senses { ..calm, is_shaded: true },
    Senses { ..calm, gap: 0, is_rival_down: true },
  ]
  flag = each(Flag.all)
  expect Flag.all.filter(other => raised[Int(flag)].flag(other)) == [flag]
}

test "a clause needs all of its conditions, and `unless` applies just when `if` wouldn't" {
  is_shaded = each(false, true)
  is_leaning = each(false, true)
  senses = Senses { ..calm, is_shaded, is_leaning }
  conditions: List<Condition> = [
    Condition { question: :flag(:shaded) },
    Condition { question: :flag(:leaning), is_negated: true },
  ]
  clause = Clause { action: :motion(:lean), conditions }
  expect clause.applies(senses) == (is_shaded and not is_leaning)
  expect Clause { ..clause, is_unless: true }.applies(senses) == (is_leaning or not is_shaded)
}

test "one step between them is enough not to be touching" {
  expect not Senses { ..calm, gap: 1 }.flag(:touching)
}
