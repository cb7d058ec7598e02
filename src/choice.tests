import ./engine { Engine }
import ./models { pt2coni, pt3co }

fn engine_on(processor: Processor, alloy: Alloy, hottest: F64 = 1000.0) -> Engine {
  plan = Plan { alloy, kelvins: [1.0, hottest], warm_up: 0, rounds: 3, sweeps: 1, seed: 1 }
  Engine.new(plan, processor)
}

// Mixing its elements takes no energy.
fn indifferent(cells: Int) -> Alloy {
  Alloy.new(cells, [("Pt", 1), ("Co", 1)], [("Pt-Co", -60), ("Pt-Pt", -120)])
}

test "with AVX-512, two elements get their own kernel on up to 4 cells, unless they're indifferent" {
  expect engine_on(:with_avx512, pt3co(each(2..=4))) is :binary(_, _)
  expect engine_on(:with_avx512, indifferent(4)) is :planes(_, _)
}

test "with AVX-512, the planes take round bonds on up to 8 cells" {
  expect engine_on(:with_avx512, each(pt3co(5), pt3co(8), pt2coni(3, :round))) is :planes(_, _)
  expect engine_on(:with_avx512, each(pt3co(9), pt2coni(4, :all_different))) is :one_by_one(_)
}

test "with AVX-512, the planes need 48 atoms besides those of the commonest element" {
  enough = Alloy.new(5, [("Pt", 452), ("Co", 48)], [("Pt-Co", -60)])
  expect engine_on(:with_avx512, enough) is :planes(_, _)

  crowded = Alloy.new(5, [("Pt", 453), ("Co", 47)], [("Pt-Co", -60)])
  expect engine_on(:with_avx512, crowded) is :one_by_one(_)
}

test "without AVX-512, batches are kept where they're quicker" {
  expect engine_on(:without_avx512, pt3co(4), hottest: 1390.0) is :binary(_, _)
  expect engine_on(:without_avx512, pt3co(8), hottest: 1390.0) is :planes(_, _)
}

test "without AVX-512, batches need two elements, on 4 or 8 cells" {
  expect engine_on(:without_avx512, pt3co(each(2, 3, 5, 6, 7, 9))) is :one_by_one(_)
  expect engine_on(:without_avx512, pt2coni(each(3, 4, 8), :round)) is :one_by_one(_)
}

test "without AVX-512, a hot, dilute or indifferent alloy accepts too many moves for batches" {
  cells = each(4, 8)
  dilute = Alloy.new(cells, [("Pt", 7), ("Co", 1)], [("Pt-Co", -60)])
  expect engine_on(:without_avx512, pt3co(cells), hottest: 1400.0) is :one_by_one(_)
  expect engine_on(:without_avx512, dilute) is :one_by_one(_)
  expect engine_on(:without_avx512, indifferent(cells), hottest: 2.0) is :one_by_one(_)
}
