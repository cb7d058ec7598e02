import ./binary { Binary }
import ./models { SmallCells, pt2coni, pt3co }
import ./planes { Planes }
import ./thermal { Metropolis }

// A Replica is proved to keep one atom on every site, and so its count of each element.
fn expect_one_by_one_crystal<K: Kernel>(kernel: K, alloy: Alloy, seed: u64, first_row_mask: u8) {
  driver = Driver.new(alloy, quanta_of(alloy), [900.0], sweeps: 3) else panic("no driver")
  packed = driver.new_copy(kernel, alloy, seed, 0)
  var jobs: List<Job> = [Job.new(0, 900.0, :packed(packed), is_measured: false)]
  var bench: Bench<K.Desk> = Bench {}
  driver.run(kernel, alloy, edit bench, edit jobs, [0])

  var unpacked = Replica.new(alloy, seed, 0)
  for _ in 0..3 { unpacked.sweep(alloy, Metropolis.new(900.0)) }

  var crystal = copy jobs[0].packed().crystal
  for edit byte in crystal[..batch_size] { byte &= first_row_mask }
  expect crystal == kernel.pack(alloy, unpacked.sites)
}

fn quanta_of(alloy: Alloy) -> Quanta { Quanta.of(alloy) else panic("no quanta") }

test "the planes leave every atom where Replica.sweep does" (cells: SmallCells, seed: u64) {
  alloy = pt2coni(cells, :round)
  expect_one_by_one_crystal(Planes.new(alloy, quanta_of(alloy)), alloy, seed, first_row_mask: 0xff)
}

// The low halves of its lines mean nothing.
test "the binary kernel leaves every atom where Replica.sweep does" (cells: SmallCells, seed: u64) {
  alloy = pt3co(cells)
  kernel = Binary.new(alloy, quanta_of(alloy))
  expect_one_by_one_crystal(kernel, alloy, seed, first_row_mask: 0xf0)
}
