import ./analysis
import ./design { Design }
import ./paraxial

test "each sample has its usual focal length, loses no rays and has no crossings" {
  (sample, published) = each(
    (Sample.triplet, 50.0),
    (Sample.singlet, 100.0),
    (Sample.achromat, 100.1),
    (Sample.double_gauss, 99.5),
  )
  lens = Design.new(sample.lens()).lens
  found = analysis.of(lens)
  expect paraxial.focal_length(lens.surfaces) is some(length) and length.is_near(published, 0.1)
  expect found.tally.arrived == 549 and found.crossings.all(partner => partner is none)
}

test "the glasses go round in order, and a made-up one leads to the first real one" {
  expect glasses_after(f2) == [sf5, sf6, air, bk7, sk2, sk16, f5]
  expect glasses_after(Glass { ..f2, red: 1.5 }) == [bk7, sk2, sk16, f5, f2, sf5, sf6, air]
}

test "rounding doesn't change a glass's name, but the least change that the table shows does" {
  expect material_of(Glass { ..f2, green: f2.green + 1e-12 }) == Material.flint_f2
  changed =
    each(Glass { ..f2, red: 1.6151 }, Glass { ..f2, green: 1.6199 }, Glass { ..f2, blue: 1.6322 })
  expect material_of(changed) is none
}

test "the achromat has less than a tenth of the singlet's fringing" {
  single = analysis.of(singlet()).fringe.along_axis else panic("it has a focus")
  expect analysis.of(achromat()).fringe.along_axis is some(shift) and shift.abs() < single / 10.0
}
