import ./analysis
import ./beam { Shot }
import ./catalog
import ./helpers { Sketch, exact_score, sketched }

// All of its rays land in the middle, but for the first few.
fn beam_with(strays: [Fate]) -> Beam {
  center: Fate = :arrived(1.0, 2.0)
  shots = List.filled_by(rays_in_beam, at => Shot { color: :red, fate: strays.get(at) else center })
  Beam { ..beam.send(catalog.triplet(), :center), center, shots }
}

test "the score is the root mean square distance from the central ray" {
  expect score([beam_with([]), beam_with([]), beam_with([])]).nanometers() == 0

  // A ninth of the rays are 30 µm off.
  strays = List.filled(61, Fate.arrived(1.018, 1.976))
  expect score([beam_with([]), beam_with(strays), beam_with([])]).nanometers() == 10_000
}

test "a lost ray costs as much as one that lands 10 mm off, or farther" {
  stray = each(Fate.lost(0, :missed), :lost(1, :reflected), :arrived(11.0, 2.0), :arrived(1e9, 0.0))
  expect score([beam_with([]), beam_with([]), beam_with([stray])]).nanometers() == 426_789
}

test "cutting off a lens's worst rays makes its score worse" {
  var lens = catalog.triplet()
  before = score(analysis.of(lens).beams).nanometers()
  lens.surfaces[3].width = 5.0
  expect before < 50_000 and score(analysis.of(lens).beams).nanometers() > 5_000_000
}

test "narrowing a row never helps" (first: Sketch, rest: List<Sketch>, row: u8, narrowing: u8) {
  var lens = sketched(first, rest)
  before = score(analysis.of(lens).beams).nanometers()
  lens.surfaces[row % lens.surfaces.size].width /= 1.0 + F64(narrowing) / 20.0
  expect score(analysis.of(lens).beams).nanometers() >= before
}

test "an edit that sharpens the lens but loses a ray isn't better" {
  before = Reading { score: exact_score(900_000), lost: 0 }
  expect trend(before, Reading { score: exact_score(500_000), lost: 1 }) == :loses_rays
  expect trend(before, Reading { score: exact_score(500_000), lost: 0 }) == :better
  expect trend(before, Reading { score: exact_score(900_001), lost: 0 }) == :worse
  expect trend(before, before) == :same
}

// The first rays land this far off, in mm, and the others are lost.
fn reading_of(lengths: [F64]) -> Reading {
  var fates = lengths.map(length => Fate.arrived(1.0 + length, 2.0))
  fates.grow_to(549, :lost(0, :missed))
  beams = [beam_with(fates[..183]), beam_with(fates[183..366]), beam_with(fates[366..])]
  Reading { score: score(beams), lost: 549 - lengths.size }
}

type Spread = List<u16> where it.size >= 1

// From 1 to 549 distances, in mm, which are all under `widest`.
fn lengths_of(spread: Spread, count: u16, widest: F64) -> List<F64> {
  List.filled_by(
    1 + Int(count) % 549,
    at => widest * (F64(spread[at % spread.size]) + 1.0) / 65537.0,
  )
}

test "a change of 0.01 µm in the rest gets its verdict, however many rays are lost" (
  spread: Spread,
  count: u16,
) {
  sharper = lengths_of(spread, count, widest: each(1e-9, 0.001, 0.1, 9.99))
  rest = (sharper.sum(length => length * length) / F64(sharper.size)).sqrt()
  softer = sharper.map(length => length * (rest + 0.00001) / rest)
  expect trend(reading_of(sharper), reading_of(softer)) == :worse
  expect trend(reading_of(softer), reading_of(sharper)) == :better
}

test "rays that only round the other way get no verdict" (spread: Spread, count: u16) {
  // Each is halfway between two whole nanometers, give or take the tracer's own rounding.
  halves = lengths_of(spread, count, widest: each(1e-9, 0.001, 0.1, 9.99))
    .map(length => ((length * 1e6).floor() + 0.5) / 1e6)
  (down, up) = (halves.map(length => length - 1e-13), halves.map(length => length + 1e-13))
  expect trend(reading_of(down), reading_of(up)) == :same
  expect trend(reading_of(up), reading_of(down)) == :same
}
