import ./analysis
import ./catalog { bk7 }
import ./helpers { Sketch, dots_in, face, plain, sketched, window }
import ./model
import ./surface { Glass }

fn picture_of(lens: Lens, size: (Int, Int) = (36, 8)) -> Frame {
  var frame = Frame.new(size)
  draw(edit frame, lens, analysis.of(lens).beams)
  frame
}

test "each spot has its angle and its size, on a scale that they share" {
  expect span(analysis.of(window(8.0, width: 9.0)).beams) == 10.0
  text = picture_of(window(8.0, width: 9.0)).text()
  expect text.contains("0.0°        7.0°       10.0°") and text.count("3.136 mm") == 3
}

test "a spot that's smaller because rays were lost says so" {
  text = picture_of(window(8.0, width: 7.0), each((36, 8), (26, 30))).text()
  expect text.count("2.416 mm") == 3 and text.count("72 lost") == 3
}

fn is_tinted(glass: Glass) -> Bool {
  surfaces = [face(0.02, 20.0, 3.0, glass), face(0.0, 20.0, 94.5)]
  picture = picture_of(Lens { surfaces, stop: 0, beam: 8.0, field: 0.0 })
  picture.runs().any(row => row.any(run => run.style.color is not :usual))
}

test "a spot is tinted only if the glass spreads the colors" {
  expect is_tinted(bk7) and not is_tinted(plain)
}

test "any lens's spots can be drawn at any size" (lens: Lens, size: (u8, u8)) {
  _ = picture_of(lens, (size.0, size.1 % 50))
}

test "each color is drawn in its own ink, where it lands, on the scale that's given" {
  // At 30°, a thin beam lands 100 × tan(asin(0.5 / index)) mm out behind this flat glass. That puts
  // red 1.275 mm above green, and blue 1.182 mm below it.
  glass = Glass { red: 1.5, green: 1.55, blue: 1.6 }
  lens = Lens { surfaces: [face(0.0, 50.0, 100.0, glass)], stop: 0, beam: 0.01, field: 30.0 }
  expect span(analysis.of(lens).beams) == 5.0

  // Each plot is 60 dots wide, and its 5 mm take 59 of them. The third is centered on (149, 35).
  picture = picture_of(lens, (90, 18))
  (color, height) = each((tui.Color.red, 35 - 15), (tui.Color.green, 35), (tui.Color.blue, 35 + 14))
  expect dots_in(picture, Style { color }).filter(dot => dot.0 >= 120) == [(149, height)]
}

test "a round spot is as wide as it's high" {
  // The beam's 8 mm are 47 of the 59 dots that stand for 10 mm.
  spot = dots_in(picture_of(window(8.0, width: 9.0), (90, 18)), Style {}).filter(dot => dot.0 < 60)
  (across, down) = (spot.map(dot => dot.0), spot.map(dot => dot.1))
  expect across.min() == 29 - 24 and across.max() == 29 + 24
  expect down.min() == 35 - 24 and down.max() == 35 + 24
}

// The root mean square distance of a beam's rays from its middle green one, in µm.
fn modeled_size(lens: Lens, share: F64) -> Text {
  light = model.aimed(lens, share)
  :arrived(_, center) = light.shoot(:green, 0.0, 0.0) else panic("it's a sound lens")
  var total = 0.0
  for fate in Color.all.flat_map(color => light.fates(color)) {
    :arrived(x, y) = fate else panic("it's a sound lens")
    total += x * x + (y - center) * (y - center)
  }

  ((total / 183.0).sqrt() * 1000.0).to_fixed(1)
}

test "each spot's size is that of a beam at the angle that it's labeled with" {
  lens = each(catalog.Sample.all).lens()
  lines = picture_of(lens, (60, 8)).text().lines().map(line => line.words().list().join(" "))
  expect lines[0] == model.shares.map(share => "{(share * lens.field).to_fixed(1)}°").join(" ")
  expect lines[7] == model.shares.map(share => "{modeled_size(lens, share)} µm").join(" ")
}

test "each spot counts its own lost rays, even if it has no center" {
  // At the second row the beams are 0, 12.3 and 17.6 mm off the axis, and it's 17 mm to the rim.
  lens = Lens {
    ..window(8.0, width: 9.0),
    surfaces: [face(0.0, 9.0, 100.0), face(0.0, 34.0, 10.0)],
  }

  edge = model.aimed(lens, 1.0)
  lost = Color.all.sum(color => edge.fates(color).count(fate => fate is :lost(_, _)))
  lines = picture_of(lens, (60, 8)).text().lines().map(line => line.words().list().join(" "))
  expect lines[6].ends_with("no center") and lines[7] == "3.136 mm 3.136 mm {lost} lost"
}

test "a size that's shown is the spot's, with its unit, however narrow the plot" (
  first: Sketch,
  rest: List<Sketch>,
  columns: u8,
) {
  var lens = sketched(first, rest)
  lens.surfaces[lens.surfaces.size - 1].distance = each(50.0, 10_000.0)
  beam = analysis.of(lens).beams[0]
  size = blur.spot_size([beam]) else return
  var plot = Frame.new((columns % 16, 4))
  label(edit plot, beam, 0.0)

  lines = plot.text().split('\n').list()
  words = lines[if tally.of(beam.shots).lost() == 0 { 3 } else { 2 }].words().list()
  number = words.first() else return
  shown = number.to_float() else return
  match words[1..] {
    ["µm"] => expect shown.is_near(size * 1000.0, 0.0501)
    ["mm"] => expect shown.is_near(size, if number.contains(".") { 0.000501 } else { 0.501 })
    else => panic("{size} mm is shown as {words}")
  }
}

test "inks mix as light does" {
  (red, green, blue) = (ink_of(:red), ink_of(:green), ink_of(:blue))
  expect mixes[red | green] == :yellow and mixes[red | blue] == :magenta
  expect mixes[green | blue] == :cyan and mixes[red | green | blue] == :usual
}
