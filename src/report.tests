import ./catalog { bk7 }
import ./helpers { Sketch, dome, exact_score, face, plain, sketched, window }
import ./model
import ./surface { Glass }

// What follows this title in the report, on a screen that's wide enough for nothing to wrap.
fn line_of(lens: Lens, title: Str, before: blur.Reading? = none) -> Text {
  line_with(lens, analysis.of(lens), title, before)
}

fn line_with(
  lens: Lens,
  found: Analysis,
  title: Str,
  before: blur.Reading?,
  columns: Size = 200,
) -> Text {
  var session = ui.Session.new((columns, 12))
  frame = session.render((edit provider) => with ui.View = edit provider {
    show(lens, found, before, columns)
  })

  for line in frame.text().lines() {
    if line.strip_prefix(title) is some(rest) { return rest.trim() }
  }

  ""
}

test "the Blur line gives the score in mm or in µm" {
  // The rays of the four rings are √(37.5 / 61) = 0.784 radii from the middle, as a root mean
  // square.
  expect line_of(window(8.0), "Blur") == "score 3.136 mm"
  expect line_of(window(0.2), "Blur") == "score 78.4 µm"
  lens = each(catalog.Sample.all).lens()
  expect line_of(lens, "Blur") == "score {(model.blur(lens) * 1000.0).to_fixed(1)} µm"
}

test "the Blur line gives the verdict, and the score before" {
  (score, verdict) = each(
    (exact_score(4_000_000), "▼ better, was 4.000 mm"),
    (exact_score(12_300), "▲ worse, was 12.3 µm"),
    (analysis.of(window(8.0)).score, "unchanged"),
  )
  before = blur.Reading { score, lost: 0 }
  expect line_of(window(8.0), "Blur", before) == "score 3.136 mm  {verdict}"
}

// A figure on the screen, in nanometers.
fn read_length(number: Str, unit: Str) -> Int {
  value = number.to_float() else panic("{number} isn't a number")
  (value * if unit == "mm" { 1e6 } else { 1e3 }).round().to_int() else panic("it's finite")
}

test "the figures beside a verdict bear it out" (offset: u8, change: i8) {
  // The unit changes at 1 mm, where 1000.0 µm and 1.000 mm read alike too.
  score = each(2000, 21_400, 999_850, 6_273_400) + Int(offset)
  earlier = score + Int(change) * each(1, 9)
  found = Analysis { ..analysis.of(window(8.0)), score: exact_score(score) }
  line =
    line_with(window(8.0), found, "Blur", blur.Reading { score: exact_score(earlier), lost: 0 })
  words = line.words().list()
  if score == earlier {
    expect words[3..] == ["unchanged"]
    return
  }

  expect words[4].starts_with(if score < earlier { "better" } else { "worse" })
  (now, figure) = (read_length(words[1], words[2]), read_length(words[6], words[7]))
  if words[5] == "was" {
    expect (now - figure).sign() == (score - earlier).sign()
  } else {
    expect words[5] == "by" and words[7] == "µm" and figure == (score - earlier).abs()
    expect (earlier - now).abs() <= if earlier < 1_000_000 { 50 } else { 500 }
  }
}

test "scores that read alike get a figure only if they differ by 0.001 µm" {
  (now, earlier, verdict) = each(
    (21_400.9, 21_400.0, "21.4 µm  ▲ worse"),
    (21_400.9, 21_401.1, "21.4 µm  ▼ better"),
    (21_400.9, 21_401.8, "21.4 µm  ▼ better"),
    (21_400.1, 21_401.9, "21.4 µm  ▼ better by 0.001 µm"),
    (21_451.1, 21_448.9, "21.5 µm  ▲ worse, was 21.4 µm"),
    (1_000_501.1, 1_000_500.9, "1.001 mm  ▲ worse, was 1.000 mm"),
  )
  [score, before] = [now, earlier].map(nanometers => blur.Score {
    total: (549.0 * nanometers * nanometers).to_int() else panic("it's finite"),
    margin: 0,
  }) else panic("there are two")

  found = Analysis { ..analysis.of(window(8.0)), score }
  expect line_with(window(8.0), found, "Blur", blur.Reading { score: before, lost: 0 })
    == "score {verdict}"
}

test "a lower score with more rays lost isn't called better" {
  // The outer ring is lost: √((13.5 × 4² + 24 × 10²) / 61) = 6.549, and √(13.5 × 4² / 37) = 2.416.
  before = blur.Reading { score: exact_score(9_000_000), lost: 16 }
  expect line_of(window(8.0, width: 7.0), "Blur", before)
    == "score 6.549 mm with 216 lost, rest 2.416 mm  ▲ 200 more lost, was 9.000 mm"
}

test "a Blur line that's too long drops the figure after the verdict, and then the rest" {
  (columns, text) = each(
    (80, "score 6.549 mm with 216 lost, rest 2.416 mm  ▲ 20 more lost, was 9.000 mm"),
    (79, "score 6.549 mm with 216 lost, rest 2.416 mm  ▲ 20 more lost"),
    (65, "score 6.549 mm with 216 lost  ▲ 20 more lost, was 9.000 mm"),
    (64, "score 6.549 mm with 216 lost  ▲ 20 more lost"),
  )
  lens = window(8.0, width: 7.0)
  before = blur.Reading { score: exact_score(9_000_000), lost: 196 }
  expect line_with(lens, analysis.of(lens), "Blur", before, columns) == text
}

test "the blur of the rest has no cap, and is left out if no spot has a size" {
  // The rings that get through are at 12, 24 and 36 mm: √(13.5 × 48² / 37) = 28.994.
  expect line_of(window(96.0, width: 80.0), "Blur").ends_with("216 lost, rest 28.994 mm")
  expect line_of(Lens { ..window(8.0), surfaces: [face(0.0, 50.0, -1.0)] }, "Blur")
    == "score 10.000 mm with 549 lost"
}

test "the Blur line at 80 columns has whole figures, and the rest only with the number lost" (
  first: Sketch,
  others: List<Sketch>,
  light: (u8, u8),
  earlier: (blur.Nanometers, u8),
) {
  var lens = sketched(first, others)
  (lens.beam, lens.field) = (10.0 + F64(light.0) / 4.0, F64(light.1 % 40))
  lens.surfaces[lens.surfaces.size - 1].distance = each(50.0, 10_000.0)
  found = analysis.of(lens)
  lost = found.tally.lost()
  before = blur.Reading { score: exact_score(earlier.0), lost: Int(earlier.1) }
  (wide, narrow) = (line_of(lens, "Blur", before), line_with(lens, found, "Blur", before, 80))
  expect narrow == wide or narrow == wide.cut_text(", was").0 or narrow == wide.cut_text(" by").0
  expect narrow.contains("with {lost} lost") == (lost > 0)

  (_, after) = narrow.cut_text(" lost, rest ")
  expect narrow.contains("rest") == (after is not none)
  match (after?.words().list(), model.rest(lens)) {
    (some(words), some(size)) => {
      shown = F64(read_length(words[0], words[1])) / 1e6
      expect shown.is_near(size, size * 1e-6 + if words[1] == "mm" { 0.000501 } else { 0.0000501 })
    }
    (words, size) => expect words is none and (lost == 0 or size is none)
  }
}

// The outer ring of 24 rays misses a row that's 18 mm wide. The next ring, of 18, reflects.
fn cut_dome(front_width: surface.Width, back_width: surface.Width) -> Lens {
  var lens = dome(beam: 20.0)
  (lens.surfaces[0].width, lens.surfaces[1].width) = (front_width, back_width)
  lens
}

test "the Rays line tells the rays that missed from those that reflected" {
  expect line_of(window(8.0), "Rays") == "549 sent = 549 arrived + 0 lost"
  expect line_of(cut_dome(18.0, 20.0), "Rays")
    == "549 sent = 171 arrived + 378 lost (216 missed, 162 reflected)"
}

test "each row shows the rays that it lost, and how" {
  found = analysis.of(cut_dome(18.0, 20.0))
  expect row_faults(found, 0, 40).text == "216 miss"
    and row_faults(found, 1, 40).text == "162 reflect"

  lens = cut_dome(30.0, 18.0)
  expect row_faults(analysis.of(lens), 0, 40).text == ""
  expect row_faults(analysis.of(lens), 1, 40).text == "216 miss, 162 reflect"
}

test "a row's faults are worded more briefly as the room shrinks, but never dropped" {
  lens = cut_dome(30.0, 18.0)
  (room, text) = each((21, "216 miss, 162 reflect"), (20, "216 miss …"), (9, "loses …"), (6, "!"))
  found = analysis.of(lens)
  expect row_faults(found, 1, room).text == text and row_faults(found, 0, room).text == ""

  crossed = analysis.of(Lens { ..window(8.0), surfaces: [face(0.0, 50.0, -1.0)] })
  expect row_faults(crossed, 0, 13).text == "crosses …"
}

test "rays that miss the sensor are on the Rays line" {
  lens = Lens { ..window(8.0), surfaces: [face(0.0, 50.0, -1.0)] }
  expect line_of(lens, "Rays") == "549 sent = 0 arrived + 549 lost (549 missed, 0 reflected)"
  expect line_of(lens, "Fault") == "row 1 crosses the sensor"
  expect row_faults(analysis.of(lens), 0, 40).text == "crosses sensor"
}

test "the Fault line names the first pair, and counts the rest" {
  expect line_of(window(8.0), "Fault") == ""
  flat = face(0.0, 50.0, 10.0)
  back = face(0.0, 50.0, -1.0)
  expect line_of(Lens { ..window(8.0), surfaces: [flat, back, flat] }, "Fault")
    == "row 2 crosses row 3"
  expect line_of(Lens { ..window(8.0), surfaces: [back, back, flat] }, "Fault")
    == "row 1 crosses row 2 (3 surfaces cross in all)"
}

// A slanting beam goes through 100 mm of flat glass, which bends it toward the axis. At 30°, it
// lands 100 × tan(asin(0.5 / index)) mm out: 35.355 for an index of 1.5, and 32.898 for 1.6.
fn slab(glass: Glass) -> Lens {
  Lens { surfaces: [face(0.0, 50.0, 100.0, glass)], stop: 0, beam: 8.0, field: 30.0 }
}

const bends_blue_more = Glass { red: 1.5, green: 1.55, blue: 1.6 }
const bends_red_more = Glass { red: 1.6, green: 1.55, blue: 1.5 }

test "the Color line says on which side of red the blue lands" {
  expect line_of(slab(bends_blue_more), "Color")
    == "no focus to compare; at the edge, blue is 2.458 mm inside red"
  expect line_of(slab(bends_red_more), "Color")
    == "no focus to compare; at the edge, blue is 2.458 mm outside red"
}

test "the Color line says on which side of red the blue focuses" {
  // One face with a radius of 50 focuses at 50 × index / (index - 1): 150 and 133.333 mm.
  (glass, side) = each((bends_blue_more, "before"), (bends_red_more, "behind"))
  lens = Lens { ..slab(glass), surfaces: [face(0.02, 50.0, 100.0, glass)] }
  expect line_of(lens, "Color").starts_with("blue focuses 16.667 mm {side} red; ")
}

test "the Color line gives no figure for a ray that's lost" {
  lens = Lens { ..slab(bk7), surfaces: [face(0.0, 50.0, 100.0, bk7), face(0.0, 10.0, 5.0)] }
  expect line_of(lens, "Color") == "no focus to compare; at the edge, the central ray is lost"
}

test "the Focus line says where the focus is" {
  (curvature, sensor, expected) = each(
    (0.02, 150.0, "focal length 100.000 mm, f/12.5, focus on the sensor"),
    (0.02, 150.001, "focal length 100.000 mm, f/12.5, focus 0.001 mm before the sensor"),
    (0.02, 140.0, "focal length 100.000 mm, f/12.5, focus 10.000 mm behind the sensor"),
    (-0.02, 150.0, "focal length -100.000 mm, f/12.5, no focus behind the lens"),
    (0.0, 150.0, "no focal length: the light doesn't come to a focus"),
  )
  lens = Lens { ..window(8.0), surfaces: [face(curvature, 50.0, sensor, plain)] }
  expect line_of(lens, "Focus") == expected
}
