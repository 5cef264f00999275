// Draws the lens from the side, to scale, with green rays from the center and the edge.
import extra/tui { Frame, Style }
import ./analysis { Analysis }
import ./beam { Offset }
import ./crossing { Outline }
import ./dots { Dots, Point }
import ./lens { Lens }
import ./ray { Ray }
import ./styles { alarm }
import ./surface { air }

// Where several inks share a cell, the first of them here colors it.
table Ink    | style: Style {
  crossed    | alarm
  selected   | Style { color: :magenta, bold: true }
  glass      | Style { color: :cyan }
  sensor     | Style {}
  edge_ray   | Style { color: :yellow }
  center_ray | Style { color: :green }
}

fn Ink.bit(self) -> u8 { u8(1 << Int(self)) }

fn style_of(inks: u8) -> Style {
  for ink in Ink.all {
    if (inks & ink.bit()) != 0 { return ink.style }
  }

  panic("a dot is always drawn in some ink")
}

// Turns mm into dots. `left` and `top` are the place, in mm, of the picture's corner.
data Window { left: F64, top: F64, scale: F64 }

fn Window.point(self, z: F64, y: F64) -> Point {
  Point { x: (z - @left) * @scale, y: (@top - y) * @scale }
}

// Fits in every surface, the beam, and the edge of the picture on the sensor.
fn window_for(lens: Lens, found: Analysis, outlines: [Outline], corner: Point) -> Window {
  sensor = outlines[lens.surfaces.size].position
  var left = sensor, right = sensor, half = lens.beam / 2.0
  for outline in outlines[..lens.surfaces.size] {
    rim = outline.depth_at(outline.half_width)
    left = min(left, min(outline.position, rim))
    right = max(right, max(outline.position, rim))
    half = max(half, outline.half_width)
  }

  image = if found.beams[2].center is :arrived(_, y) { y } else { 0.0 }
  (bottom, top) = (min(-half, image) * 1.04, max(half, image) * 1.04)
  left -= (right - left) * 0.08  // This shows the light on its way in.
  scale = min(corner.x / (right - left), corner.y / (top - bottom))
  Window {
    left: (left + right - corner.x / scale) / 2.0,
    top: (top + bottom + corner.y / scale) / 2.0,
    scale,
  }
}

pub fn draw(edit frame: Frame, lens: Lens, found: Analysis, selected: Size?) {
  var picture = Dots.new(frame.columns, frame.rows), losses = List<Point>()
  outlines = crossing.outlines(lens.surfaces)
  window = window_for(lens, found, outlines, picture.corner())
  for row, surface in lens.surfaces {
    ink: Ink = if found.crossings[row] is not none {
      :crossed
    } else if selected == row {
      :selected
    } else {
      :glass
    }

    draw_surface(edit picture, window, outlines[row], ink)
    if not surface.glass.is_like(air) and row + 1 < lens.surfaces.size {
      draw_rims(edit picture, window, outlines[row], outlines[row + 1])
    }
  }

  sensor_x = window.point(outlines[lens.surfaces.size].position, 0.0).x
  picture.line(
    Point { x: sensor_x, y: 0.0 },
    Point { ..picture.corner(), x: sensor_x },
    Ink.sensor.bit(),
  )

  // A small picture has room for only a few rays.
  heights: List<F64> = if frame.rows < 16 { [-1.0, 0.0, 1.0] } else { [-1.0, -0.5, 0.0, 0.5, 1.0] }
  for (aim, ink) in [(found.beams[0].aim, Ink.center_ray), (found.beams[2].aim, Ink.edge_ray)] {
    for height in heights {
      (path, is_lost) = ray_path(lens, outlines, window, aim, height)
      for at in 1..path.size { picture.line(path[at - 1], path[at], ink.bit()) }
      if is_lost { losses.push(path[path.size - 1]) }
    }
  }

  picture.paint(edit frame, style_of)
  for loss in losses { dots.mark(edit frame, loss, "x", Ink.crossed.style) }
}

fn draw_surface(edit picture: Dots, window: Window, outline: Outline, ink: Ink) {
  pieces = 16
  points = List.filled_by(2 * pieces + 1, at => {
    height = outline.half_width * F64(at - pieces) / F64(pieces)
    window.point(outline.depth_at(height), height)
  })

  for at in 1..points.size { picture.line(points[at - 1], points[at], ink.bit()) }
}

// Closes a piece of glass. The narrower face is carried straight out to the wider one's height.
fn draw_rims(edit picture: Dots, window: Window, front: Outline, back: Outline) {
  outer = max(front.half_width, back.half_width)
  (start, end) = (front.depth_at(front.half_width), back.depth_at(back.half_width))
  for side in [-1.0, 1.0] {
    corners = [
      window.point(start, side * front.half_width),
      window.point(start, side * outer),
      window.point(end, side * outer),
      window.point(end, side * back.half_width),
    ]
    for at in 1..corners.size { picture.line(corners[at - 1], corners[at], Ink.glass.bit()) }
  }
}

// Returns a ray's corners from the left of the picture, and whether it's lost at the last of them.
fn ray_path(
  lens: Lens,
  outlines: [Outline],
  window: Window,
  aim: Ray,
  height: F64,
) -> (List<Point>, Bool) {
  start = beam.start(lens, aim, Offset { x: 0.0, y: height })
  trail = beam.trail(lens, aim, :green, Offset { x: 0.0, y: height })
  var z = window.left, y = start.from.y + (z - start.from.z) * start.heading.y / start.heading.z
  var path: List<Point> = [window.point(z, y)]
  for row, point in trail.points {
    (z, y) = (outlines[row].position + point.z, point.y)
    path.push(window.point(z, y))
  }

  match trail.fate {
    :arrived(_, landing) => path.push(window.point(outlines[lens.surfaces.size].position, landing))
    :lost(row, loss) if loss is :reflected or row == lens.surfaces.size => {}
    :lost(row, _) => {
      // It's drawn on until it's level with the rim that it missed, if that's still ahead of it.
      ahead = outlines[row].depth_at(outlines[row].half_width) - z
      if ahead > 0.0 and trail.heading.z > 0.0 {
        path.push(window.point(z + ahead, y + ahead * trail.heading.y / trail.heading.z))
      }
    }
  }

  (path, trail.fate is :lost(_, _))
}
