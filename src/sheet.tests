import ./helpers { face }
import ./surface { Glass }

test "the printout has the beam, the field and every cell" {
  own = Glass { red: 1.41, green: 1.52, blue: 1.63 }
  surfaces = [
    face(0.0125, 31.0, 4.5, catalog.bk7),
    face(-0.02, 29.5, 2.25, own),
    face(0.0, 8.0, 120.0),
  ]
  expect printout(Lens { surfaces, stop: 1, beam: 12.25, field: 7.5 }) == """
    Beam 12.25 mm, field 7.5°
       Row  Curvature  Width  Distance     Red   Green    Blue  Glass
         1   0.012500  31.00     4.500  1.5143  1.5168  1.5224  BK7
    stop 2  -0.020000  29.50     2.250  1.4100  1.5200  1.6300  own
         3   0.000000   8.00   120.000  1.0000  1.0000  1.0000  air
    """
}
