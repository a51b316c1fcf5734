// The lion's head, in the southern style: a horn, a mirror on the brow, pompoms and a hinged jaw.
// It's seen three-quarters on, facing right. Sizes are in centimetres from its middle.
import ./canvas { Canvas, Pen, Placement, Point, direction, oval, point }
import ./ink {
  amber, black, blue, crimson, draw_band, draw_dot, draw_fur, gold, jade, outline, pink, scarlet,
  white,
}

// `gape` is how far the jaw hangs open.
pub fn draw_lion_head(edit canvas: Canvas, placement: Placement, gape: F64) {
  canvas.placed("lion-head", placement, (edit head) => {
    draw_mane(edit head)
    draw_ear(edit head, point(30, -44), 28)
    draw_mouth(edit head, gape)
    draw_skull(edit head)
    draw_ear(edit head, point(-33, -38), -38)
    draw_eye(edit head, point(38, -11), 0.74)
    draw_eye(edit head, point(-5, -10), -1)
    draw_muzzle(edit head)
  })
}

fn draw_mane(edit canvas: Canvas) {
  for n in 0..5 {
    out = direction(3.05 + F64(n) * 0.3)
    canvas.placed("flame", Placement { at: out * 38, degrees: 178 + F64(n) * 14 }, (edit flame) => {
      color = if n % 2 == 0 { gold } else { amber }
      flame.shape("M0-11C12-14 18-2 29-6C24 8 12 13 0 11Z", color, outline)
    })
  }
}

fn draw_ear(edit canvas: Canvas, at: Point, degrees: F64) {
  canvas.placed("ear", Placement { at, degrees }, (edit ear) => {
    ear.shape("M-10 4C-13-8-6-17 0-20C6-17 13-8 10 4Z", jade, outline)
    ear.fill("M-4 3C-6-4-3-9 0-11C3-9 6-4 4 3Z", pink)
    draw_fur(
      edit ear,
      [point(-11, 3), point(-10, -10), point(0, -20), point(10, -10), point(11, 3)],
      6,
    )
  })
}

fn draw_skull(edit canvas: Canvas) {
  canvas.shape("M-42 20C-54-14-34-48 4-48C38-48 56-24 53 14L14 22Z", scarlet, outline)
  canvas.stroke("M-37 6C-43-8-36-26-24-34", Pen { color: gold, width: 3 })
  canvas.stroke("M-26 12C-38 10-34-4-27-1C-23 1-26 6-29 4", Pen { color: gold, width: 2.4 })
  canvas.shape("M-12-45Q10-53 32-42Q28-28 19-4Q4-26-12-45Z", jade, outline)
  canvas.stroke("M-4-43Q11-48 26-41", Pen { color: gold, width: 2 })

  // The horn, and the mirror below it.
  canvas.shape(
    "M2-46C0-58 4-72 19-73C27-72 27-63 21-63C16-62 17-54 19-46Q10-42 2-46Z",
    gold,
    outline,
  )
  canvas.stroke("M2-53Q9-50 17-53M4-62Q10-58 17-60", Pen { color: scarlet, width: 2 })
  draw_dot(edit canvas, point(16, -32), 8.5, gold)
  draw_dot(edit canvas, point(16, -32), 5.8, "#d8f1fb")
  canvas.stroke("M13-31L17-35", Pen { color: white, width: 1.8 })
}

// `outward` narrows the eye, and is negative for the one whose outer corner is on the left.
fn draw_eye(edit canvas: Canvas, at: Point, outward: F64) {
  narrowing = outward.abs()
  canvas.shape(oval(at, 17 * narrowing, 15), blue, outline)
  canvas.shape(oval(at, 13.5 * narrowing, 11.8), white, outline)

  pupil = at + point(3 * narrowing, 0)
  canvas.shape(oval(pupil, 8.6 * narrowing, 8.8), gold, outline)
  canvas.fill(oval(pupil, 5.8 * narrowing, 6.2), black)
  canvas.fill(oval(pupil + point(1.8, -2.6), 1.9, 1.9), white)

  brow = [point(-15, -7), point(-6, -15), point(8, -19), point(19, -18), point(26, -22)]
  draw_fur(edit canvas, brow.map(p => at + point(p.x * outward, p.y)), 9)
}

fn draw_mouth(edit canvas: Canvas, gape: F64) {
  chin = 30 + gape
  canvas.shape(
    "M-32 14C-22 {chin} 0 {chin + 4} 22 {chin + 3}C44 {chin + 2} 52 {chin - 8} 50 12Z",
    crimson,
    outline,
  )
  canvas.shape(oval(point(20, chin - 4), 17, 7.5), pink, outline)
  canvas.stroke("M20 {chin - 9}l1 6", Pen { color: crimson, width: 1.2 })

  // The beard streams back.
  for (x, length) in [(33.0, 15.0), (9.0, 16.0), (25.0, 22.0), (17.0, 25.0)] {
    root = point(x, chin + 4)
    draw_fur(edit canvas, [root, root + point(-2, length * 0.6), root + point(-8, length)], 8)
  }

  jaw = [
    point(-33, 20),
    point(-16, chin - 3),
    point(18, chin + 4),
    point(43, chin - 1),
    point(51, chin - 10),
  ]
  draw_fur(edit canvas, jaw.map(p => p + point(0, 3)), 9, gold)
  draw_fur(edit canvas, jaw, 7)
}

fn draw_muzzle(edit canvas: Canvas) {
  for x in [-3.0, 6.0, 15.0, 24.0, 33.0, 41.0] {
    canvas.shape("M{x - 4} 16v10q4 5 8 0v-10Z", white, outline)
  }

  lip = [point(-39, 13), point(-26, 19), point(-4, 19), point(20, 16), point(42, 18), point(57, 11)]
  draw_fur(edit canvas, lip, 10)
  canvas.shape("M9 9C6 2 14 1 15-1C19-6 26-5 28-1C36 1 37 7 33 10C26 14 16 14 9 9Z", jade, outline)
  canvas.stroke("M14 8q2-3 4 0M26 8q2-3 4 0", Pen { color: black, width: 1.6 })

  // The pompoms bob on springs.
  draw_band(edit canvas, "M33 4Q52 4 62-6", 0.6, gold)
  draw_pompom(edit canvas, point(63, -7))
  draw_band(edit canvas, "M10 6Q0 10-12 8", 0.6, gold)
  draw_pompom(edit canvas, point(-14, 9))
}

fn draw_pompom(edit canvas: Canvas, at: Point) {
  draw_fur(edit canvas, List.filled_by(7, n => at + direction(F64(n) * 1.05) * 3.8), 5, pink)
  canvas.fill(oval(at, 3.6, 3.6), pink)
}
