// Says when a tile will be made correctly and still be hard to read.
import ./lettering { Lettering }
import ./optics { Optics }
import ./rays

// Below this many times its width, the sun's blur fills the holes in letters such as B and E.
const least_height_in_blurs = 2.5

// With this many for the average letter, even a period gets some.
const least_cells_per_letter = 200

pub fn warnings(lettering: Lettering, cells: Int, optics: Optics) -> List<Text> {
  var found = List<Text>()
  (height_mm, blur_mm) = (lettering.letter_height() * optics.size_mm, rays.blur_mm(optics))
  if height_mm < least_height_in_blurs * blur_mm {
    sizes = "{height_mm.to_fixed(1)} mm tall, and the sun blurs them by {blur_mm.to_fixed(1)} mm"
    found.push("the letters are only {sizes}. Try fewer or shorter words.")
  }

  enough = least_cells_per_letter * lettering.letter_count()
  if cells < enough {
    found.push("with so few cells, letters may be patchy or missing. Try --cells {enough}.")
  }

  found
}
