// Chooses where each picture is seen from.
import ./flights { Camera }
import ./floor { Side }
import ./highlights { shots_of, star_of }
import ./instants as moments { Instant }

// Stands on whichever side has the better star, or else on the right.
pub fn stage_view(instants: [Instant]) -> Camera {
  stars = [Side.right, :left].map(side => star_of(shots_of(instants, Camera.oblique(side))))
  star_of(stars).view
}
