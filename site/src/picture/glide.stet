// When the clips are rearranged, each row glides from where it was to where it now belongs, so that
// the eye can go with it. That only shifts dots, and never adds or hides one.
import ./geometry { ease }
import ./scene { Pose }

// `from` has a pose for each row, and `amount` goes from 0 to 1.
pub data Glide { from: List<Pose> = [], amount: F64 = 1.0 }

pub fn Glide.is_over(self) -> Bool { @amount >= 1.0 }

// An average isn't the same dot in two orders of the clips, so it's in its place at once.
pub fn Glide.pose_of(self, dot: Size, destination: Pose) -> Pose {
  if @is_over() or dot >= @from.size { return destination }
  @from[dot].toward(destination, ease(@amount), false)
}
