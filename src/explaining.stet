// Tells a lesson's author why a snippet doesn't apply.
import ./following { Stop }

pub fn explain(stop: Stop) -> Text {
  match stop.reason {
    :unmarked(_) => "A line of this snippet has no mark."
    :mismatch(:no_place(_)) => "This snippet matches no place in the program."
    :mismatch(:two_places(_, _, _)) => "This snippet matches more than one place in the program."
    :mismatch(:removes_other_line(_, _)) => "This snippet removes a line that isn't there."
  }
}
