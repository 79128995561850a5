// The things that she'd like to do, and what counts as doing them.
import json { Json }
import ./news { Event }

pub table Wish | words: Str {
  sit          | "Sit on the moon"
  twice        | "Twice over, then sit"
  floppy       | "Make the rope go floppy"
  star_loop    | "Loop over a star"
  by_a_star    | "Sit with a star on the rope"
  three_times  | "Three times over, then sit!"
}

pub Wish is Json

pub table grants(event: Event, wish: Wish) -> Bool {
  :sat_down(_, _)      | :sit         => true
  :sat_down(2..=99, _) | :twice       => true
  :sat_down(3..=99, _) | :three_times => true
  :sat_down(_, true)   | :by_a_star   => true
  :went_slack          | :floppy      => true
  :went_over(:moon, _) | :star_loop   => false
  :went_over(_, _)     | :star_loop   => true
  _                    | _            => false
}
