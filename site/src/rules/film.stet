// Which frames go into a pack's photo finish. On each one, the camera keeps only the sliver of
// river that touches the line. Laid side by side, those slices make a picture whose width is time.
import ./pack { Pack }
import ./swimmer { Frame, Swimmer }

// The width of the sliver, in hundredths of a pixel.
pub const slit_width = 250

pub const slice_count = 84

// The longest animal takes about this many frames to pass the slit.
const passing_frames = 42

// This many slices come before the first touch, to leave room for the winner's place on a phone.
const leader_slices = 16

pub type Film { pub readonly first: Frame }

// The pack goes in the middle of the film, unless that leaves too little ahead of it.
pub fn Film.new(pack: Pack) -> Film {
  middle = (pack.first_touch() + pack.last_touch() + passing_frames) / 2
  Film { first: max(min(middle - slice_count / 2, pack.first_touch() - leader_slices), 0) }
}

pub fn Film.last(self) -> Frame { @first + slice_count - 1 }

// The slit is narrower than any swimmer moves in a frame, so no nose shows in a slice too soon.
pub proof fn nose_enters_slit_on_its_frame(swimmer: Swimmer, frame: Frame) {
  claim (swimmer.distance_to_line(frame) < slit_width) == (frame >= swimmer.finish)
}
