// A delivery that's being acted out. The letter has already been built and saved by then, so a
// trip that's skipped or interrupted ends in the same village as one that's watched.
import ./delivery { Delivery }
import ./grid { Plot }
import ./progress { Progress }
import ./words { Word }

// The carrier has finished step number `reached`, and is walking to the end of step `heading`.
pub data Trip { before: Progress, delivery: Delivery, heading: Size = 0, reached: Size = 0 }

pub fn Trip.plot(self) -> Plot { @delivery.stops[@heading].plot }
pub fn Trip.word(self) -> Word { @delivery.stops[@reached].word }
pub fn Trip.has_arrived(self) -> Bool { @reached == @delivery.steps() }
