// The state that the dashboard's panels share.
import ./invent/race
import ./rules/review { Review }

pub var race_number = 1

pub live review = Review(race.invent(@race_number).runners)
