// Where things are in the sky.
import ./angles { Bearing, Elevation }

// A place among the stars, for the equinox J2000.
pub data Coordinates { right_ascension: Bearing, declination: Elevation }
