// What the user may choose about how tracks are followed. A packed run stores it.
import ./scans { Whole }

// A peak can continue a track whose mass is at most `tolerance` away. A track can be absent from
// `max_absence` scans in a row, and still be continued.
pub data Settings { tolerance: Whole, max_absence: Whole }
