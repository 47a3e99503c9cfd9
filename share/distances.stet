// Distances are shown to the meter, since one meter can decide a ride.
pub fn meters(distance: Int) -> Text { "{distance.with_commas()} m" }

expect meters(1601) == "1,601 m"
