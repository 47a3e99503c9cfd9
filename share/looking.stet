// The code of the refusal that asks an officer to look at who a change affects before it's saved.
pub const look_first = "look_first"
