// The kinds of row that the server saves. state.stet has the tables, and the rules for changing
// them.
import ../share/measures { Across, Down, Name }

// `x` and `y` only say where the map draws it. A walk is measured by its stretches' lengths.
pub data Corner { name: Name, x: Across, y: Down }
