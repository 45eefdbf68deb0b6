// The paintbox that all of the drawings share.
pub const ink: Literal = "#263247"
pub const white: Literal = "#fffdf6"
pub const cream: Literal = "#f8ecd0"
pub const gold: Literal = "#f6bd2f"
pub const sand: Literal = "#f1d9a0"
pub const orange: Literal = "#ec9146"
pub const red: Literal = "#d6553f"
pub const pink: Literal = "#f0b3ab"
pub const plum: Literal = "#8d6296"
pub const navy: Literal = "#3b5278"
pub const blue: Literal = "#6d9fcb"
pub const sky: Literal = "#cfe9ee"
pub const sea: Literal = "#6dbbc0"
pub const green: Literal = "#5b9560"
pub const grass: Literal = "#b9d494"
pub const wood: Literal = "#b9865a"
pub const earth: Literal = "#7d5940"
pub const stone: Literal = "#bfc3c4"
