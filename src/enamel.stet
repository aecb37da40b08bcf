// The poster's size and colors.

pub const poster_width = 1400

pub const ink = "#24504b"
pub const mint = "#9fd8c1"
pub const pale_mint = "#d2efe0"
pub const pink = "#f5bcc5"
pub const rose = "#c9566b"
pub const cream = "#fdf6e4"
pub const butter = "#fbdc6a"
pub const cocoa = "#6a3d26"
pub const night = "#22364f"
