// Particular trunks that several tests use.

const oak_file: [u8] = embed "../examples/oak.txt"

pub const oak: Text = oak_file.utf8_lossy()

// It has a loss below zero, but only in the table.
pub const nearly_solid = "0 34 34\n60 36 12\n120 35 35\n180 36 26\n240 34 34\n300 36 36"

// Its farthest wood is one ridge between two wounds, which the cautious section doesn't have.
pub const one_ridge: Text = "0 45 8\n3 45 open\n6 30 8\n60 30 8\n120 30 12\n"
  + "180 30 12\n240 30 12\n300 30 8\n354 30 8\n357 45 open\n"

// Six ridges are the farthest wood, and a bark of 2 takes all of them.
pub const six_ridges: Text = List
  .filled_by(6, ridge => "{ridge * 60} 30 30\n{ridge * 60 + 1} 45 1\n{ridge * 60 + 2} 30 30\n")
  .join("")
