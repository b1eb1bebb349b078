// Finds a game board's symmetries, and reduces every position to a single representative.

pub module

import ./src/board as boards
import ./src/position as positions

pub type Board = boards.Board
pub type Link = boards.Link
pub type Special = boards.Special
pub type Problem = boards.Problem
pub type Position<colors, words> = positions.Position<colors, words>
