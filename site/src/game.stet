// The page's state, and the ways in which it changes.
import ./rules/laying { lay_wall }

pub var wall = lay_wall(1)
