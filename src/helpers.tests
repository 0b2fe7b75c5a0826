// What the tests of several modules share.
import sim

// The first line of an approved list, without and with the column that's optional.
pub const heading = "written,district,previous,next,nearby,tag,value\n"
pub const format_heading = heading.replace("\n", ",format\n")

pub fn one_of<T: Copy>(choices: [T]) -> T { choices[Sim.below(choices.size)] }
