// Measures that the desk defines, such as thefts per 1,000 population.
import ./exact { Exact }

// The column `count`, divided by the column `base`, times `per`. `line` is where the style has it.
pub data Rate { count: Text, base: Text, per: Exact, line: Int }
