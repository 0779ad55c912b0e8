// Something in an input file that its author has to mend. It stops the run, unlike a gap in the
// figures, which only drops a sentence.
pub data Mistake { line: Int, message: Text }
