// Refuses the parts of a write that its route wouldn't read, such as a preview that it doesn't
// have.
