// Decides which of many hypotheses to reject while controlling false discoveries.

pub module
