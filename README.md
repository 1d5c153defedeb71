# manytests

A Stet package that decides which of many hypotheses to reject while controlling false discoveries.
