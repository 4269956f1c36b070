duties day night rest
at most 3 day or night in a row
after night take 2 rest
