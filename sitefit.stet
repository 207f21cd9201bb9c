// Finds every site on a map where a building fits without cutting a door off from the town square.

pub module
